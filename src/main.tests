// These tests run the real main on a simulated machine.
import server/scenarios { becomes_true, run_command, start_command }

fn with_tool(scene: fn()) { scenarios.run(main, autostart: false, scene) }

fn output(arguments: Str, input: Str) -> Text {
  run = run_command(arguments, input: input)
  expect run.exit_code == 0 and run.stderr == ""
  run.stdout
}

fn lines_starting(text: Str, starts: [Str]) -> List<Str> {
  text.lines().filter(line => starts.any(start => line.starts_with(start)))
}

test "a game against the computer" with scenarios {
  with_tool(() => {
    text = output("-n 5 -s 1", "a\nb\n")
    expect lines_starting(text, ["This pot", "Turn ", "The computer", "The move"]) == [
      "This pot is solved: with perfect play, you would win by 1.",
      "Turn 1. You scooped a for 1 point.",
      "Turn 2. The computer scooped c-d for 5 points.",
      "The computer announces: \"I will finish at least 3 points ahead.\"",
      "Turn 3. You scooped b for 1 point.",
      "Turn 4. The computer scooped e for 2 points.",
      "The computer won, 9 to 2.",
      "The move that decided it: turn 1, when you scooped a.",
    ]
  })
}

test "the computer can go first" with scenarios {
  with_tool(() => {
    expect output("-n 1 --computer-first", "").contains("The computer won, 3 to 0.")
  })
}

test "two people share the jug" with scenarios {
  with_tool(() => {
    text = output("-n 1 --two-cooks", "water\n".repeat(4) + "a")
    expect lines_starting(text, ["Cook ", "The jug"]) == [
      "Cook 1, your move?",
      "Cook 2, your move?",
      "Cook 1, your move?",
      "Cook 2, your move?",
      "The jug is empty.",
      "Cook 2, your move?",
      "Cook 2 won, 3 to 0.",
    ]
  })
}

test "a line that isn't a legal move costs nothing" with scenarios {
  noise = each("", "c", "z", "a-d", "ad", "help", "🥟")
  with_tool(() => {
    noisy = output("-n 5 -s 1", "{noise}\na\r\n{noise}x\nb\n")
    clean = output("-n 5 -s 1", "a\nb\n")
    expect lines_starting(noisy, ["Turn "]) == lines_starting(clean, ["Turn "])
    expect noisy.contains("The computer won, 9 to 2.")
  })
}

test "quitting or ending the input leaves the game unfinished" with scenarios {
  input = each("a\nquit\nb\n", "a\n")
  with_tool(() => {
    expect output("-n 5 -s 1", input).ends_with("Your move?\nThe pot is left to boil. Goodbye!\n")
  })
}

test "it asks before it waits for a line" with scenarios {
  with_tool(() => {
    process = start_command("-n 1")
    expect becomes_true(1s, () => process.stdout().ends_with("Your move?\n"))
    process.type_text("a\n")
    expect process.wait_for_exit(1s) == 0
    expect process.stdout().contains("You won, 3 to 0.")
  })
}

test "wrong options are refused" with scenarios {
  arguments = each("-n 0", "-n 27", "-s x", "--two-cooks --computer-first")
  with_tool(() => {
    run = run_command(arguments)
    expect run.exit_code == 2 and run.stdout == "" and run.stderr.starts_with("dumpling: ")
  })
}
