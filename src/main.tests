// These tests run the real main on a simulated machine.
import server/scenarios { becomes_true, run_command, start_command }
import ./scenes/transcript { goodbye, lines_starting, offer_of, output, story }

pub fn with_tool(scene: fn()) { scenarios.run(main, autostart: false, scene) }

test "a game against the computer" with scenarios {
  with_tool(() => {
    text = output("-n 5 -s 1", "a\nb\n")
    expect lines_starting(text, ["This pot", "Turn ", "The computer", "The move"]) == [
      "This pot is solved: with perfect play, you would win by 1.",
      "Turn 1. You scooped a for 1 point.",
      "Turn 2. The computer scooped c-d for 5 points.",
      "The computer announces: \"I will finish at least 3 points ahead.\"",
      "Turn 3. You scooped b for 1 point.",
      "Turn 4. The computer scooped e for 2 points.",
      "The computer won, 9 to 2.",
      "The move that decided it: turn 1, when you scooped a.",
    ]
  })
}

test "the computer announces again when its margin grows, and only then" with scenarios {
  with_tool(() => {
    expect lines_starting(output("-n 9 -s 1", "a\nb\nc\n"), ["Turn ", "The computer"]) == [
      "Turn 1. You scooped a for 1 point.",
      "Turn 2. The computer scooped d-f for 11 points.",
      "The computer announces: \"I will finish at least 8 points ahead.\"",
      "Turn 3. You scooped b for 1 point.",
      "Turn 4. The computer scooped h-i for 4 points.",
      "The computer announces: \"I will finish at least 12 points ahead.\"",
      "Turn 5. You scooped c for 2 points.",
      "Turn 6. The computer scooped g for 1 point.",
      "The computer won, 18 to 4.",
    ]
  })
}

test "the computer can go first" with scenarios {
  with_tool(() => {
    expect output("-n 1 --computer-first", "").contains("The computer won, 3 to 0.")
  })
}

test "the forecast has the whole margin, whoever it favors" with scenarios {
  (arguments, forecast) = each(
    ("-n 3 -s 1 --computer-first", "with perfect play, the computer would win by 8."),
    ("-n 3 -s 1", "with perfect play, you would win by 8."),
    ("-n 3 -s 1 --two-cooks", "with perfect play, Cook 1 would win by 8."),
    ("-n 6 -s 1 --computer-first", "with perfect play, you would win by 2."),
    ("-n 6 -s 1 --two-cooks", "perfect play ends in a tie."),
  )

  with_tool(() => {
    expect lines_starting(output(arguments, ""), ["This pot"]) == ["This pot is solved: {forecast}"]
  })
}

test "two people share the jug" with scenarios {
  with_tool(() => {
    text = output("-n 1 --two-cooks", "water\n".repeat(4) + "a")
    expect lines_starting(text, ["Cook ", "The jug"]) == [
      "Cook 1, your move?",
      "Cook 2, your move?",
      "Cook 1, your move?",
      "Cook 2, your move?",
      "The jug is empty.",
      "Cook 2, your move?",
      "Cook 2 won, 3 to 0.",
    ]
  })
}

test "a line that isn't a legal move costs nothing" with scenarios {
  noise = each("", "c", "z", "a-d", "ad", "help", "hint", "turns", "again", "again 1", "🥟")
  with_tool(() => {
    noisy = output("-n 5 -s 1", "{noise}\na\r\n{noise}x\nb\n")
    clean = output("-n 5 -s 1", "a\nb\n")
    expect lines_starting(noisy, ["Turn "]) == lines_starting(clean, ["Turn "])
    expect noisy.contains("The computer won, 9 to 2.")
  })
}

test "quitting or ending the input leaves the game unfinished" with scenarios {
  input = each("a\nquit\nb\n", "a\n")
  with_tool(() => {
    expect output("-n 5 -s 1", input).ends_with("Your move?\n{goodbye}\n")
  })
}

test "it asks before it waits for a line" with scenarios {
  with_tool(() => {
    process = start_command("-n 1")
    expect becomes_true(1s, () => process.stdout().ends_with("Your move?\n"))
    process.type_text("a\n")
    expect becomes_true(1s, () => process.stdout().ends_with("\n\n{offer_of(1)}\n"))
    process.type_text("quit\n")
    expect process.wait_for_exit(1s) == 0
    expect process.stdout().contains("You won, 3 to 0.")
  })
}

test "wrong options are refused" with scenarios {
  arguments = each("-n 0", "-n 27", "-s x", "--two-cooks --computer-first")
  with_tool(() => {
    run = run_command(arguments)
    expect run.exit_code == 2 and run.stdout == "" and run.stderr.starts_with("dumpling: ")
  })
}

test "the ending names the gentle computer's slip, and it stays gentle afterward" with scenarios {
  with_tool(() => {
    expect story("-n 12 -s 6 --gentle", "e-f\nj-k\nl\nagain 4\nl\nquit\n") == [
      "This pot is solved: with perfect play, you would win by 2.",
      "The computer is playing gently.",
      "Turn 1. You scooped e-f for 3 points.",
      "Turn 2. The computer scooped g for 5 points.",
      "Turn 3. You scooped j-k for 5 points.",
      "Turn 4. The computer scooped c-d for 3 points.",
      "Turn 5. You scooped l for 5 points.",
      "Turn 6. The computer scooped a-b for 4 points.",
      "You won, 13 to 11.",
      "The move that decided it: turn 2, when the computer scooped g.",
      "That led to a loss by 2, while scooping d led to a tie.",
      "That's with perfect play by both cooks afterward.",
      offer_of(1),
      "Playing again from turn 4.",
      "Turn 4. The computer scooped c-d for 3 points.",
      "Turn 5. You scooped l for 5 points.",
      "Turn 6. The computer scooped a-b for 4 points.",
      "You won, 13 to 11.",
      "The move that decided it: turn 2, when the computer scooped g.",
      "That led to a loss by 2, while scooping d led to a tie.",
      "That's with perfect play by both cooks afterward.",
      offer_of(1),
    ]
  })
}

test "the gentle computer pours water rather than lose points" with scenarios {
  with_tool(() => {
    expect story("-n 12 -s 16 --gentle", "b\ng\nwater\nd-f\nl\n") == [
      "This pot is solved: with perfect play, you would win by 2.",
      "The computer is playing gently.",
      "Turn 1. You scooped b for 1 point.",
      "Turn 2. The computer scooped h-j for 7 points.",
      "Turn 3. You scooped g for 5 points.",
      "Turn 4. The computer poured cold water. The pot settles, and the submerged sink.",
      "Turn 5. You poured cold water. The pot settles, and the submerged sink.",
      "Turn 6. The computer poured cold water. The pot settles, and the submerged sink.",
      "Turn 7. You scooped d-f for 6 points.",
      "Turn 8. The computer scooped c for 1 point.",
      "Turn 9. You scooped l for 1 point.",
      "It's a tie, at 8 each.",
      "The move that decided it: turn 1, when you scooped b.",
      "That led to a tie, while scooping j led to a win by 2.",
      "That's with perfect play by both cooks afterward.",
      offer_of(1),
    ]
  })
}

test "the gentle computer weighs a scoop against what would burst" with scenarios {
  with_tool(() => {
    expect story("-n 12 -s 48 --gentle", "b\nj\ne-f\n") == [
      "This pot is solved: with perfect play, you would win by 2.",
      "The computer is playing gently.",
      "Turn 1. You scooped b for 3 points.",
      "Turn 2. The computer scooped i for 5 points.",
      "Turn 3. You scooped j for 5 points.",
      "Turn 4. The computer scooped a for 2 points.",
      "Turn 5. You scooped e-f for 4 points.",
      "Turn 6. The computer scooped d for 3 points.",
      "You won, 11 to 7.",
      "The move that decided it: turn 3, when you scooped j.",
      "Of 8 possible moves, it was the only one that kept the win.",
      "That's with perfect play by both cooks afterward.",
      offer_of(3),
    ]
  })
}

test "the gentle computer can start, and its guarantee stands in the next game" with scenarios {
  with_tool(() => {
    expect story("-n 8 -s 9 --computer-first --gentle", "f\ng-h\nagain 4\ng-h\n") == [
      "This pot is solved: with perfect play, you would win by 1.",
      "The computer is playing gently.",
      "Turn 1. The computer scooped c for 2 points.",
      "Turn 2. You scooped f for 2 points.",
      "Turn 3. The computer scooped a-b for 5 points.",
      "The computer announces: \"I will finish at least 3 points ahead.\"",
      "Turn 4. You scooped g-h for 2 points.",
      "Turn 5. The computer scooped d for 1 point.",
      "The computer won, 10 to -1.",
      "The move that decided it: turn 2, when you scooped f.",
      "That led to a loss by 3, while scooping a-b led to a win by 3.",
      "That's with perfect play by both cooks afterward.",
      offer_of(2),
      "Playing again from turn 4.",
      "The computer's guarantee stands: it will finish at least 3 points ahead.",
      "Turn 4. You scooped g-h for 2 points.",
      "Turn 5. The computer scooped d for 1 point.",
      "The computer won, 10 to -1.",
      "The move that decided it: turn 2, when you scooped f.",
      "That led to a loss by 3, while scooping a-b led to a win by 3.",
      "That's with perfect play by both cooks afterward.",
      offer_of(2),
    ]
  })
}

test "the computer is gentle in a large pot too" with scenarios {
  with_tool(() => {
    expect story("-n 18 -s 3 --gentle", "c\np\nwater\nb\na\nr\nf\n") == [
      "This pot is too large to solve until only 12 dumplings are left.",
      "The computer is playing gently.",
      "Turn 1. You scooped c for 3 points.",
      "Turn 2. The computer scooped i for 5 points.",
      "Turn 3. You scooped p for 5 points.",
      "Turn 4. The computer poured cold water. The pot settles, and the submerged sink.",
      "Turn 5. You poured cold water. The pot settles, and the submerged sink.",
      "Turn 6. The computer poured cold water. The pot settles, and the submerged sink.",
      "Turn 7. You scooped b for 2 points.",
      "Turn 8. The computer scooped n-o for 3 points.",
      "Turn 9. You scooped a for 1 point.",
      "Turn 10. The computer scooped q for 1 point.",
      "Turn 11. You scooped r for 3 points.",
      "Turn 12. The computer scooped k for 2 points.",
      "Turn 13. You scooped f for 5 points.",
      "Turn 14. The computer scooped e for 2 points.",
      "You won, 13 to 11.",
      "The move that decided it: turn 10, when the computer scooped q.",
      "That led to a loss by 2, while scooping m led to a tie.",
      "That's with perfect play by both cooks afterward.",
      offer_of(9),
    ]
  })
}

// With perfect play after turn 2, the computer would win by 4.
test "the gentle computer promises no win that it goes on to lose" with scenarios {
  with_tool(() => {
    text = output("-n 12 -s 3 --gentle", "a\nh\ne-f\ni-j\n")
    expect text.contains("\nYou won, ") and not text.contains("announces")
  })
}

test "--gentle adds a line under the forecast, and keeps the rules and the deal" with scenarios {
  arguments = "-n {each(1, 8, 13)} -s 2{each("", " --computer-first")}"
  with_tool(() => {
    usual = output(arguments, "").lines()
    under = (usual.find_where(line => line.starts_with("This pot")) else panic("no forecast")) + 1
    end = usual.find_where(line => line.starts_with("Score")) else panic("no score")
    expect output("{arguments} --gentle", "").lines()[..end + 1]
      == usual[..under] + ["The computer is playing gently."] + usual[under..end]
  })
}

test "two people can't have a gentle computer" with scenarios {
  with_tool(() => {
    run = run_command("--gentle --two-cooks")
    expect run.exit_code == 2 and run.stdout == "" and run.stderr.contains("--two-cooks")
  })
}
