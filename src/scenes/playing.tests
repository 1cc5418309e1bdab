// Taking turns: the moves that people type, and what the computer plays and announces.
import server/scenarios { becomes_true, start_command }
import ../main { with_tool }
import ./transcript { goodbye, lines_starting, offer_of, output }

with scenarios

test "a game against the computer" {
  with_tool(() => {
    text = output("-n 5 -s 1", "a\nb\n")
    expect lines_starting(text, ["This pot", "Turn ", "The computer", "The move"]) == [
      "This pot is solved: with perfect play, you would win by 1.",
      "Turn 1. You scooped a for 1 point.",
      "Turn 2. The computer scooped c-d for 5 points.",
      "The computer announces: \"I will finish at least 3 points ahead.\"",
      "Turn 3. You scooped b for 1 point.",
      "Turn 4. The computer scooped e for 2 points.",
      "The computer won, 9 to 2.",
      "The move that decided it: turn 1, when you scooped a.",
    ]
  })
}

test "the computer announces again when its margin grows, and only then" {
  with_tool(() => {
    expect lines_starting(output("-n 9 -s 1", "a\nb\nc\n"), ["Turn ", "The computer"]) == [
      "Turn 1. You scooped a for 1 point.",
      "Turn 2. The computer scooped d-f for 11 points.",
      "The computer announces: \"I will finish at least 8 points ahead.\"",
      "Turn 3. You scooped b for 1 point.",
      "Turn 4. The computer scooped h-i for 4 points.",
      "The computer announces: \"I will finish at least 12 points ahead.\"",
      "Turn 5. You scooped c for 2 points.",
      "Turn 6. The computer scooped g for 1 point.",
      "The computer won, 18 to 4.",
    ]
  })
}

test "it asks before it waits for a line" {
  with_tool(() => {
    process = start_command("-n 1")
    expect becomes_true(1s, () => process.stdout().ends_with("Your move?\n"))
    process.type_text("a\n")
    expect becomes_true(1s, () => process.stdout().ends_with("\n\n{offer_of(1)}\n"))
    process.type_text("quit\n")
    expect process.wait_for_exit(1s) == 0
    expect process.stdout().contains("You won, 3 to 0.")
  })
}

test "two people share the jug" {
  with_tool(() => {
    text = output("-n 1 --two-cooks", "water\n".repeat(4) + "a")
    expect lines_starting(text, ["Cook ", "The jug"]) == [
      "Cook 1, your move?",
      "Cook 2, your move?",
      "Cook 1, your move?",
      "Cook 2, your move?",
      "The jug is empty.",
      "Cook 2, your move?",
      "Cook 2 won, 3 to 0.",
    ]
  })
}

test "a line that isn't a legal move costs nothing" {
  noise = each("", "c", "z", "a-d", "ad", "help", "hint", "turns", "again", "again 1", "🥟")
  with_tool(() => {
    noisy = output("-n 5 -s 1", "{noise}\na\r\n{noise}x\nb\n")
    clean = output("-n 5 -s 1", "a\nb\n")
    expect lines_starting(noisy, ["Turn "]) == lines_starting(clean, ["Turn "])
    expect noisy.contains("The computer won, 9 to 2.")
  })
}

test "quitting or ending the input leaves the game unfinished" {
  input = each("a\nquit\nb\n", "a\n")
  with_tool(() => {
    expect output("-n 5 -s 1", input).ends_with("Your move?\n{goodbye}\n")
  })
}
