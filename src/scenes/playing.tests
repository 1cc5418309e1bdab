// Taking turns: the moves that people type, and what the computer plays and announces.
import server/scenarios { becomes_true, start_command }
import ../main { with_tool }
import ../narration
import ./transcript { goodbye, lines_starting, offer_of, output, story }

with scenarios

const readme: Str = embed "../../README.md"

test "README.md's example game runs as shown" {
  with_tool(() => {
    text = output("--dumplings 4 --seed 1", "a\nquit\n")
    game = text[(text.find_bytes("This pot is") else panic("no forecast"))..]
    on_screen = game.replace("Your move?\n", "Your move?\na\n") + "quit\n"
    expect readme.contains("```\n{on_screen}```\n")
  })
}

test "a game against the computer" {
  with_tool(() => {
    text = output("-n 5 -s 1", "a\nb\n")
    expect lines_starting(text, ["This pot", "Turn ", "The computer", "The move"]) == [
      "This pot is solved: with perfect play, you would win by 1.",
      "Turn 1. You scooped a for 1 point.",
      "Turn 2. The computer scooped c-d for 5 points.",
      "The computer announces: \"I will finish at least 3 points ahead.\"",
      "Turn 3. You scooped b for 1 point.",
      "Turn 4. The computer scooped e for 2 points.",
      "The computer won, 9 to 2.",
      "The move that decided it: turn 1, when you scooped a.",
    ]
  })
}

test "the computer announces again when its margin grows, and only then" {
  with_tool(() => {
    expect lines_starting(output("-n 9 -s 1", "a\nb\nc\n"), ["Turn ", "The computer"]) == [
      "Turn 1. You scooped a for 1 point.",
      "Turn 2. The computer scooped d-f for 11 points.",
      "The computer announces: \"I will finish at least 8 points ahead.\"",
      "Turn 3. You scooped b for 1 point.",
      "Turn 4. The computer scooped h-i for 4 points.",
      "The computer announces: \"I will finish at least 12 points ahead.\"",
      "Turn 5. You scooped c for 2 points.",
      "Turn 6. The computer scooped g for 1 point.",
      "The computer won, 18 to 4.",
    ]
  })
}

test "it asks before it waits for a line" {
  with_tool(() => {
    process = start_command("-n 1")
    expect becomes_true(1s, () => process.stdout().ends_with("Your move?\n"))
    process.type_text("a\n")
    expect becomes_true(1s, () => process.stdout().ends_with("\n\n{offer_of(1)}\n"))
    process.type_text("quit\n")
    expect process.wait_for_exit(1s) == 0
    expect process.stdout().contains("You won, 3 to 0.")
  })
}

test "two people share the jug" {
  with_tool(() => {
    text = output("-n 1 --two-cooks", "water\n".repeat(4) + "a")
    expect lines_starting(text, ["Cook ", "The jug"]) == [
      "Cook 1, your move?",
      "Cook 2, your move?",
      "Cook 1, your move?",
      "Cook 2, your move?",
      "The jug is empty.",
      "Cook 2, your move?",
      "Cook 2 won, 3 to 0.",
    ]
  })
}

test "lines can end as they do on Windows, and the last needs no end" {
  with_tool(() => {
    text = output("-n 1 -s 1 --two-cooks", "water\r\n".repeat(4) + "a")
    expect text == output("-n 1 -s 1 --two-cooks", "water\n".repeat(4) + "a\n")
    expect text.contains("\nThe jug is empty.\n") and text.contains("\nCook 2 won, 3 to 0.\n")
  })
}

test "a run can be spelled in other ways, but can't be longer than the ladle" {
  with_tool(() => {
    input = "C b\nd-g\nScoop F-D\nscoop a\ng\nagain3\nturns 2\nagain 2\ne d f\nquit\n"
    expect story("-n 7 -s 2 --two-cooks", input) == [
      "This pot is solved: with perfect play, Cook 1 would win by 1.",
      "Turn 1. Cook 1 scooped b-c for 6 points.",
      "The ladle holds only 3 dumplings.",
      "Turn 2. Cook 2 scooped d-f for 7 points.",
      "Turn 3. Cook 1 scooped a for 1 point.",
      "Turn 4. Cook 2 scooped g for 1 point.",
      "Cook 2 won, 10 to 7.",
      "The move that decided it: turn 3, when Cook 1 scooped a.",
      "That led to a loss by 3, while cold water led to a win by 1.",
      "That's with perfect play by both cooks afterward.",
      offer_of(3),
      offer_of(3),
      offer_of(3),
      "Playing again from turn 2.",
      "Turn 2. Cook 2 scooped d-f for 7 points.",
      goodbye,
    ]
  })
}

test "hi, q and w name dumplings, and aren't commands" {
  with_tool(() => {
    expect story("-n 12 -s 36", "hi\nquit\n") == [
      "This pot is solved: with perfect play, you would win by 2.",
      "Turn 1. You scooped h-i for 3 points.",
      "Turn 2. The computer scooped b for 2 points.",
      goodbye,
    ]

    expect story("-n 26 -s 4", "q\nw\nquit\n") == [
      "This pot is too large to solve until only 12 dumplings are left.",
      "Turn 1. You scooped q for 2 points.",
      "Turn 2. The computer scooped a for 3 points.",
      "Nothing is floating at w.",
      goodbye,
    ]
  })
}

test "a line that's refused is told why" {
  with_tool(() => {
    expect story("-n 12 -s 3", "z\nb\na-c\nac\n\nh\nh\nquit\n") == [
      "This pot is solved: with perfect play, you would win by 2.",
      "This pot has no z.",
      "Nothing is floating at b.",
      "Nothing is floating at b.",
      "Type a floater (c), a run of neighbors (c-e), water, hint, help or quit.",
      "Type a floater (c), a run of neighbors (c-e), water, hint, help or quit.",
      "Turn 1. You scooped h for 2 points.",
      "Turn 2. The computer poured cold water. The pot settles, and the submerged sink.",
      "Nothing is floating at h.",
      goodbye,
    ]
  })
}

test "help prints the rules, shows the pot and asks again" {
  word = each("help", "?")
  with_tool(() => {
    start = output("-n 12 -s 3", "").trim_suffix("{goodbye}\n")
    (_, some(pot_and_prompt)) = start.cut_text("would win by 2.\n") else panic("no forecast")
    expect output("-n 12 -s 3", "{word}\n")
      == "{start}{narration.rules()}\n{pot_and_prompt}{goodbye}\n"
  })
}

test "a line that isn't a legal move costs nothing" {
  noise = each("", "c", "z", "a-d", "ad", "help", "hint", "turns", "again", "again 1", "🥟")
  with_tool(() => {
    noisy = output("-n 5 -s 1", "{noise}\na\r\n{noise}x\nb\n")
    clean = output("-n 5 -s 1", "a\nb\n")
    expect lines_starting(noisy, ["Turn "]) == lines_starting(clean, ["Turn "])
    expect noisy.contains("The computer won, 9 to 2.")
  })
}

test "quitting or ending the input leaves the game unfinished" {
  input = each("a\nquit\nb\n", "a\n")
  with_tool(() => {
    expect output("-n 5 -s 1", input).ends_with("Your move?\n{goodbye}\n")
  })
}
