// The list that `turns` prints after the ending.
import server/scenarios
import ../main { with_tool }
import ./transcript { listed }

with scenarios

test "turns lists the game, with the best move under each that it beats" {
  with_tool(() => {
    expect listed("-n 12 -s 3", "h\nc-d\ng\nk\n") == [
      "Turn 1. You scooped h: you by 2.",
      "Turn 2. The computer poured cold water: you by 2.",
      "Turn 3. You scooped c-d: a tie.",
      "  Best was c: you by 2.",
      "Turn 4. The computer scooped a-b: a tie.",
      "Turn 5. You scooped g: the computer by 6.",
      "  Best was l: a tie.",
      "Turn 6. The computer scooped e-f: the computer by 6.",
      "Turn 7. You scooped k: the computer by 6.",
      "Turn 8. The computer scooped j: the computer by 6.",
    ]

    expect listed("-n 7 -s 2 --two-cooks", "b-c\nd-f\na\ng\n") == [
      "Turn 1. Cook 1 scooped b-c: Cook 1 by 1.",
      "Turn 2. Cook 2 scooped d-f: Cook 1 by 1.",
      "Turn 3. Cook 1 scooped a: Cook 2 by 3.",
      "  Best was water: Cook 1 by 1.",
      "Turn 4. Cook 2 scooped g: Cook 2 by 3.",
    ]

    expect listed("-n 1 -s 1 --computer-first", "")
      == ["Turn 1. The computer scooped a: the computer by 3."]
  })
}

test "the list marks just the moves with more than 12 left as estimates" {
  with_tool(() => {
    expect listed("-n 13 -s 111", "e\nf\nc\nh\n") == [
      "Turn 1. You scooped e: the computer by 3 (estimate).",
      "  Best was b: you by 1 (estimate).",
      "Turn 2. The computer scooped a-b: the computer by 1.",
      "Turn 3. You scooped f: the computer by 1.",
      "Turn 4. The computer scooped g: the computer by 1.",
      "Turn 5. You scooped c: the computer by 3.",
      "  Best was c-d: the computer by 1.",
      "Turn 6. The computer poured cold water: the computer by 3.",
      "Turn 7. You scooped h: the computer by 5.",
      "  Best was k: the computer by 3.",
      "Turn 8. The computer scooped l-m: the computer by 5.",
    ]
  })
}

test "the list is of the latest game, with its kept turns" {
  with_tool(() => {
    expect listed("-n 12 -s 3", "h\nc-d\ng\nk\nturns\nagain\nhint\nl\nk\nf\nagain\nc\ng\nj\n") == [
      "Turn 1. You scooped h: you by 2.",
      "Turn 2. The computer poured cold water: you by 2.",
      "Turn 3. You scooped c: you by 2.",
      "Turn 4. The computer scooped a-b: you by 2.",
      "Turn 5. You scooped g: you by 2.",
      "Turn 6. The computer scooped i: you by 2.",
      "Turn 7. You scooped j: you by 2.",
      "Turn 8. The computer scooped e-f: you by 2.",
    ]

    expect listed("-n 13 -s 569", "f-g\nh\nc-d\nl\nagain\nhint\nf\nj-k\na\nm\n") == [
      "Turn 1. You scooped f: you by 1 (estimate).",
      "Turn 2. The computer scooped g: you by 3.",
      "Turn 3. You scooped j-k: you by 3.",
      "Turn 4. The computer scooped h: you by 3.",
      "Turn 5. You scooped a: you by 3.",
      "Turn 6. The computer scooped l: you by 3.",
      "Turn 7. You scooped m: you by 3.",
    ]
  })
}

test "the list holds the gentle computer to perfect play" {
  with_tool(() => {
    expect listed("-n 12 -s 6 --gentle", "e-f\nj-k\nl\n") == [
      "Turn 1. You scooped e-f: a tie.",
      "  Best was e: you by 2.",
      "Turn 2. The computer scooped g: you by 2.",
      "  Best was d: a tie.",
      "Turn 3. You scooped j-k: you by 2.",
      "Turn 4. The computer scooped c-d: you by 2.",
      "Turn 5. You scooped l: you by 2.",
      "Turn 6. The computer scooped a-b: you by 2.",
    ]

    expect listed("-n 12 -s 3 --gentle", "a\nh\ne-f\ni-j\n") == [
      "Turn 1. You scooped a: the computer by 4.",
      "  Best was h: you by 2.",
      "Turn 2. The computer scooped b-d: the computer by 4.",
      "Turn 3. You scooped h: the computer by 4.",
      "Turn 4. The computer scooped l: a tie.",
      "  Best was g: the computer by 4.",
      "Turn 5. You scooped e-f: a tie.",
      "Turn 6. The computer scooped k: you by 2.",
      "  Best was water: a tie.",
      "Turn 7. You scooped i-j: you by 2.",
    ]
  })
}
