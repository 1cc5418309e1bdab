// The lines that are read after the ending, and the game that `again` starts.
import server/scenarios
import ../main { with_tool }
import ./transcript { afterward, goodbye, offer_of, output }

with scenarios

test "after the ending, other lines get the prompt again, and quitting is silent" {
  last = each("", "quit\nagain\n")
  with_tool(() => {
    ended = output("-n 13 -s 111", "e\nf\nc\nh\n")
    expect ended.ends_with("too large to solve.\n\n{offer_of(1)}\n")
    expect output("-n 13 -s 111", "e\nf\nc\nh\nagain 9\nagain 0\nagain x\nhint\n\n{last}")
      == ended
        + "That game had turns 1 to 8.\n{offer_of(1)}\n".repeat(3)
        + "{offer_of(1)}\n".repeat(2)
  })
}

test "a game played again prints just what typing all its moves would" {
  with_tool(() => {
    typed = output("-n 8 -s 6", "b\nwater\nc-d\n")
    (_, some(rest)) = typed.cut_text("3 points ahead.\"\n") else panic("nothing was announced")
    expect output("-n 8 -s 6", "b\na\nagain 3\nwater\nc-d\n").ends_with("""
      {offer_of(1)}

      Playing again from turn 3.
      The computer's guarantee stands: it will finish at least 3 points ahead.
      {rest}
      """)
  })
}

test "two people can play again too" {
  with_tool(() => {
    input = "b-c\nd-f\na\ng\nagain 2\nd-f\nwater\na\ng\nQUIT\n"
    expect afterward("-n 7 -s 2 --two-cooks", input) == [
      offer_of(3),
      "Playing again from turn 2.",
      "Turn 2. Cook 2 scooped d-f for 7 points.",
      "Turn 3. Cook 1 poured cold water. The pot settles, and the submerged sink.",
      "Turn 4. Cook 2 scooped a for 1 point.",
      "Turn 5. Cook 1 scooped g for 1 point.",
      "Cook 1 won, 9 to 8.",
      "The move that decided it: turn 3, when Cook 1 poured cold water.",
      "Of 3 possible moves, it was the only one that kept the win.",
      "That's with perfect play by both cooks afterward.",
      offer_of(3),
    ]
  })
}

test "a guarantee from the kept turns stands, and only a larger one is announced" {
  with_tool(() => {
    input = "e\nf\nc\nh\nAgain  4\nc\nh\nagain 3\nf\nc-d\nk\nm\n"
    expect afterward("-n 13 -s 111", input) == [
      offer_of(1),
      "Playing again from turn 4.",
      "The computer's guarantee stands: it will finish at least 1 point ahead.",
      "Turn 4. The computer scooped g for 5 points.",
      "Turn 5. You scooped c for 2 points.",
      "Turn 6. The computer poured cold water. The pot settles, and the submerged sink.",
      "The computer announces: \"I will finish at least 3 points ahead.\"",
      "Turn 7. You scooped h for 3 points.",
      "Turn 8. The computer scooped l-m for 3 points.",
      "The computer won, 13 to 8.",
      "The move that decided it: turn 1, when you scooped e.",
      "That led to a loss by 3, while scooping b led to a win by 1.",
      "That's an estimate from looking ahead, since the pot was too large to solve.",
      offer_of(1),
      "Playing again from turn 3.",
      "The computer's guarantee stands: it will finish at least 1 point ahead.",
      "Turn 3. You scooped f for 3 points.",
      "Turn 4. The computer scooped g for 5 points.",
      "Turn 5. You scooped c-d for 3 points.",
      "Turn 6. The computer poured cold water. The pot settles, and the submerged sink.",
      "Turn 7. You scooped k for 1 point.",
      "Turn 8. The computer scooped l for 2 points.",
      "Turn 9. You scooped m for 1 point.",
      "The computer won, 10 to 9.",
      "The move that decided it: turn 1, when you scooped e.",
      "That led to a loss by 3, while scooping b led to a win by 1.",
      "That's an estimate from looking ahead, since the pot was too large to solve.",
      offer_of(1),
    ]
  })
}

test "a margin is announced afresh if its turn wasn't kept" {
  with_tool(() => {
    expect afterward("-n 8 -s 6", "b\na\nagain 3\nwater\nc-d\nagain 2\nquit\n") == [
      offer_of(1),
      "Playing again from turn 3.",
      "The computer's guarantee stands: it will finish at least 3 points ahead.",
      "Turn 3. You poured cold water. The pot settles, and the submerged sink.",
      "Turn 4. The computer scooped a for 5 points.",
      "Turn 5. You scooped c-d for 3 points.",
      "Turn 6. The computer scooped e for 1 point.",
      "The computer won, 9 to 6.",
      "The move that decided it: turn 1, when you scooped b.",
      "That led to a loss by 3, while scooping f led to a win by 1.",
      "That's with perfect play by both cooks afterward.",
      offer_of(1),
      "Playing again from turn 2.",
      "Turn 2. The computer scooped g-h for 3 points.",
      "The computer announces: \"I will finish at least 3 points ahead.\"",
      goodbye,
    ]
  })
}
