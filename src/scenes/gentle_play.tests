// Games against the gentle computer.
import server/scenarios
import ../main { with_tool }
import ./transcript { offer_of, output, story }

with scenarios

test "--gentle adds a line under the forecast, and keeps the rules and the deal" {
  arguments = "-n {each(1, 8, 13)} -s 2{each("", " --computer-first")}"
  with_tool(() => {
    usual = output(arguments, "").lines()
    under = (usual.find_where(line => line.starts_with("This pot")) else panic("no forecast")) + 1
    end = usual.find_where(line => line.starts_with("Score")) else panic("no score")
    expect output("{arguments} --gentle", "").lines()[..end + 1]
      == usual[..under] + ["The computer is playing gently."] + usual[under..end]
  })
}

test "the gentle computer weighs a scoop against what would burst" {
  with_tool(() => {
    expect story("-n 12 -s 48 --gentle", "b\nj\ne-f\n") == [
      "This pot is solved: with perfect play, you would win by 2.",
      "The computer is playing gently.",
      "Turn 1. You scooped b for 3 points.",
      "Turn 2. The computer scooped i for 5 points.",
      "Turn 3. You scooped j for 5 points.",
      "Turn 4. The computer scooped a for 2 points.",
      "Turn 5. You scooped e-f for 4 points.",
      "Turn 6. The computer scooped d for 3 points.",
      "You won, 11 to 7.",
      "The move that decided it: turn 3, when you scooped j.",
      "Of 8 possible moves, it was the only one that kept the win.",
      "That's with perfect play by both cooks afterward.",
      offer_of(3),
    ]
  })
}

test "the gentle computer pours water rather than lose points" {
  with_tool(() => {
    expect story("-n 12 -s 16 --gentle", "b\ng\nwater\nd-f\nl\n") == [
      "This pot is solved: with perfect play, you would win by 2.",
      "The computer is playing gently.",
      "Turn 1. You scooped b for 1 point.",
      "Turn 2. The computer scooped h-j for 7 points.",
      "Turn 3. You scooped g for 5 points.",
      "Turn 4. The computer poured cold water. The pot settles, and the submerged sink.",
      "Turn 5. You poured cold water. The pot settles, and the submerged sink.",
      "Turn 6. The computer poured cold water. The pot settles, and the submerged sink.",
      "Turn 7. You scooped d-f for 6 points.",
      "Turn 8. The computer scooped c for 1 point.",
      "Turn 9. You scooped l for 1 point.",
      "It's a tie, at 8 each.",
      "The move that decided it: turn 1, when you scooped b.",
      "That led to a tie, while scooping j led to a win by 2.",
      "That's with perfect play by both cooks afterward.",
      offer_of(1),
    ]
  })
}

test "the computer is gentle in a large pot too" {
  with_tool(() => {
    expect story("-n 18 -s 3 --gentle", "c\np\nwater\nb\na\nr\nf\n") == [
      "This pot is too large to solve until only 12 dumplings are left.",
      "The computer is playing gently.",
      "Turn 1. You scooped c for 3 points.",
      "Turn 2. The computer scooped i for 5 points.",
      "Turn 3. You scooped p for 5 points.",
      "Turn 4. The computer poured cold water. The pot settles, and the submerged sink.",
      "Turn 5. You poured cold water. The pot settles, and the submerged sink.",
      "Turn 6. The computer poured cold water. The pot settles, and the submerged sink.",
      "Turn 7. You scooped b for 2 points.",
      "Turn 8. The computer scooped n-o for 3 points.",
      "Turn 9. You scooped a for 1 point.",
      "Turn 10. The computer scooped q for 1 point.",
      "Turn 11. You scooped r for 3 points.",
      "Turn 12. The computer scooped k for 2 points.",
      "Turn 13. You scooped f for 5 points.",
      "Turn 14. The computer scooped e for 2 points.",
      "You won, 13 to 11.",
      "The move that decided it: turn 10, when the computer scooped q.",
      "That led to a loss by 2, while scooping m led to a tie.",
      "That's with perfect play by both cooks afterward.",
      offer_of(9),
    ]
  })
}

test "the ending names the gentle computer's slip, and it stays gentle afterward" {
  with_tool(() => {
    expect story("-n 12 -s 6 --gentle", "e-f\nj-k\nl\nagain 4\nl\nquit\n") == [
      "This pot is solved: with perfect play, you would win by 2.",
      "The computer is playing gently.",
      "Turn 1. You scooped e-f for 3 points.",
      "Turn 2. The computer scooped g for 5 points.",
      "Turn 3. You scooped j-k for 5 points.",
      "Turn 4. The computer scooped c-d for 3 points.",
      "Turn 5. You scooped l for 5 points.",
      "Turn 6. The computer scooped a-b for 4 points.",
      "You won, 13 to 11.",
      "The move that decided it: turn 2, when the computer scooped g.",
      "That led to a loss by 2, while scooping d led to a tie.",
      "That's with perfect play by both cooks afterward.",
      offer_of(1),
      "Playing again from turn 4.",
      "Turn 4. The computer scooped c-d for 3 points.",
      "Turn 5. You scooped l for 5 points.",
      "Turn 6. The computer scooped a-b for 4 points.",
      "You won, 13 to 11.",
      "The move that decided it: turn 2, when the computer scooped g.",
      "That led to a loss by 2, while scooping d led to a tie.",
      "That's with perfect play by both cooks afterward.",
      offer_of(1),
    ]
  })
}

test "the gentle computer can start, and its guarantee stands in the next game" {
  with_tool(() => {
    expect story("-n 8 -s 9 --computer-first --gentle", "f\ng-h\nagain 4\ng-h\n") == [
      "This pot is solved: with perfect play, you would win by 1.",
      "The computer is playing gently.",
      "Turn 1. The computer scooped c for 2 points.",
      "Turn 2. You scooped f for 2 points.",
      "Turn 3. The computer scooped a-b for 5 points.",
      "The computer announces: \"I will finish at least 3 points ahead.\"",
      "Turn 4. You scooped g-h for 2 points.",
      "Turn 5. The computer scooped d for 1 point.",
      "The computer won, 10 to -1.",
      "The move that decided it: turn 2, when you scooped f.",
      "That led to a loss by 3, while scooping a-b led to a win by 3.",
      "That's with perfect play by both cooks afterward.",
      offer_of(2),
      "Playing again from turn 4.",
      "The computer's guarantee stands: it will finish at least 3 points ahead.",
      "Turn 4. You scooped g-h for 2 points.",
      "Turn 5. The computer scooped d for 1 point.",
      "The computer won, 10 to -1.",
      "The move that decided it: turn 2, when you scooped f.",
      "That led to a loss by 3, while scooping a-b led to a win by 3.",
      "That's with perfect play by both cooks afterward.",
      offer_of(2),
    ]
  })
}

// With perfect play after turn 2, the computer would win by 4.
test "the gentle computer promises no win that it goes on to lose" {
  with_tool(() => {
    text = output("-n 12 -s 3 --gentle", "a\nh\ne-f\ni-j\n")
    expect text.contains("\nYou won, 14 to 12.\n") and not text.contains("announces")
  })
}
