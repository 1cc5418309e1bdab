// Which turn the prompt offers after the ending.
import server/scenarios
import ../main { with_tool }
import ./transcript { afterward, ending, hinted, lines_starting, offer_of, output }

with scenarios

test "again goes back to the deciding move, each time in the latest game" {
  with_tool(() => {
    expect afterward("-n 12 -s 3", "h\nc-d\ng\nk\nagain\nl\nk\nf\nagain\nc\ng\nj\nquit\n") == [
      offer_of(5),
      "Playing again from turn 5.",
      "Turn 5. You scooped l for 2 points.",
      "Turn 6. The computer scooped e for 2 points.",
      "Turn 7. You scooped k for 3 points.",
      "Turn 8. The computer scooped j for 5 points.",
      "Turn 9. You scooped f for 1 point.",
      "It's a tie, at 12 each.",
      "The move that decided it: turn 3, when you scooped c-d.",
      "That led to a tie, while scooping c led to a win by 2.",
      "That's with perfect play by both cooks afterward.",
      offer_of(3),
      "Playing again from turn 3.",
      "Turn 3. You scooped c for 1 point.",
      "Turn 4. The computer scooped a-b for 6 points.",
      "Turn 5. You scooped g for 2 points.",
      "Turn 6. The computer scooped i for 1 point.",
      "Turn 7. You scooped j for 5 points.",
      "Turn 8. The computer scooped e-f for 3 points.",
      "You won, 8 to 6.",
      "The move that decided it: turn 1, when you scooped h.",
      "Of 4 possible moves, it was the only one that kept the win.",
      "That's with perfect play by both cooks afterward.",
      offer_of(1),
    ]
  })
}

test "the computer's deciding move offers the turn before it, if there is one" {
  with_tool(() => {
    expect afterward("-n 13 -s 569", "f-g\nh\nc-d\nl\n") == [offer_of(1)]
    expect afterward("-n 15 -s 424", "l\nm\nn\nc\nd\n") == [offer_of(3)]
    expect afterward("-n 1 -s 1 --computer-first", "again 2\nagain\nhelp\n") == [
      offer_of(1),
      "That game had turns 1 to 1.",
      offer_of(1),
      "Playing again from turn 1.",
      "Turn 1. The computer scooped a for 1 point.",
      "The computer won, 3 to 0.",
      "The move that decided it: turn 1, when the computer scooped a.",
      "Of 2 possible moves, it was the only one that kept the win.",
      "That's with perfect play by both cooks afterward.",
      offer_of(1),
      offer_of(1),
    ]
  })
}

// The deciding move is turn 10's. By turn 9, the computer has guaranteed its win.
test "after a loss, again goes back to a turn whose hint shows a win" {
  with_tool(() => {
    lost = "h\ni\nwater\ng\na\nb\nd\n"
    expect ending("-n 16 -s 2839", lost)[..2] == [
      "The computer won, 10 to 9.",
      "The move that decided it: turn 10, when the computer scooped n.",
    ]

    expect afterward("-n 16 -s 2839", "{lost}again\nhint\nwater\ne\nf\nb\np\nquit\n") == [
      offer_of(5),
      "Playing again from turn 5.",
      "Who would win after each move, with perfect play:",
      "Turn 5. You poured cold water. The pot settles, and the submerged sink.",
      "Turn 6. The computer poured cold water. The pot settles, and the submerged sink.",
      "Turn 7. You scooped e for 2 points.",
      "Turn 8. The computer scooped d for 5 points.",
      "Turn 9. You scooped f for 1 point.",
      "Turn 10. The computer scooped a for 3 points.",
      "Turn 11. You scooped b for 2 points.",
      "Turn 12. The computer scooped l for 1 point.",
      "Turn 13. You scooped p for 3 points.",
      "Turn 14. The computer scooped o for 1 point.",
      "You won, 11 to 10.",
      "The move that decided it: turn 1, when you scooped h.",
      "Of 4 possible moves, it was the only one that kept the win.",
      "That's an estimate from looking ahead, since the pot was too large to solve.",
      offer_of(1),
    ]

    expect hinted("-n 16 -s 2839", "{lost}again\n")[0] == "  water  you by 2 (estimate)"
  })
}

test "after a loss, a hint that shows a tie is enough" {
  with_tool(() => {
    arguments = "-n 19 -s 164 --computer-first"
    lost = "e\nf-g\ni-j\nl\n"
    expect afterward(arguments, lost) == [offer_of(2)]
    expect hinted(arguments, "{lost}again\n")[0] == "  e      a tie (estimate)"
    expect hinted(arguments, "{lost}again 4\n")[0] == "  f-g    the computer by 1 (estimate)"
  })
}

test "a loss to the gentle computer goes back too, even into the kept turns" {
  with_tool(() => {
    text = output("-n 20 -s 265 --gentle", "c\no\nl-m\nh\nq\nj\nagain 7\nh\nq\nj\nagain\nquit\n")
    expect lines_starting(text, ["The computer won", "The move", "Type again", "Playing"]) == [
      "The computer won, 12 to 11.",
      "The move that decided it: turn 8, when the computer scooped a.",
      offer_of(3),
      "Playing again from turn 7.",
      "The computer won, 12 to 11.",
      "The move that decided it: turn 8, when the computer scooped a.",
      offer_of(3),
      "Playing again from turn 3.",
    ]
  })
}

test "after a loss, turn 1 is offered if no hint showed a win or a tie" {
  (arguments, lost) = each(
    ("-n 14 -s 222 --computer-first", "hint\nl\ni-j\nb\n"),
    ("-n 16 -s 2279 --gentle --computer-first", "j\nd\nh\nl\na\n"),
  )

  with_tool(() => {
    expect afterward(arguments, "{lost}again\n")[..2] == [offer_of(1), "Playing again from turn 1."]
  })
}

test "a turn after the deciding move isn't offered, whatever its hint showed" {
  with_tool(() => {
    expect hinted("-n 17 -s 4", "i\n")[0] == "  j-k    a tie (estimate)"
    expect afterward("-n 17 -s 4", "i\nj-k\nd\nwater\nb\n") == [offer_of(1)]
  })
}

test "after a tie, the offer goes no further back, though its hint shows a loss" {
  with_tool(() => {
    arguments = "-n 15 -s 27 --gentle --computer-first"
    tied = "b-c\nd-e\nj\nl\n"
    expect afterward(arguments, tied) == [offer_of(6)]
    expect hinted(arguments, "{tied}again\n")[0] == "  j      the computer by 2"
  })
}
