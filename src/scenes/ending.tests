// The ending: which move it names, and when it calls that an estimate.
import server/scenarios
import ../main { with_tool }
import ./transcript { afterward, ending, listed, offer_of }

with scenarios

test "a kept win is certain if the pot began with 12" {
  with_tool(() => {
    expect ending("-n 12 -s 1", "f\ng-h\nj\nwater\nd\na\n") == [
      "You won, 11 to 9.",
      "The move that decided it: turn 3, when you scooped g-h.",
      "Of 11 possible moves, it was the only one that kept the win.",
      "That's with perfect play by both cooks afterward.",
    ]
  })
}

test "a slip with 12 or fewer left is certain, though the pot began large" {
  with_tool(() => {
    expect ending("-n 14 -s 1 --computer-first", "h-i\nwater\nk\nn\n") == [
      "The computer won, 14 to 9.",
      "The move that decided it: turn 4, when you poured cold water.",
      "That led to a loss by 5, while scooping c led to a win by 3.",
      "That's with perfect play by both cooks afterward.",
    ]
  })
}

// Turn 1 gave the win away, which looking ahead doesn't see.
test "a kept win is an estimate if the pot began large" {
  with_tool(() => {
    expect ending("-n 13 -s 569", "f-g\nh\nc-d\nl\n") == [
      "The computer won, 11 to 10.",
      "The move that decided it: turn 2, when the computer scooped e.",
      "Of 7 possible moves, it was the only one that kept the win.",
      "That's with perfect play by both cooks afterward.",
      "That this move decided it is an estimate: the pot began too large to solve.",
    ]
  })
}

test "a held tie is an estimate if the pot began large" {
  with_tool(() => {
    expect ending("-n 15 -s 424", "l\nm\nn\nc\nd\n") == [
      "It's a tie, at 14 each.",
      "The move that decided it: turn 4, when the computer scooped j-k.",
      "Of 9 possible moves, it was the only one that held the tie.",
      "That's with perfect play by both cooks afterward.",
      "That this move decided it is an estimate: the pot began too large to solve.",
    ]
  })
}

test "a person's kept win is an estimate if the pot began large" {
  with_tool(() => {
    expect ending("-n 14 -s 64", "n\nk-m\na\ng\n") == [
      "You won, 12 to 9.",
      "The move that decided it: turn 3, when you scooped k-m.",
      "Of 13 possible moves, it was one of just 2 that kept the win.",
      "That's with perfect play by both cooks afterward.",
      "That this move decided it is an estimate: the pot began too large to solve.",
    ]
  })
}

test "two people are told of the estimate too" {
  input = "n\nm\nwater\nwater\nwater\nf\ng\nb\na\nh\ni\ns\np\nj\nt\nd\n"
  with_tool(() => {
    expect ending("-n 20 -s 1 --two-cooks", input) == [
      "Cook 1 won, 13 to 6.",
      "The move that decided it: turn 13, when Cook 1 scooped p.",
      "Of 4 possible moves, it was one of just 3 that kept the win.",
      "That's with perfect play by both cooks afterward.",
      "That this move decided it is an estimate: the pot began too large to solve.",
    ]
  })
}

test "a move with more than 12 left is called an estimate just once" {
  with_tool(() => {
    expect ending("-n 16 -s 3", "f-g\nj-k\nn\nb\nd\n") == [
      "The computer won, 18 to 13.",
      "The move that decided it: turn 3, when you scooped j-k.",
      "That led to a loss by 2, while scooping i-k led to a win by 1.",
      "That's an estimate from looking ahead, since the pot was too large to solve.",
    ]
  })
}

test "the ending doesn't deny an earlier move that the list of turns shows" {
  with_tool(() => {
    arguments = "-n 16 -s 2279 --gentle --computer-first"
    lost = "j\nd\nh\nl\na\n"
    expect listed(arguments, lost)[3..5] == [
      "Turn 3. The computer scooped i: a tie (estimate).",
      "  Best was d-e: the computer by 2 (estimate).",
    ]

    expect ending(arguments, lost) == [
      "The computer won, 16 to 9.",
      "The move that decided it: turn 4, when you scooped d.",
      "After this move the result was never in doubt. It was decided here or earlier.",
      "That's an estimate from looking ahead, since the pot was too large to solve.",
    ]
  })
}

test "two people are told that it may have been decided earlier, and get that turn" {
  with_tool(() => {
    arguments = "-n 14 -s 89 --two-cooks"
    moves = "c\nd-e\nb\na\nj-l\nwater\ni\nh\n"
    expect afterward(arguments, "{moves}again\n")[..2]
      == [offer_of(2), "Playing again from turn 2."]
    expect ending(arguments, moves) == [
      "Cook 1 won, 7 to 0.",
      "The move that decided it: turn 2, when Cook 2 scooped d-e.",
      "After this move the result was never in doubt. It was decided here or earlier.",
      "That's an estimate from looking ahead, since the pot was too large to solve.",
    ]
  })
}
