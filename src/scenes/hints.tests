// What `hint` prints.
import server/scenarios
import ../main { with_tool }
import ./transcript { hinted, output }

with scenarios

test "a hint lists every move, and asks again without redrawing the pot" {
  with_tool(() => {
    text = output("-n 12 -s 3", "hint\nturns\nagain\nh\n HINT \nquit\n")
    expect text.contains(
      "\n  hint     Show where each move leads. It costs no turn.\n  help, quit\n"
    )
    expect text.contains("""
      Score: you 0, the computer 0
      Your move?
      Who would win after each move, with perfect play:
        h      you by 2
        water  a tie
        c      the computer by 2
        a      the computer by 4
      Your move?
      Type a floater (c), a run of neighbors (c-e), water, hint, help or quit.
      Your move?
      Type a floater (c), a run of neighbors (c-e), water, hint, help or quit.
      Your move?

      Turn 1. You scooped h for 2 points.
      """)

    expect text.ends_with("""
      Score: you 2, the computer 0
      Your move?
      Who would win after each move, with perfect play:
        c      you by 2
        d      you by 2
        water  you by 2
        c-d    a tie
        g      a tie
        i      the computer by 4
        l      the computer by 4
        a      the computer by 8
      Your move?
      The pot is left to boil. Goodbye!

      """)
  })
}

test "a hint with more than 12 left is an estimate" {
  with_tool(() => {
    expect output("-n 13 -s 111", "hint\n").contains("""
      Who would win after each move, with perfect play:
        b      you by 1 (estimate)
        e      the computer by 3 (estimate)
        i      the computer by 6 (estimate)
        water  the computer by 6 (estimate)
      Your move?
      """)
  })
}

test "of two people, a hint is for the one who's to move" {
  with_tool(() => {
    expect output("-n 7 -s 2 --two-cooks", "b-c\nhint\n").contains("""
      Cook 2, your move?
      Who would win after each move, with perfect play:
        d-f    Cook 1 by 1
        e-f    Cook 1 by 1
        e-g    Cook 1 by 1
        d-e    Cook 1 by 3
        f-g    Cook 1 by 3
        f      Cook 1 by 5
        d      Cook 1 by 7
        e      Cook 1 by 7
        a      Cook 1 by 9
        g      Cook 1 by 9
        water  Cook 1 by 15
      Cook 2, your move?
      """)
  })
}

test "a hint in a game that's played again counts the kept turns' scores" {
  with_tool(() => {
    expect hinted("-n 12 -s 3", "h\nc-d\ng\nk\nagain\n") == [
      "  l      a tie",
      "  water  the computer by 2",
      "  e      the computer by 6",
      "  g      the computer by 6",
      "  i      the computer by 6",
    ]

    expect hinted("-n 13 -s 111", "e\nf\nc\nh\nagain 4\n") == [
      "  c-d    the computer by 1",
      "  h      the computer by 1",
      "  c      the computer by 3",
      "  k      the computer by 3",
      "  d      the computer by 5",
      "  water  the computer by 7",
    ]

    expect hinted("-n 13 -s 569", "f-g\nh\nc-d\nl\nagain\n") == [
      "  f      you by 1 (estimate)",
      "  f-g    you by 1 (estimate)",
      "  g      the computer by 1 (estimate)",
      "  b      the computer by 4 (estimate)",
      "  water  the computer by 6 (estimate)",
    ]

    expect hinted("-n 8 -s 6", "b\na\nagain 3\n") == [
      "  a      the computer by 3",
      "  water  the computer by 3",
      "  c-d    the computer by 7",
      "  d      the computer by 7",
      "  c      the computer by 9",
      "  f      the computer by 9",
    ]
  })
}

test "a hint holds the gentle computer to perfect play" {
  with_tool(() => {
    expect hinted("-n 12 -s 6 --gentle", "e-f\nj-k\nl\nagain 4\n") == [
      "  l      you by 2",
      "  a      the computer by 2",
      "  water  the computer by 2",
      "  a-b    the computer by 6",
      "  b      the computer by 6",
      "  h      the computer by 8",
      "  h-i    the computer by 8",
      "  i      the computer by 8",
    ]
  })
}
