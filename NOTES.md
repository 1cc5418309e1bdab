# Notes

## Rules that must always hold
1. Every dumpling is submerged, floating, served or burst, and the count never changes. One that's
   served or burst stays that way.
2. I score just what I scoop, and pay just for what bursts right after my own move. No dumpling is
   counted twice.
3. Every game ends, and until it does I have a move to make.
4. In a small pot, the computer plays a move that no other move beats. With `--gentle` it instead
   plays the move that scores the most right now, in a pot of any size.
5. Once the computer announces a guaranteed margin, it finishes at least that far ahead, whatever I
   do. In a game that's played again, that covers what it announced in the kept turns, and not what
   it announced later in the finished game.
6. `hint`, `turns` and any line that isn't a legal move cost me nothing: the pot, the scores and the
   turn stay as they were.
7. The picture shows the pot as it is.
8. The move that's named afterward really did decide the game, so no other turn was the last to give
   away a win or a tie. The only exception is a move that's said to be an estimate. A game that
   began with 12 or fewer dumplings never speaks of an estimate.
9. A game played again is just the game I'd get by typing all its moves from the start: pots,
   scores, the computer's moves and guarantees, and the ending.
10. With 12 or fewer left, if I keep playing the hint's first move, I finish at least as well as its
    figure said.
11. After I lose to the computer, the offered turn is my last one, up to the deciding move's, whose
    hint shows a win or a tie. An estimate counts. If there's no such turn, it's turn 1.

## Other rules
- Pots of one size have the same mix of fillings.
- A dumpling keeps its spot, so one that's served or burst leaves a gap that no scoop can cross.
- The deal is the first of up to 60 shuffles in which the computer's opponent can win by 1 or 2, or
  the first of two people by 0 or 1, and otherwise the nearest. In a large pot that's an estimate.
  In a pot of three or fewer, whoever starts can take everything.
- The same seed, options and moves give the same game.
- The computer announces only a win, and again only when the margin grows. It says nothing on the
  move that ends the game, or on one that it makes with more than 12 left.
- The gentle computer's margin is the least that it can finish with by playing gently to the end. So
  a hint or the list of turns may show it further ahead than it has announced. It looks ahead to
  find that margin, but never to choose a move.
- If looking ahead finds no slip, and no choice mattered with 12 or fewer left, the deciding move is
  the last of the hardest choices that it finds in the large pot. If there's none, it's the last
  move in the large pot, and the game is said to have been decided there or earlier.
- Of equally good moves, the scoop that starts furthest left comes first, then the shortest, and
  water last. That's so for the computer's own move, the better move that's shown, and a hint's
  order.
- An ending says that it's an estimate at most once, whoever is playing. For a move made with more
  than 12 left, that replaces the line about perfect play. For a later move that kept the win or
  held the tie, it's a line of its own after that one. The rest is worded as if it were solved.
- A hint's heading speaks of perfect play even in a large pot, where each figure is an estimate.
- The list of turns gives a better move even if it wouldn't have changed who won. In a large pot,
  that's judged by looking ahead.
- After the ending, capitals and extra spaces don't matter. `again` followed by anything but one of
  that game's turns, in digits, is told which turns it had. Any other line just gets the prompt
  again, even `help`, `hint` or `again3`. In mid-game, `turns` and `again` are refused.
- A run can also be typed as `e-c`, or as its letters in any order, like `cde` or `d c e`. Capitals
  and the word `scoop` before it are allowed. `?` is the same as `help`.
- The end of the input is the same as `quit`, and both exit with 0. After the ending, they print
  nothing more. Wrong options, or input that can't be read, exit with 2.
- The picture fits in 80 columns, so a large pot is drawn closer together and may lose its labels.
