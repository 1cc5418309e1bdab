# Notes

## Open questions
None.

## Rules that must always hold
1. Every dumpling is submerged, floating, served or burst, and the count never changes. One that's
   served or burst stays that way.
2. I score just what I scoop, and pay just for what bursts right after my own move. No dumpling is
   counted twice.
3. Every game ends, and until it does I have a move to make.
4. In a small pot, the computer plays a move that no other move beats. With `--gentle` it instead
   plays the move that scores the most right now, in a pot of any size.
5. Once the computer announces a guaranteed margin, it finishes at least that far ahead, whatever I
   do. In a game that's played again, that covers what it announced in the kept turns, and not what
   it announced later in the finished game.
6. A line that isn't a legal move costs me nothing: the pot and the turn stay as they were.
7. The picture shows the pot as it is.
8. The move that's named afterward really did decide the game, or else is said to be an estimate. If
   it isn't called one, no other turn was the last to give away a win or a tie.
9. A game that began with 12 or fewer dumplings never speaks of an estimate.
10. A game played again is just the game I'd get by typing all its moves from the start: pots,
    scores, the computer's moves and guarantees, and the ending.
11. With 12 or fewer left, if I keep playing the hint's first move, I finish at least as well as its
    figure said.
12. `hint` and `turns` change nothing.
13. `--gentle` doesn't change the deal, or how the forecast, hints, the list of turns and the ending
    measure moves.
14. After I lose to the computer, the offered turn is turn 1, or a turn of mine whose hint shows a win
    or a tie. An estimate counts.
15. That offer goes back no further than rule 14 needs, from the deciding move's turn, or the one
    before if that move was the computer's. After any other game, it doesn't go back from there.

## Other rules
- Cold water delays everything that's still in the pot. Floaters get no nearer to bursting, and
  submerged dumplings sink a turn further. So only a scoop can be followed by a burst.
- There's one jug, which the cooks share as they do the ladle.
- There's no move for waiting. If nothing floats, the pot boils on until the next dumpling rises.
- The last good dumpling earns a bonus for the cook whose scoop ends the game.
- A pot holds 1 to 26 dumplings, one for each letter. Pots of one size have the same mix of fillings.
- A dumpling keeps its spot, so one that's served or burst leaves a gap that no scoop can cross.
- The deal is the first of up to 60 shuffles in which the computer's opponent can win by 1 or 2, or
  the first of two people by 0 or 1, and otherwise the nearest. In a large pot that's an estimate.
  In a pot of three or fewer, whoever starts can take everything.
- The same seed and options give the same pot, and the same moves then give the same game.
- The computer announces only a win, and again only when the margin grows. It says nothing on the
  move that ends the game, or on one that it makes with more than 12 left.
- The gentle computer's margin is the least that it can finish with by playing gently to the end. So
  a hint or the list of turns may show it further ahead than it has announced. It looks ahead to find
  that margin, but never to choose a move.
- The deciding move is the last one that gave away a win or a tie. If none did, it's the one that
  kept the result when the smallest share of the moves would have. If there's none of those either,
  it's the last move in a large pot, and the game is said to have been decided there or earlier. A
  small pot is then said to have been decided by the deal.
- Of moves that were equally hard to find, the last is named. One that kept the result with 12 or
  fewer left comes before any that kept it in a larger pot.
- The better move that's shown with a slip is the best that the cook had. Of equally good ones it's
  the scoop that starts furthest left, then the shortest, and water last. The computer chooses so
  too.
- An ending says that it's an estimate at most once, whoever is playing. For a move made with more
  than 12 left, that replaces the line about perfect play. For a later move that kept the win or
  held the tie, it's a line of its own after that one. The rest is worded as if it were solved.
- A hint lists equally good moves in the computer's order, and keeps its heading in a large pot,
  where each figure is marked as an estimate.
- The list of turns gives a better move under any move that another beats, even by a margin that
  wouldn't have changed who won. In a large pot, that's judged by looking ahead.
- Turn 1 is offered if the deal decided the game, or the computer's opening move did. A turn after
  the deciding move is never offered, whatever its hint showed.
- After the ending, capitals and extra spaces don't matter. `again` followed by anything but one of
  that game's turns, in digits, is told which turns it had. Any other line just gets the prompt
  again, even `help`, `hint` or `again3`. In mid-game, `turns` and `again` are refused.
- A run can also be typed as `e-c`, or as its letters in any order, like `cde` or `d c e`. Capitals
  and the word `scoop` before it are allowed. So `hi` and `no` are scoops, and `h`, `q` and `w` are
  dumplings and never commands. `?` is the same as `help`.
- The end of the input is the same as `quit`, and both exit with 0. After the ending, they print
  nothing more. Wrong options, or input that can't be read, exit with 2.
- The picture fits in 80 columns, so a large pot is drawn closer together and may lose its labels.
