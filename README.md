# The Last Good Dumpling

A take-away game in a boiling pot, played a line at a time against the computer or a friend.

       a   b   c   d   e   f   g   h   i   j   k   l
       4       4                   3                    bursts in
    \~(1)~~~~~(1)~~~~~~~~~~~~~~~~~(2)~~~~~~~~~~~~~~~~~/
    |             (3)                             (2) |
    |     (5)                                         |
    |                         (2)                     |
    |                 (2) (1)         (1) (5) (3)     |
    \_________________________________________________/
           2       1   5   4   3       6   6   4   1    rises in

Each dumpling shows its points. On your turn, type one of these:

- `c` or `c-e` scoops one to three neighboring floaters, and scores them. It also stirs the dumpling
  on each side straight to the top, where the other cook gets it first. Then the pot boils for a
  turn, and you pay the points of every floater that bursts.
- `water` pours one of the three cups in the shared jug. Nothing bursts or rises, and the submerged
  dumplings sink a turn further.
- `help` prints the rules, and `quit` leaves.

The scoop that ends the game has the last good dumpling, and earns 2 more. The higher score wins, and
then you're shown the move that decided it.

With 12 or fewer dumplings left, the computer plays perfectly, and announces any winning margin that
it's sure of. With more, it looks eight turns ahead.

If the pot began with more than 12, the move that's named is certain only when it gave away a win or
a tie with 12 or fewer left. Every other ending of such a game says that it's an estimate, since an
earlier move may have given the game away unseen.

## Running it

    stet build
    tmp/main                     # 12 dumplings, and you go first
    tmp/main --seed 3            # the pot above, where scooping h wins
    tmp/main --dumplings 26      # the largest pot
    tmp/main --computer-first
    tmp/main --two-cooks         # two people at one keyboard

## What's proved

- Every dumpling is submerged, floating, served or burst, and the count never changes. One that's
  served or burst stays that way.
- A move scores what's scooped, less the floaters that it leaves on their last turn, plus the bonus
  if it ends the game. Only the cook who moved scores or pays, and no dumpling is counted twice.
- Only legal moves are played, and there's one to play until the pot is empty. A game has at most
  one turn for each dumpling and each cup of water, and the computer never thinks forever.
- With 12 or fewer dumplings left, no move would do better than the computer's.
- The computer finishes at least as far ahead as the margin that it guarantees, whatever you do, and
  never lowers or withdraws that margin. Printing it is only tested.
- Unless the move that's named is an estimate, no other turn was the last to give away a win or a
  tie. It's never an estimate if the pot began with 12 or fewer. If the pot began with more, it's an
  estimate unless it gave away a win or a tie with 12 or fewer left. Printing that is only tested.

## What's only tested

- Which moves are legal, when dumplings rise and burst, and what stirring and water do to them. The
  pot is compared with a timetable, and the built program with a second copy of the rules in Python.
- The look-ahead, which is compared with a plain search.
- That the last move to give away a win or a tie is the one named, if a larger pot had 12 or fewer
  left by then. Which move is named when nobody is known to have given one away, and the margins and
  counts that are shown with it.
- The deal, the picture and all the wording.
- That every legal move can be typed, and that any other line leaves the game as it was.
- That the program doesn't crash, and answers in good time. A deal can take a few seconds.
