# The Last Good Dumpling

A take-away game in a boiling pot, played a line at a time against the computer or a friend.

       a   b   c   d   e   f   g   h   i   j   k   l
       4       4                   3                    bursts in
    \~(1)~~~~~(1)~~~~~~~~~~~~~~~~~(2)~~~~~~~~~~~~~~~~~/
    |             (3)                             (2) |
    |     (5)                                         |
    |                         (2)                     |
    |                 (2) (1)         (1) (5) (3)     |
    \_________________________________________________/
           2       1   5   4   3       6   6   4   1    rises in

Each dumpling shows its points. On your turn, type one of these:

- `c` or `c-e` scoops one to three neighboring floaters, and scores them. It also stirs the dumpling
  on each side straight to the top, where the other cook gets it first. Then the pot boils for a
  turn, and you pay the points of every floater that bursts.
- `water` pours one of the three cups in the shared jug. Nothing bursts or rises, and the submerged
  dumplings sink a turn further.
- `hint` lists every move, best first, with who would win after it and by how much. With more than
  12 left, those figures come from looking ahead, and are marked as estimates. It costs no turn.
- `help` prints the rules, and `quit` leaves.

Mind what you type, because any letters that name a legal scoop are played. `hi` scoops h-i if both
are floating. `h`, `q` and `w` are dumplings and never commands, so spell out `hint`, `help`, `quit`
and `water`. A move can't be taken back until the game ends.

The scoop that ends the game has the last good dumpling, and earns 2 more. The higher score wins, and
then you're shown the move that decided it. After that, type one of these, or `quit`:

- `again` plays the same deal again from the deciding move, or from your turn before it if that move
  was the computer's. If you lost to the computer, and that turn's hint has no move that wins or
  ties, it goes back to your last turn before it whose hint has one, or else to turn 1. In a large
  pot that's still a guess, since the hint is an estimate. The prompt names the turn.
- `again 3` plays from turn 3. Either way, the earlier turns are kept, and so is any margin that the
  computer announced in them. You can go back as often as you like, into the latest game.
- `turns` lists the game, with who would win after each turn. Under a move that another beats, it
  gives the best one.

With 12 or fewer dumplings left, the computer plays perfectly, and announces any winning margin that
it's sure of. With more, it looks eight turns ahead. So a deal of more than 12 may be unwinnable,
especially when the computer starts.

For a beginner, there's `--gentle`. In a pot of any size, the computer then makes the move that
scores the most right now, counting bursts and the last good dumpling. Water counts 0. Of equal
moves it takes the scoop that starts furthest left, then the shortest, and water last. The deal is
the same, and the forecast, hints, the list of turns and the ending measure moves as usual, so they
may show the computer's slips. It announces only a margin that it's sure of by playing gently.

If the pot began with more than 12, the move that's named is certain only when it gave away a win or
a tie with 12 or fewer left. Every other ending of such a game says that it's an estimate, since an
earlier move may have given the game away unseen.

An estimate can be wrong even about who wins. So with more than 12 left, a hint's first move may lose
a game that you could have won, and an ending's better move may be worse than the one that it blames.

## Running it

    stet build
    tmp/main                     # 12 dumplings, and you go first
    tmp/main --seed 3            # the pot above, where scooping h wins
    tmp/main --dumplings 26      # the largest pot
    tmp/main --computer-first
    tmp/main --gentle            # a computer that a beginner can beat; not with --two-cooks
    tmp/main --two-cooks         # two people at one keyboard

## What's proved

The proofs cover the game as it's worked out. Unless a rule below speaks of printing, what's printed
is only tested, such as the scores on the screen and who's said to have won.

The pot:

- Every dumpling is submerged, floating, served or burst, and the count never changes. One that's
  served or burst stays that way.
- A scoop serves just the floaters in the ladle, and bursts just those that it leaves on their last
  turn. The other floaters age by a turn. A submerged dumpling comes up if it's due or beside the
  ladle, and otherwise gets a turn nearer. If that would leave nothing afloat, the pot boils on just
  until the next one is due.
- Water takes a cup, sinks the submerged by a turn, and changes nothing else.
- A move scores what's scooped, less the floaters that it leaves on their last turn, plus the bonus
  if it ends the game. Only the cook who moved scores or pays, and no dumpling is counted twice.
- Only legal moves are played, and there's one to play until the pot is empty. Your turn is only
  spent on a move that was read from a line. Which move a line stands for is only tested.
- A game has at most one turn for each dumpling and each cup of water.
- The computer never thinks forever when it deals, moves or looks for the move that decided the
  game. For `hint`, `turns`, `again` and finding the turn to offer, that's only tested.

The computer:

- The computer plays gently just when `--gentle` is given, in the first game and each later one.
- At full strength, with 12 or fewer dumplings left, no move would do better than the computer's.
  With more, none would do better if the game stopped after eight more turns.
- With `--gentle`, in a pot of any size, no move would score more right now than the computer's. So
  it never loses points while there's water to pour.
- For a deal of 12 or fewer, the printed forecast says who would win your pot with perfect play, and
  by how much. Calling each cook by the right name is only tested.
- At either strength, the computer finishes at least as far ahead as it guarantees, whatever you do.
  It never lowers or withdraws a guarantee during a game.
- Each new guarantee is printed before you're next asked to move, and the computer announces no
  margin that it hasn't guaranteed.

The move that decided it. A slip is a move that gave away a win or a tie:

- If anyone slipped with 12 or fewer left, the last slip is named, and that's certain.
- Otherwise, the hardest choice made with 12 or fewer left is named, if there was one. That's the
  turn with the smallest share of moves that would have kept the win or the tie, or the last of
  several such turns. But if looking ahead finds a slip with more than 12 left, that's named
  instead.
- If the pot began with 12 or fewer, the answer is never an estimate. If it began with more, it's an
  estimate unless someone slipped with 12 or fewer left.
- The deal is only given the credit if it had 12 or fewer, and no choice mattered.
- If a move is named for leaving the result in no doubt, no later choice could have changed it.
- If the named move was made with 12 or fewer left, its figures are exact: a slip's two margins and
  the best move there was, or else how many moves would have kept the result.
- The ending prints that turn's number and draws that turn's pot. The rest of its words, with the
  figures and any mention of an estimate, are only tested.

Hints and the list of turns:

- A hint has each legal move once, best first, and starts with the move that the computer would play
  without `--gentle`.
- A move's figure is the lead that it would give, counting the scores so far. With 12 or fewer left,
  that's the final lead with perfect play. With more, it's what the lead would be if the game
  stopped after eight more turns, and just those figures are marked as estimates.
- With 12 or fewer left, if you keep playing the hint's first move, you finish at least as well as
  its figure said, whatever the other cook does.
- The list has each turn's figure, in order. It adds the best move just when that beats the one that
  was played.
- `hint` and `turns` can only read the game, so they can't change it.

Playing again:

- After you lose to the computer, the offered turn is turn 1, or a turn of yours whose hint has a
  move that wins or ties. It's the last such turn, up to the deciding move's. That's only what the
  hint shows, so with more than 12 left the turn may still be lost.
- After any other game, it's the deciding move's turn, or the one before if that move was the
  computer's, or turn 1 if there's no such turn.
- Going back to a turn keeps the deal, the players, the computer's strength and just the earlier
  turns. The computer is bound by the last margin that it announced in those, and by none that came
  later. Which turn a line stands for is only tested.
- A game played again is the game that you'd get by typing all its moves from the start, with the
  same deal, players and strength. It has the same pots, scores, computer's moves and guarantee.

## What's only tested

Besides tests of each part, the built program plays whole games against a second copy of the rules
in Python, as the computer's opponent at both strengths and as two people. That copy checks the
forecast, each picture, score and announcement, the account of each turn and the ending. It also
asks for hints and lists, checks the offered turn, and plays games again. It doesn't look ahead, so
while more than 12 are left it takes the figures, the ending's numbers and the full-strength
computer's moves on trust.

- Which moves are legal, the fillings' points and times, and the size of the bonus. The pot is
  compared with a timetable too.
- That the picture shows the pot that it's given. Pots of up to 26 are read back from their
  pictures.
- Which move is named by looking ahead, and the margins and counts that are shown with it.
- That `--gentle` keeps the deal, and prints its line.
- How the deal is chosen. It aims for a close game, but even a small pot may not be winnable.
- Which of two equally good moves is played or shown.
- That every legal move can be typed, and that any other line is refused.
- That the ending, `turns` and `again` use the game that you just finished, and not an earlier one.
- That the prompt names the offered turn, that `again` alone goes to it, and that no guarantee stands
  there after a loss.
- That a guarantee that stands is printed.
- That the ending is shown at all, and the rest of the wording.
- That the program doesn't crash, and answers in good time. A deal can take a few seconds. Indexes,
  arithmetic and some preconditions are checked as it runs, and a failed check would stop it.
