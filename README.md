# The Last Good Dumpling

This is a short game of tactics that you play in a terminal, against the computer or a friend. Two
cooks take turns scooping dumplings from a boiling pot, and the higher score wins. Nothing is hidden
and nothing is left to luck after the deal. When the game ends, you're shown the move that decided
it, and you can go back and try another.

## Running it

Build it with `stet build`, and then start a game with one of these commands.

    tmp/main                     # 12 dumplings, and you go first
    tmp/main --gentle            # a computer that a beginner can beat
    tmp/main --computer-first    # the computer goes first
    tmp/main --two-cooks         # two people at one keyboard, and no computer
    tmp/main --dumplings 26      # any size from 1 to 26
    tmp/main --seed 3            # the same pot every time

You can combine the options, except that `--two-cooks` doesn't go with `--gentle` or
`--computer-first`.

## An example game

Run `tmp/main --dumplings 4 --seed 1`. It prints the rules, and then the game below, in which the
player types `a` and later `quit`.

```
This pot is solved: with perfect play, you would win by 1.

   a   b   c   d
   2   3       4    bursts in
\~(3)~(2)~~~~~(1)~/
|         (1)     |
|                 |
|                 |
|                 |
\_________________/
           1        rises in
1 submerged, 3 floating, 0 served, 0 burst; 3 cups of cold water
Score: you 0, the computer 0
Your move?
a

Turn 1. You scooped a for 3 points.

       b   c   d
       2   4   3    bursts in
\~~~~~(2)~(1)~(1)~/
|                 |
|                 |
|                 |
|                 |
\_________________/
                    rises in
0 submerged, 3 floating, 1 served, 0 burst; 3 cups of cold water
Score: you 3, the computer 0

Turn 2. The computer scooped b-d for 4 points.
  That was the last good dumpling, worth 2 more.


                    bursts in
\~~~~~~~~~~~~~~~~~/
|                 |
|                 |
|                 |
|                 |
\_________________/
                    rises in
0 submerged, 0 floating, 4 served, 0 burst; 3 cups of cold water
Score: you 3, the computer 6
The computer won, 6 to 3.

The move that decided it: turn 1, when you scooped a.

   a   b   c   d
   2   3       4    bursts in
\~(3)~(2)~~~~~(1)~/
|         (1)     |
|                 |
|                 |
|                 |
\_________________/
           1        rises in
1 submerged, 3 floating, 0 served, 0 burst; 3 cups of cold water

That led to a loss by 3, while scooping a-b led to a win by 1.
That's with perfect play by both cooks afterward.

Type again to play from turn 1, again N for turn N, turns for a list, or quit.
quit
```

Each dumpling has a letter, and shows its points. A number above the pot counts the turns until a
floater bursts, and a number below it counts the turns until a dumpling rises. Here the richest
dumpling was the wrong one to take alone, since it left the computer all the rest in one scoop.

## How to play

On your turn, type one of these.

- `c` or `c-e` scoops one to three neighboring floaters, and scores them. It also stirs the dumpling
  on each side straight to the top, where the other cook gets it first. Then the pot boils for a
  turn, and you pay the points of every floater that bursts.
- `water` pours one of the three cups in the jug, which the cooks share. Nothing bursts or rises,
  the floaters get no nearer to bursting, and the submerged dumplings sink a turn further.
- `hint` lists every move, best first, with who would win after it and by how much. It costs no
  turn.
- `help` prints the rules, and `quit` leaves.

You can't pass. If nothing floats, the pot boils on until something does. The scoop that ends the
game has the last good dumpling, and earns 2 more points.

### After the game

The ending names the move that decided the game. That's the last slip, which is a move that gave
away a win or a tie. If nobody slipped, it's the hardest choice, where the smallest share of the
moves would have kept the result. If the pot began with 12 or fewer and no choice mattered, the deal
gets the credit. Then you can type one of these, or `quit`.

- `turns` lists the game, with who would win after each turn. Under a move that another beats, it
  gives the best one.
- `again` plays the same deal from the turn that the prompt offers. That's the deciding move's turn,
  or your turn before it if the move was the computer's, or turn 1 if there's no such turn. If you
  lost to the computer, the offer goes back from there until your hint has a move that wins or ties,
  or else to turn 1. After any other game, it goes no further back.
- `again 3` plays from turn 3. Either way, the earlier turns are kept, and so is any margin that the
  computer announced in them. You can go back as often as you like, into the latest game.

### The computer

With 12 or fewer dumplings left, the computer plays perfectly, and announces any winning margin that
it's sure of. With more, it looks eight turns ahead.

With `--gentle`, in a pot of any size, it makes the move that scores the most right now, counting
bursts and the last good dumpling. Water counts 0. It announces only a margin that it's sure of by
playing that way. The deal is the same, and the forecast, hints, the list of turns and the ending
measure moves as usual, so they may show the computer's slips.

### What to watch out for

**A stray word can be a move.** Any letters that name a legal scoop are played, so `hi` scoops h-i
if both are floating. `h`, `q` and `w` are dumplings and never commands, so spell out `hint`,
`help`, `quit` and `water`. A move can't be taken back until the game ends.

**Some deals can't be won,** especially when the computer starts. That includes small ones. When it
starts, a few pots of 12 or fewer allow only a tie, and it takes the whole of a pot of three or
fewer. The forecast at the start of a small game tells you who would win. A pot of more than 12 may
be lost before you move, with no warning.

**An estimate can be wrong, even about who wins.** With more than 12 left, the figures in hints and
in the list of turns come from looking ahead, and are marked as estimates. So a hint's first move
may lose a game that you could have won, an ending's better move may be worse than the one that it
blames, and the turn that `again` offers may already be lost. If the pot began with more than 12,
the move that's named is certain only when it was a slip with 12 or fewer left. Every other ending
of such a game says that it's an estimate, since an earlier slip may have gone unseen.

## What's proved

`stet prove` proves these rules for every game. They're about the game as it's worked out, and cover
what's printed only where they say so. A small pot is one with 12 or fewer left.

- **The pot.** Every dumpling is submerged, floating, served or burst, and the count never changes.
  One that's served or burst stays that way. What a scoop or water does to each dumpling is as
  described above.
- **The score.** A move scores what's scooped, less what bursts, plus the bonus if it ends the game.
  Only the cook who moved scores or pays, and no dumpling is counted twice.
- **The turns.** Only legal moves are played, and there's one until the pot is empty. Your turn is
  only spent on a move that was read from a line, and `hint` and `turns` can't change the game. A
  game has at most one turn for each dumpling and each cup. The computer never thinks forever when
  it deals, moves or looks for the deciding move.
- **The computer's moves.** At full strength, no move would do better than its own in a small pot,
  or over the next eight turns in a larger one. It plays gently just when `--gentle` is given, and
  then no move would score more right now.
- **The computer's word.** At either strength, it finishes at least as far ahead as it guarantees,
  and never lowers or withdraws a guarantee during a game. Each new one is printed before you're
  next asked to move, and no other margin is announced. A small deal's printed forecast gives the
  result of perfect play.
- **The deciding move.** If anyone slipped in a small pot, the last slip is named. Otherwise it's
  the last of the hardest choices in a small pot, if there were any, unless looking ahead finds an
  earlier slip. The figures for a move in a small pot are exact, and the answer is an estimate just
  when the warning above says so. The deal only gets the credit if it was small and no choice
  mattered, and a result is only said to be beyond doubt if no later choice could have changed it.
  The ending prints the named turn's number and pot.
- **Hints and the list of turns.** A hint has each legal move once, best first, starting with the
  one that the computer would play at full strength. Each figure is exact in a small pot, and is
  otherwise the lead after eight turns, marked as an estimate. In a small pot, if you keep playing
  the hint's first move, you finish at least as well as its figure said. The list has each turn's
  figure, and adds the best move just when that beats the one that was played.
- **Playing again.** The offered turn is the one described above. Going back keeps the deal, the
  players, the computer's strength, and just the earlier turns and their guarantee. The new game is
  the one that you'd get by typing all its moves from the start.

## What's only tested

`stet test --scripts` runs tests of each part, and of whole sessions in src/scenes/. It also has the
built program play whole games against a second copy of the rules, in test/whole_games.py. That copy
doesn't look ahead, so while more than 12 are left it takes the figures, the ending's numbers and
the full-strength computer's moves on trust. These things are tested, and aren't proved.

- **The details of the rules.** These are which moves are legal, the fillings' points and times, the
  size of the bonus, and which of two equally good moves is played or shown.
- **The deal.** The tests check how it's chosen, and that `--gentle` doesn't change it.
- **What you type.** Every legal move can be typed, any other line is refused, and a line stands for
  the move or the turn that you meant.
- **What's printed.** The picture shows the pot. The scores, the cooks' names, the winner, the rest
  of the ending and all other wording are right, including each mention of an estimate. The ending,
  the line about gentle play and a guarantee that stands are all shown.
- **The deciding move in a large pot.** The tests check which move is named by looking ahead, and
  the margins and counts that are shown with it.
- **The prompt after the game.** The ending, `turns` and `again` use the game that you just
  finished. The prompt names the offered turn, `again` alone goes to it, and no guarantee stands
  there after a loss.
- **Crashes and waits.** The program doesn't crash, and answers in good time, though a deal can take
  a few seconds. That `hint`, `turns`, `again` and finding the turn to offer always finish is only
  tested too. Indexes, arithmetic and some preconditions are checked as it runs, and a failed check
  would stop it.
