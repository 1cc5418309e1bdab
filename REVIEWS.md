# Reviews

## 2027-01-07, at 02d204c: no bug found

What I tried, on the built program:

- The 14 examples and the ticket's 6 cases. All match.
- About 3,600 sessions against the Python copy of the rules: 1 to 26 dumplings, every mix of options,
  and seeds from the whole range. The player was random, greedy, self-harming, quick to pour water,
  crowding the pot, or playing on the gentle computer's habits. Each session asked for hints and
  lists, and went back twice. Nothing differed, and no guarantee was broken.
- That copy doesn't look ahead, so I checked the first hint of 273 pots of 13 against a plain search
  of eight turns. All the figures and their order match.
- Wrong, repeated and clashing options, closed input, full output, CRLF, no final newline, text that
  isn't ASCII, an empty jug, and `again` with 0, a sign, a huge number or two numbers.
- Time. Of 1,000 games of 14 to 26 dumplings, played to crowd or to starve the surface, with a hint
  on every turn, the slowest took 0.5 s in all. The slowest deal took 3.2 s
  (`-s 18 --computer-first`).

### Known gaps, for the owner to decide

README.md or NOTES.md allows each of these, so none is counted as a bug.

1. **A large pot is often lost before you move, if the computer starts.** Solved exactly, 305 of 482
   deals of `-n 13 --computer-first` are wins for the computer (seeds 0, 1 and 2, for example). When
   you start, it's 6 of 273. One is `-n 13 -s 31`, where the first hint says "you by 1 (estimate)".
2. **An estimated ending can blame the best move, and advise a worse one.** In
   `-n 13 -s 159 --computer-first`, type `water`, `c`, `d`, `h`, `k` and `l`. The ending says that
   `c` "led to a loss by 1, while scooping g led to a tie", calls that an estimate, and offers that
   turn again. Solved exactly, `c` was the best move, and `g` loses by 3.
3. **A small pot can't always be won either.** With `--computer-first`, the best that you can do is a
   tie in about 6% of deals of 6 or 9, and 2% of deals of 12 (`-s 18 --computer-first`). With 3 or
   fewer, you always lose. The forecast says so, but README.md's account of the game warns only of
   deals of more than 12.
4. **A stray word can spend a turn.** In `-s 36`, `hi` scoops h-i. In `-n 20 -s 9`, `q` scoops q and
   doesn't quit. The move can't be taken back until the game has ended.

## 2027-01-07, at a826efe: a second look, and no bug found

The review above took most of a large pot on trust, so I began there. On the built program:

- 3,000 sessions of three games each, most with 13 to 26 dumplings, against a new model that does
  look ahead. They had every mix of options, a hint on every turn, each game's list, and moves typed
  in each allowed spelling. From the first picture on, the output matches byte for byte. That takes
  in the computer's moves in a large pot, every estimate, the move that's named, and the pictures'
  burst marks, depths and counts. No guarantee was broken.
- A real terminal: Ctrl-D on an empty and a half-typed line, Ctrl-C while dealing and at the prompt,
  stopping and resuming, a resize signal, an arrow key, a hang-up and non-blocking input.
- The program piped into itself, a line of 10 MB, and 20,000 uses of `again`, in constant memory.
- 100 runs without `--seed`. The printed seed dealt the same pot each time.
- Whether `--gentle` does what its ticket wanted. On seeds 0 to 299 of the usual pot, a greedy player
  wins 166 games against it, and 66 at full strength. With `--gentle --computer-first`, all of those
  seeds can be won, with 12 dumplings and with 13.

### More known gaps, for the owner to decide

README.md or NOTES.md allows these too. All three are in pots of more than 12.

5. **`again` can offer a turn that's already lost.** In `-n 16 -s 2839`, type `h`, `i`, `water`, `g`,
   `a`, `b`, `d` and `again`. It goes back to turn 9, where the computer's guarantee stands and `a`
   is the only legal move. The game was lost on turn 7, where `e` wins by 1. Of 260 games of 13 to 18
   that were lost at full strength, 125 offered a turn from which not even a tie was possible. Most
   had the computer starting (see gap 1). When you start, it's 10 of 96.
6. **Following every hint can lose a game that could be won.** In `-n 14 -s 2553`, the hint starts
   with `f-g`, "you by 1 (estimate)", and gives `m` as "the computer by 1 (estimate)". It's the other
   way round, and the computer answers `f-g` by guaranteeing a win. A player who started and always
   took the hint's first move lost 14 of 211 games of 13 to 26.
7. **The ending can say "No earlier move stands out" when `turns` shows one.** In
   `-n 16 -s 2279 --gentle --computer-first`, type `j`, `d`, `h`, `l`, `a` and `turns`. The ending
   names turn 4 with those words, but the list has the computer giving up a win by 2 for a tie on
   turn 3. Both are marked as estimates. I saw this once in 3,000 first games.

## What the owner decided about those gaps

Gaps 5 and 7 are fixed. Gaps 2, 4 and 6 stay, and README.md warns of them. The deals of gaps 1 and 3
stay too, though some can't be won.
