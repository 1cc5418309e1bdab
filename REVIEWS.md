# Reviews

## 2027-01-07, at 02d204c: no bug found

What I tried, on the built program:

- The 14 examples and the ticket's 6 cases. All match.
- About 3,600 sessions against the Python copy of the rules: 1 to 26 dumplings, every mix of options,
  and seeds from the whole range. The player was random, greedy, self-harming, quick to pour water,
  crowding the pot, or playing on the gentle computer's habits. Each session asked for hints and
  lists, and went back twice. Nothing differed, and no guarantee was broken.
- That copy doesn't look ahead, so I checked the first hint of 273 pots of 13 against a plain search
  of eight turns. All the figures and their order match.
- Wrong, repeated and clashing options, closed input, full output, CRLF, no final newline, text that
  isn't ASCII, an empty jug, and `again` with 0, a sign, a huge number or two numbers.
- Time. Of 1,000 games of 14 to 26 dumplings, played to crowd or to starve the surface, with a hint
  on every turn, the slowest took 0.5 s in all. The slowest deal took 3.2 s
  (`-s 18 --computer-first`).

### Known gaps, for the owner to decide

README.md or NOTES.md allows each of these, so none is counted as a bug.

1. **A large pot is often lost before you move, if the computer starts.** Solved exactly, 305 of 482
   deals of `-n 13 --computer-first` are wins for the computer (seeds 0, 1 and 2, for example). When
   you start, it's 6 of 273. One is `-n 13 -s 31`, where the first hint says "you by 1 (estimate)".
2. **An estimated ending can blame the best move, and advise a worse one.** In
   `-n 13 -s 159 --computer-first`, type `water`, `c`, `d`, `h`, `k` and `l`. The ending says that
   `c` "led to a loss by 1, while scooping g led to a tie", calls that an estimate, and offers that
   turn again. Solved exactly, `c` was the best move, and `g` loses by 3.
3. **A small pot can't always be won either.** With `--computer-first`, the best that you can do is a
   tie in about 6% of deals of 6 or 9, and 2% of deals of 12 (`-s 18 --computer-first`). With 3 or
   fewer, you always lose. The forecast says so, but README.md's account of the game warns only of
   deals of more than 12.
4. **A stray word can spend a turn.** In `-s 36`, `hi` scoops h-i. In `-n 20 -s 9`, `q` scoops q and
   doesn't quit. The move can't be taken back until the game has ended.
