# Notes

## Open questions
SPEC.md is a short brief, so these are decided here until the owner says otherwise.

- **What is "the rest" that cold water delays?** Everything that's still in the pot. Floaters get no
  nearer to bursting, and submerged dumplings sink a turn further. So only a scoop can be followed
  by a burst.
- **Whose cold water is it?** There's one jug, which the cooks share as they do the ladle.
- **What if nothing floats?** The brief has no move for waiting, so the pot boils on until the next
  dumpling rises.
- **What is the last good dumpling?** The brief has it only in the title. Here it earns a bonus for
  the cook whose scoop ends the game.

## Rules that must always hold
1. Every dumpling is submerged, floating, served or burst, and the count never changes. One that's
   served or burst stays that way.
2. I score just what I scoop, and pay just for what bursts right after my own move. No dumpling is
   counted twice.
3. Every game ends, and until it does I have a move to make.
4. In a small pot, the computer plays a move that no other move beats.
5. Once the computer announces a guaranteed margin, it finishes at least that far ahead, whatever I
   do.
6. A line that isn't a legal move costs me nothing: the pot and the turn stay as they were.
7. The picture shows the pot as it is, and the move that's named afterward really did decide the
   game, or else is said to be an estimate.
