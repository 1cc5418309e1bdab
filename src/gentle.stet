// The computer's gentle play, which takes the most points on offer and ignores what comes next.
import ./pot { Move, Pot }

// Of moves that score the same, this picks the first.
pub fn choose(pot: Pot) -> Move {
  require not pot.is_empty()

  pot.moves().max_by(move => pot.gain(move)) else panic("a pot that isn't empty has a move")
}
