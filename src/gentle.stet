// The computer's gentle play, which takes the most points on offer and ignores what comes next.
import ./pot { Move, Pot }

// Of moves that score the same, this picks the first.
pub fn choose(pot: Pot) -> Move {
  require not pot.is_empty()

  pot.moves().max_by(move => pot.gain(move)) else panic("a pot that isn't empty has a move")
}

// How much more than the other cook the one who moves next is sure to score from here on, by
// playing gently to the end. Only the other cook has choices, so a small pot needs no table of
// results.
pub fn sure_margin(pot: Pot) -> Int {
  if pot.is_empty() { return 0 }
  move = choose(pot)
  next = pot.after(move)
  replies = next.moves().map(reply => next.gain(reply) - sure_margin(next.after(reply)))
  pot.gain(move) - (replies.max() else 0)
}
