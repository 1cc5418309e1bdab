// Estimates a pot that's too large to solve, by playing out the next few turns.
import ./pot { Move, Pot }
import ./solver { Choice }

// This is even, so that each cook gets as many turns.
pub const turns_ahead = 8

const beyond_any_margin = 1000

// How much more than the other cook the one who moves next will score in the next `turns` turns, if
// both play their best for just those turns.
spec fn best_ahead(pot: Pot, turns: Int) -> Int {
  decreases (pot.turns_left(), 2, 0)
  claim result.abs() <= pot.at_stake()

  if turns <= 0 or pot.is_empty() { 0 } else { best_of_first(pot, turns, pot.moves().size) }
}

// The same, if the cook has to choose among the first `count` moves.
spec fn best_of_first(pot: Pot, turns: Int, count: Int) -> Int {
  require 1 <= count <= pot.moves().size
  decreases (pot.turns_left(), 1, count)
  claim result.abs() <= pot.at_stake()
  claim every at in 0..count { margin_ahead(pot, pot.moves()[at], turns) <= result }
  claim any at in 0..count { margin_ahead(pot, pot.moves()[at], turns) == result }

  last = margin_ahead(pot, pot.moves()[count - 1], turns)
  if count == 1 { last } else { max(best_of_first(pot, turns, count - 1), last) }
}

// The same, if the cook has to begin with this move.
pub spec fn margin_ahead(pot: Pot, move: Move, turns: Int) -> Int {
  require pot.allows(move)
  decreases (pot.turns_left(), 0, 0)
  claim result.abs() <= pot.at_stake()

  pot.gain(move) - best_ahead(pot.after(move), turns - 1)
}

// The margin that the move leads to over the next `turns` turns, counting its own.
pub fn rate(pot: Pot, move: Move, turns: Int = turns_ahead) -> Choice {
  proved require pot.allows(move)
  claim result.move == move, result.margin == margin_ahead(pot, move, turns)

  reply = search(pot.after(move), turns - 1, -beyond_any_margin, beyond_any_margin)
  Choice { move, margin: pot.gain(move) - reply }
}

// A move to try, and what it scores right away.
data Candidate { move: Move, gain: Int }

// This is alpha-beta search. It returns the best margin over the next `turns` turns, or the nearer
// of `floor` and `ceiling` if that isn't between them.
fn search(pot: Pot, turns: Int, floor: Int, ceiling: Int) -> Int {
  proved require floor < ceiling
  claim result == best_ahead(pot, turns).clamp(floor, ceiling)

  if turns <= 0 or pot.is_empty() { return 0.clamp(floor, ceiling) }

  // Trying the greediest moves first lets the search skip more of the others.
  var options = pot.moves().map(move => Candidate { move, gain: pot.gain(move) })
  options.sort_by(option => -option.gain)

  var best = floor
  for at, option in options {
    invariant floor <= best < ceiling
    invariant best == floor or best <= best_ahead(pot, turns)
    invariant every done in options[..at] { margin_ahead(pot, done.move, turns) <= best }

    gain = option.gain
    best = gain - search(pot.after(option.move), turns - 1, gain - ceiling, gain - best)
    if best == ceiling { break }
  }

  best
}
