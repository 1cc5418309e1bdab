// Estimates a pot that's too large to solve, by playing out the next few turns.
import ./pot { Move, Pot }
import ./solver { Choice }

// This is even, so that each cook gets as many turns.
pub const turns_ahead = 8

const beyond_any_margin = 1000

// The margin that the move leads to over the next `turns` turns, counting its own.
pub fn rate(pot: Pot, move: Move, turns: Int = turns_ahead) -> Choice {
  proved require pot.allows(move)
  claim result.move == move

  reply = search(pot.after(move), turns - 1, -beyond_any_margin, beyond_any_margin)
  Choice { move, margin: pot.gain(move) - reply }
}

// This is alpha-beta search. It returns the best margin over the next `turns` turns, or the nearer
// of `floor` and `ceiling` if that isn't between them.
fn search(pot: Pot, turns: Int, floor: Int, ceiling: Int) -> Int {
  if turns <= 0 or pot.is_empty() { return 0.clamp(floor, ceiling) }

  // Trying the greediest moves first lets the search skip more of the others.
  var options = pot.moves().map(move => Choice { move, margin: pot.gain(move) })
  options.sort_by(option => -option.margin)

  var best = floor
  for option in options {
    gain = option.margin
    best = gain - search(pot.after(option.move), turns - 1, gain - ceiling, gain - best)
    if best == ceiling { break }
  }

  best
}
