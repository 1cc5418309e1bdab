// How the computer judges a move: exactly in a small pot, and by looking ahead in a larger one.
import ./lookahead { margin_ahead }
import ./pot { Move, Pot }
import ./solver { Choice, Solver, best_margin, margin_of }

// Solving takes about five times as long for every two more dumplings.
pub const max_small_pot = 12

// This counts only what's left, so a small pot stays small. The computer's guarantees rely on that.
pub fn is_small(pot: Pot) -> Bool {
  // Every claim about a small pot uses this, so it's held to the number that README.md promises.
  claim result == (pot.left() <= 12)

  pot.left() <= max_small_pot
}

pub fn rate(edit solver: Solver, pot: Pot, move: Move) -> Choice {
  proved require pot.allows(move)
  claim result.move == move
  claim if is_small(pot) { result.margin == margin_of(pot, move) }
  claim if not is_small(pot) { result.margin == margin_ahead(pot, move, 8) }

  if is_small(pot) { solver.rate(pot, move) } else { lookahead.rate(pot, move) }
}

pub fn best_move(edit solver: Solver, pot: Pot) -> Choice {
  require not pot.is_empty()
  claim pot.allows(result.move)
  claim if is_small(pot) {
    result.margin == margin_of(pot, result.move) and result.margin == best_margin(pot)
  }

  // In a larger pot, no move does better over the eight turns that README.md promises.
  claim if not is_small(pot) {
    result.margin == margin_ahead(pot, result.move, 8)
      and every move in pot.moves() { margin_ahead(pot, move, 8) <= result.margin }
  }

  if is_small(pot) { return solver.best_move(pot) }
  choices = pot.moves().map(move => lookahead.rate(pot, move))
  choices.max_by(choice => choice.margin) else panic("a pot that isn't empty has a move")
}
