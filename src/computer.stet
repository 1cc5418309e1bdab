// How the computer judges a move: exactly in a small pot, and by looking ahead in a larger one.
import ./lookahead { margin_ahead }
import ./pot { Move, Pot }
import ./solver { Choice, Solver, best_margin, margin_of, no_move_beats_the_best }

// Solving takes about five times as long for every two more dumplings.
pub const max_small_pot = 12

// This counts only what's left, so a small pot stays small. The computer's guarantees rely on that.
pub fn is_small(pot: Pot) -> Bool {
  // Every claim about a small pot uses this, so it's held to the number that README.md promises.
  claim result == (pot.left() <= 12)

  pot.left() <= max_small_pot
}

// How much more than the other cook the move's maker scores, as far as the computer can see.
pub spec fn rating(pot: Pot, move: Move) -> Int {
  require pot.allows(move)

  // Every claim about looking ahead uses this, so it's held to the 8 turns that README.md promises.
  if is_small(pot) { margin_of(pot, move) } else { margin_ahead(pot, move, 8) }
}

// Whether it's the first of the best moves.
pub spec fn is_preferred(pot: Pot, move: Move) -> Bool {
  moves = pot.moves()
  pot.allows(move)
    and (every other in moves { rating(pot, other) <= rating(pot, move) })
    and any chosen in 0..moves.size {
      moves[chosen] == move
        and every earlier in 0..chosen { rating(pot, moves[earlier]) < rating(pot, move) }
    }
}

pub proof fn only_one_is_preferred(pot: Pot, one: Move, other: Move) {
  require is_preferred(pot, one), is_preferred(pot, other)
  claim one == other
}

pub fn rate(edit solver: Solver, pot: Pot, move: Move) -> Choice {
  proved require pot.allows(move)
  claim result.move == move, result.margin == rating(pot, move)

  if is_small(pot) { solver.rate(pot, move) } else { lookahead.rate(pot, move) }
}

pub fn best_move(edit solver: Solver, pot: Pot) -> Choice {
  require not pot.is_empty()

  // The choice depends on the pot alone, and not on what the solver has been through.
  claim is_preferred(pot, result.move), result.margin == rating(pot, result.move)

  // That only compares the moves. This adds that a small pot's margin is that of perfect play.
  claim if is_small(pot) { result.margin == best_margin(pot) }

  prove every move in pot.moves() { margin_of(pot, move) <= best_margin(pot) } by {
    no_move_beats_the_best(pot, move)
  }

  if is_small(pot) { return solver.best_move(pot) }
  choices = pot.moves().map(move => lookahead.rate(pot, move))
  choices.max_by(choice => choice.margin) else panic("a pot that isn't empty has a move")
}
