// Looks back over a finished game for the move that decided it.
import ./computer { is_small }
import ./game { Cook, Game, Turn }
import ./pot { Move }
import ./solver { Solver, best_margin, margin_of, no_move_beats_the_best, some_move_is_the_best }

// Each margin is the final lead of the cook who moved, if both play their best afterward.
pub type Reason =
  | slip(margin: Int, better: Move, better_margin: Int)  // The move gave away a win or a tie.
  | narrow_path(good_moves: Int, all_moves: Int)  // It kept a result that others would have lost.
  | settled  // It left a small pot, whose result never changed.

pub data Decider { number: Int, turn: Turn, reason: Reason }

// In a large pot, the margins come from looking ahead.
pub fn Decider.is_from_lookahead(self) -> Bool { not is_small(@turn.pot) }

// Whether some other move may have decided the game. A slip only has to be the last one, so the
// turns before it don't matter. Any other move is named because nobody slipped at all, and looking
// ahead can miss a slip that was made while the pot was large.
pub fn Decider.is_estimate(self, game: Game) -> Bool {
  if @reason is :slip(_, _, _) { @is_from_lookahead() } else { not is_small(game.deal) }
}

// Whether the move gave away a win or a tie, by perfect play in a pot of any size.
spec fn is_slip(turn: Turn) -> Bool {
  turn.pot.allows(turn.move)
    and (turn.lead + margin_of(turn.pot, turn.move)).sign()
      < (turn.lead + best_margin(turn.pot)).sign()
}

// The cook's final lead, if they make this move and both play their best afterward.
spec fn lead_after(turn: Turn, move: Move) -> Int {
  require turn.pot.allows(move)

  turn.lead + margin_of(turn.pot, move)
}

// A result is the sign of a final lead: 1 if the cook won, 0 if they tied and -1 if they lost.
spec fn result_of(game: Game, cook: Cook) -> Int {
  (game.score(cook) - game.score(cook.other())).sign()
}

// How many of the cook's moves would have come to the best result that they could have had.
spec fn good_moves_of(turn: Turn) -> Int {
  best = turn.lead + best_margin(turn.pot)
  turn.pot.moves().count(move => lead_after(turn, move).sign() == best.sign())
}

// Whether all that the reason says about the turn is so, by perfect play.
spec fn Reason.is_true_of(self, turn: Turn) -> Bool {
  require turn.pot.allows(turn.move)

  match self {
    :slip(margin, better, better_margin) => is_slip(turn)
      and margin == lead_after(turn, turn.move)
      and turn.pot.allows(better)
      and better_margin == lead_after(turn, better)
      and better_margin == turn.lead + best_margin(turn.pot)
    :narrow_path(good_moves, all_moves) => not is_slip(turn)
      and lead_after(turn, turn.move) >= 0
      and good_moves == good_moves_of(turn)
      and all_moves == turn.pot.moves().size
      and 0 < good_moves < all_moves
    :settled => false
  }
}

// Whether nobody slipped after the first `count` turns.
spec fn has_no_slip_after(game: Game, count: Int) -> Bool {
  every at, turn in game.history {
    if at >= count { not is_slip(turn) }
  }
}

// Whether the pot was small, and some move would have given away the cook's result.
spec fn had_choice(turn: Turn) -> Bool {
  is_small(turn.pot) and good_moves_of(turn) < turn.pot.moves().size
}

// Whether the move that's named had the smallest share of good moves among the turns after the
// first `count` that had a choice, and is the last with that share.
spec fn is_hardest_after(game: Game, count: Int, decider: Decider?) -> Bool {
  every at, turn in game.history {
    if at >= count and had_choice(turn) {
      decider is some(named)
        and is_small(named.turn.pot)
        and named.reason is :narrow_path(good, all)
        and good * turn.pot.moves().size <= good_moves_of(turn) * all
        and (at < named.number or good * turn.pot.moves().size < good_moves_of(turn) * all)
    }
  }
}

// The last slip decided the game, since the result never changed again. If nobody slipped, it was
// the move that was hardest to find. Returns none if the deal was small, and no turn had a choice
// that mattered.
pub fn deciding_move(game: Game) -> Decider? {
  require game.is_over()
  claim terminates
  claim if result is some(named) { game.history.get(named.number - 1) == named.turn }

  // Unless the move is called an estimate, no other turn was the last slip.
  claim if result is some(named) and not named.is_estimate(game) {
    has_no_slip_after(game, if is_slip(named.turn) { named.number } else { 0 })
  }

  // A small deal never gets an estimate. After a large one, only a slip in a small pot is certain.
  claim if result is some(named) {
    named.is_estimate(game)
      == not (is_small(game.deal) or (is_small(named.turn.pot) and is_slip(named.turn)))
  }

  // In a small pot the reason's margins and counts are exact, and it's about the actual result.
  claim if result is some(named) and is_small(named.turn.pot) {
    named.reason.is_true_of(named.turn)
      and lead_after(named.turn, named.turn.move).sign() == result_of(game, named.turn.cook)
  }

  // No slip in a small pot is passed over, unless for a later one.
  claim every at, turn in game.history {
    if is_small(turn.pot) and is_slip(turn) {
      result is some(named)
        and named.number > at
        and not named.is_estimate(game)
        and is_slip(named.turn)
    }
  }

  // Unless a slip is named, it's the hardest choice that anyone had in a small pot, if there was
  // one.
  claim (result is some(named) and named.reason is :slip(_, _, _))
    or is_hardest_after(game, 0, result)

  // If the result is said to be settled, no move that a cook had on a later turn would have changed
  // it.
  claim if result is some(named) and named.reason is :settled {
    every at, turn in game.history {
      if at >= named.number { good_moves_of(turn) == turn.pot.moves().size }
    }
  }

  // The deal is only given the credit if it was small, and nobody slipped.
  claim if result is none { is_small(game.deal) and has_no_slip_after(game, 0) }

  var solver = Solver.new(), hardest: Decider? = none
  for at, turn in reverse game.history {
    invariant if hardest is some(named) {
      game.history.get(named.number - 1) == named.turn
        and named.reason is :narrow_path(_, _)
        and if is_small(named.turn.pot) {
          named.reason.is_true_of(named.turn)
            and lead_after(named.turn, named.turn.move).sign() == result_of(game, named.turn.cook)
        }
    }

    // For as long as the pots are small, the result was already what it came to be.
    invariant if game.history.get(at) is some(next) and is_small(next.pot) {
      has_no_slip_after(game, at)
        and (next.lead + best_margin(next.pot)).sign() == result_of(game, next.cook)
    }

    invariant every later in at..game.history.size {
      if is_small(game.history[later].pot) { not is_slip(game.history[later]) }
    }

    invariant is_hardest_after(game, at, hardest)
    invariant if hardest is some(named) { named.number > at }

    proof no_move_beats_the_best(turn.pot, turn.move)
    reason = reason_it_mattered(edit solver, turn, game.lead(turn.cook).sign()) else continue
    decider = Decider { number: at + 1, turn, reason }
    if reason is :slip(_, _, _) { return decider }
    if hardest is some(rival) and not decider.is_harder_than(rival) { continue }
    hardest = decider
  }

  hardest else last_large_turn(game)
}

// Looking ahead can miss the deciding move, but it came no later than this one.
fn last_large_turn(game: Game) -> Decider? {
  at = try game.history.find_last_where(turn => not is_small(turn.pot))
  Decider { number: at + 1, turn: game.history[at], reason: :settled }
}

// Finds why this turn may have decided the game: its move was a slip, or it kept a result that some
// other move would have lost. Returns none if every move led to the same result.
//
// `actual_result` is 1 if the cook went on to win, 0 if they tied and -1 if they lost. A move that
// led to any other result also gets none, since it can't be why the game ended as it did. Either a
// later slip undid it, or the pot was large and looking ahead misjudged it.
fn reason_it_mattered(edit solver: Solver, turn: Turn, actual_result: Int) -> Reason? {
  proved require turn.pot.allows(turn.move)
  claim if is_small(turn.pot)
      and (turn.lead + margin_of(turn.pot, turn.move)).sign() == actual_result {
    (result is some(:slip(_, _, _))) == is_slip(turn)
  }

  claim if is_small(turn.pot) and result is some(reason) {
    reason.is_true_of(turn) and lead_after(turn, turn.move).sign() == actual_result
  }

  claim if had_choice(turn) and lead_after(turn, turn.move).sign() == actual_result {
    result is not none
  }

  margin = turn.lead + computer.rate(edit solver, turn.pot, turn.move).margin
  if margin.sign() != actual_result { return none }

  choices = turn.pot.moves().map(move => computer.rate(edit solver, turn.pot, move))
  best = choices.max_by(choice => choice.margin) else panic("the move that was played is a choice")
  prove if is_small(turn.pot) { best.margin == best_margin(turn.pot) } by {
    no_move_beats_the_best(turn.pot, best.move)
    some_move_is_the_best(turn.pot)
  }

  better_margin = turn.lead + best.margin
  if better_margin.sign() > actual_result { return :slip(margin, best.move, better_margin) }

  good_moves = choices.count(choice => (turn.lead + choice.margin).sign() == actual_result)
  if good_moves < choices.size { :narrow_path(good_moves, choices.size) } else { none }
}

// A move is harder to find if a smaller share of the moves would do. A move that was solved comes
// before any that was judged by looking ahead.
fn Decider.is_harder_than(self, other: Decider) -> Bool {
  (:narrow_path(good, all), :narrow_path(other_good, other_all)) = (@reason, other.reason) else {
    panic("only narrow paths are compared")
  }

  if @is_from_lookahead() != other.is_from_lookahead() { return other.is_from_lookahead() }
  good * other_all < other_good * all
}
