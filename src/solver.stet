// Solves a pot completely, by trying every move and remembering each pot that it has been through.
import ./pot { Move, Pot }

// How much more than the other cook the one who moves next will score from here on, if both play
// their best.
pub spec fn best_margin(pot: Pot) -> Int {
  decreases (pot.turns_left(), 2, 0)

  if pot.is_empty() { 0 } else { best_of_first(pot, pot.moves().size) }
}

// The same, if the cook has to choose among the first `count` moves.
spec fn best_of_first(pot: Pot, count: Int) -> Int {
  require 1 <= count <= pot.moves().size
  decreases (pot.turns_left(), 1, count)

  last = margin_of(pot, pot.moves()[count - 1])
  if count == 1 { last } else { max(best_of_first(pot, count - 1), last) }
}

// The same, if the cook has to begin with this move.
pub spec fn margin_of(pot: Pot, move: Move) -> Int {
  require pot.allows(move)
  decreases (pot.turns_left(), 0, 0)

  pot.gain(move) - best_margin(pot.after(move))
}

pub proof fn no_move_beats_the_best(pot: Pot, move: Move) {
  require pot.allows(move)
  claim margin_of(pot, move) <= best_margin(pot)

  if pot.moves().find(move) is some(at) { none_beats_the_best_of_first(pot, pot.moves().size, at) }
}

proof fn none_beats_the_best_of_first(pot: Pot, count: Int, at: Int) {
  require 0 <= at < count <= pot.moves().size
  claim margin_of(pot, pot.moves()[at]) <= best_of_first(pot, count)

  if at < count - 1 { none_beats_the_best_of_first(pot, count - 1, at) }
}

pub proof fn some_move_is_the_best(pot: Pot) {
  require not pot.is_empty()
  claim any move in pot.moves() { margin_of(pot, move) == best_margin(pot) }

  one_is_the_best_of_first(pot, pot.moves().size)
}

proof fn one_is_the_best_of_first(pot: Pot, count: Int) {
  require 1 <= count <= pot.moves().size
  claim any at in 0..count { margin_of(pot, pot.moves()[at]) == best_of_first(pot, count) }

  if count > 1 { one_is_the_best_of_first(pot, count - 1) }
}

// A move, and how much more than the other cook its maker scores from this move on.
pub data Choice { move: Move, margin: Int }

pub type Solver { margins: Map<Pot, Int> }
  claim every pot, margin in @margins { margin == best_margin(pot) }

pub fn Solver.new() -> Solver { Solver { margins: Map() } }

pub fn Solver.margin(edit self, pot: Pot) -> Int {
  decreases (pot.turns_left(), 2)
  claim result == best_margin(pot)

  if pot.is_empty() { return 0 }
  if @margins.get(pot) is some(known) { return known }
  margin = @best_move(pot).margin
  @margins[pot] = margin
  margin
}

pub fn Solver.rate(edit self, pot: Pot, move: Move) -> Choice {
  proved require pot.allows(move)
  decreases (pot.turns_left(), 0)
  claim result.move == move, result.margin == margin_of(pot, move)

  Choice { move, margin: pot.gain(move) - @margin(pot.after(move)) }
}

// Of equally good moves this picks the first, so it doesn't pour water for nothing.
pub fn Solver.best_move(edit self, pot: Pot) -> Choice {
  require not pot.is_empty()
  decreases (pot.turns_left(), 1)
  claim pot.allows(result.move) and result.margin == margin_of(pot, result.move)
  claim result.margin == best_margin(pot)
  claim any chosen, move in pot.moves() {
    move == result.move
      and every earlier in 0..chosen { margin_of(pot, pot.moves()[earlier]) < result.margin }
  }

  moves = pot.moves()
  var best = @rate(pot, moves[0])
  for at in 1..moves.size {
    // The loop follows the definition of best_margin, a move at a time.
    invariant best.margin == best_of_first(pot, at)
    invariant every earlier in 0..at { margin_of(pot, moves[earlier]) <= best.margin }

    choice = @rate(pot, moves[at])
    if choice.margin > best.margin { best = choice }
  }

  best
}
