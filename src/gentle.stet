// The computer's gentle play, which takes the most points on offer and ignores what comes next.
import ./pot { Move, Pot }

// The first of the moves that score the most right now.
pub spec fn greediest(pot: Pot) -> Move {
  require not pot.is_empty()
  claim pot.allows(result)

  pot.moves()[greediest_of_first(pot, pot.moves().size)]
}

// Where that move is, if the cook has to choose among the first `count` moves.
spec fn greediest_of_first(pot: Pot, count: Int) -> Int {
  require 1 <= count <= pot.moves().size
  claim 0 <= result < count
  claim every at in 0..count { pot.gain(pot.moves()[at]) <= pot.gain(pot.moves()[result]) }
  claim every at in 0..result { pot.gain(pot.moves()[at]) < pot.gain(pot.moves()[result]) }

  if count == 1 { return 0 }
  best = greediest_of_first(pot, count - 1)
  if pot.gain(pot.moves()[count - 1]) > pot.gain(pot.moves()[best]) { count - 1 } else { best }
}

// How much more than the other cook the one who moves next will score from here on, if they play
// gently and the other cook makes the most of it.
pub spec fn gentle_margin(pot: Pot) -> Int {
  decreases (pot.turns_left(), 0, 0)

  if pot.is_empty() { return 0 }
  pot.gain(greediest(pot)) - best_against_gentle(pot.after(greediest(pot)))
}

// The same, if it's the other cook who plays gently.
pub spec fn best_against_gentle(pot: Pot) -> Int {
  decreases (pot.turns_left(), 2, 0)

  if pot.is_empty() { 0 } else { best_of_first(pot, pot.moves().size) }
}

// The same, if the cook has to choose among the first `count` moves.
spec fn best_of_first(pot: Pot, count: Int) -> Int {
  require 1 <= count <= pot.moves().size
  decreases (pot.turns_left(), 1, count)
  claim every at in 0..count { margin_of_reply(pot, pot.moves()[at]) <= result }
  claim any at in 0..count { margin_of_reply(pot, pot.moves()[at]) == result }

  last = margin_of_reply(pot, pot.moves()[count - 1])
  if count == 1 { last } else { max(best_of_first(pot, count - 1), last) }
}

// The same, if the cook has to begin with this move.
spec fn margin_of_reply(pot: Pot, move: Move) -> Int {
  require pot.allows(move)
  decreases (pot.turns_left(), 0, 0)

  pot.gain(move) - gentle_margin(pot.after(move))
}

pub proof fn no_reply_beats_the_best(pot: Pot, move: Move) {
  require pot.allows(move)
  claim pot.gain(move) - gentle_margin(pot.after(move)) <= best_against_gentle(pot)

  prove margin_of_reply(pot, move) <= best_of_first(pot, pot.moves().size)
}

pub fn choose(pot: Pot) -> Move {
  require not pot.is_empty()
  claim result == greediest(pot)
  claim every move: Move {
    if pot.allows(move) { pot.gain(move) <= pot.gain(result) }
  }

  // It never loses points while there's water to pour.
  claim if pot.cups > 0 { pot.gain(result) >= 0 }

  prove if pot.cups > 0 { pot.allows(:water) and pot.gain(:water) == 0 }
  pot.moves().max_by(move => pot.gain(move)) else panic("a pot that isn't empty has a move")
}

// How much more than the other cook the one who moves next is sure to score from here on, by
// playing gently to the end. Only the other cook has choices, so a small pot needs no table of
// results.
pub fn sure_margin(pot: Pot) -> Int {
  decreases pot.turns_left()
  claim result == gentle_margin(pot)

  if pot.is_empty() { return 0 }
  move = choose(pot)
  pot.gain(move) - best_reply_margin(pot.after(move))
}

fn best_reply_margin(pot: Pot) -> Int {
  decreases pot.turns_left()
  claim result == best_against_gentle(pot)

  var best = 0
  for at, reply in pot.moves() {
    invariant best == if at == 0 { 0 } else { best_of_first(pot, at) }

    margin = pot.gain(reply) - sure_margin(pot.after(reply))
    if at == 0 or margin > best { best = margin }
  }

  best
}
