// Chooses the turn that a finished game offers for playing again.
import ./computer { rating }
import ./game { Cook, Game }
import ./review { Decider }
import ./solver { Solver }

// Whether it was a person's turn, and its hint has a move that wins or ties for them.
spec fn had_chance(game: Game, number: Int, computer_cook: Cook?) -> Bool {
  game.history.get(number - 1) is some(turn)
    and turn.cook != computer_cook
    and any move in turn.pot.moves() { turn.lead + rating(turn.pot, move) >= 0 }
}

// The offer starts at the deciding turn, or the one before the computer's. After a loss to the
// computer, it goes back from there just until the person had a chance, or else to turn 1.
pub spec fn is_right_offer(
  offered: Int,
  game: Game,
  decider: Decider?,
  computer_cook: Cook?,
) -> Bool {
  start = match decider {
    none => 1
    some(named) if named.turn.cook == computer_cook and named.number > 1 => named.number - 1
    some(named) => named.number
  }

  if computer_cook is some(cook) and game.score(cook) > game.score(cook.other()) {
    1 <= offered <= start
      and (offered == 1 or had_chance(game, offered, computer_cook))
      and every passed in offered + 1..=start { not had_chance(game, passed, computer_cook) }
  } else {
    offered == start
  }
}

// The number of the turn that's offered, so that a person gets to choose differently.
pub fn turn_to_offer(game: Game, decider: Decider?, computer_cook: Cook?) -> Int {
  require if decider is some(named) { 1 <= named.number <= game.history.size }
  claim is_right_offer(result, game, decider, computer_cook)

  found = decider else return 1
  start = if found.turn.cook == computer_cook { max(found.number - 1, 1) } else { found.number }
  is_lost = computer_cook is some(cook) and game.lead(cook) > 0
  if not is_lost { return start }

  // Turn 1 isn't rated, since it's offered whatever its hint shows.
  var solver = Solver.new(), number = start
  while number > 1 {
    invariant every passed in number + 1..=start { not had_chance(game, passed, computer_cook) }

    turn = game.history[number - 1]
    if turn.cook != computer_cook {
      // allow(slow-guard): one look along the row is nothing beside the search.
      best = computer.best_move(edit solver, turn.pot)
      if turn.lead + best.margin >= 0 { return number }
    }

    number -= 1
  }

  1
}
