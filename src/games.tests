// Helpers that play games for tests.
import ./contest { Contest }
import ./game { Game }
import ./pot { Cups, Move, Pot }
import ./sketch { Layout, padded, pick }
import ./solver { Solver }

// Plays these moves, and then the first legal move of each turn until the game ends.
pub fn finished_game(deal: Pot, opening: [Move] = []) -> Game {
  var game = Game.new(deal)
  for move in opening { game.play(move) }
  while not game.is_over() { game.play(game.pot.moves()[0]) }
  game
}

// A finished game, and its stages: the game at the deal, and then after each turn.
pub data Playthrough { game: Game, stages: List<Game> }

// Plays to the end, with the move that `choose` makes of each generated number.
pub fn play_through_by(deal: Pot, choices: [u8], choose: fn(Game, u8) -> Move) -> Playthrough {
  var game = Game.new(deal), stages: List<Game> = [game]
  for choice in choices {
    if game.is_over() { break }
    game.play(choose(game, choice))
    stages.push(game)
  }

  expect game.is_over()
  Playthrough { game, stages }
}

// The same, with any legal move.
pub fn play_through(deal: Pot, choices: [u8]) -> Playthrough {
  play_through_by(deal, choices, (game, choice) => pick(game.pot, choice))
}

// A game of 16 in which both cooks play carelessly while the pot is large, and perfectly once it's
// small. So the large pot often decides it.
pub fn careless_then_perfect(layout: Layout, cups: Cups, choices: [u8; 7]) -> Game {
  var game = Game.new(padded(layout, 16, cups)), solver = Solver.new()
  for choice in choices {
    if game.pot.left() > 12 { game.play(pick(game.pot, choice)) }
  }

  while not game.is_over() { game.play(solver.best_move(game.pot).move) }
  game
}

// Plays a contest to the end, with a generated choice on each person's turn. Returns the contest as
// each turn found it.
pub fn play_out(edit contest: Contest, choices: [u8]) -> List<Contest> {
  var earlier = List<Contest>()
  for choice in choices {
    if contest.game.is_over() { break }
    earlier.push(contest)
    if contest.is_computers_turn() {
      _ = contest.play_computer()
    } else {
      contest.play_person(pick(contest.game.pot, choice))
    }
  }

  expect contest.game.is_over()
  earlier
}
