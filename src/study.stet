// Works out where moves lead, for a person who wants to learn from a game.
import ./computer { is_small }
import ./game { Cook, Game, Turn }
import ./pot { Move, Pot }
import ./solver { Solver }

// A move, and how far ahead its cook finishes after it, counting the scores so far.
pub data Figure { cook: Cook, move: Move, lead: Int, is_estimate: Bool }

// The move that a turn was spent on, and the hint's first move if that beats it.
pub data Lesson { played: Figure, better: Figure? }

// Every legal move, best first. Equal ones are in the order that the computer prefers them.
pub fn hint(game: Game) -> List<Figure> {
  var solver = Solver.new()
  ranked(edit solver, game.to_move, game.pot, game.lead(game.to_move))
}

// A lesson for each turn of the game, in order.
pub fn lessons(game: Game) -> List<Lesson> {
  var solver = Solver.new()
  game.history.map(turn => lesson(edit solver, turn))
}

fn lesson(edit solver: Solver, turn: Turn) -> Lesson {
  figures = ranked(edit solver, turn.cook, turn.pot, turn.lead)
  played = figures.first_where(figure => figure.move == turn.move) else panic("the move was legal")
  Lesson { played, better: if figures[0].lead > played.lead { figures[0] } else { none } }
}

fn ranked(edit solver: Solver, cook: Cook, pot: Pot, lead: Int) -> List<Figure> {
  var figures = pot.moves().map(move => Figure {
    cook,
    move,
    lead: lead + computer.rate(edit solver, pot, move).margin,
    is_estimate: not is_small(pot),
  })

  figures.sort_by(figure => -figure.lead)
  figures
}
