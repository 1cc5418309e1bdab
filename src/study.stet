// Works out where moves lead, for a person who wants to learn from a game.
import ./computer { is_small }
import ./game { Cook, Game }
import ./pot { Move, Pot }
import ./solver { Solver }

// A move, and how far ahead its cook finishes after it, counting the scores so far.
pub data Figure { cook: Cook, move: Move, lead: Int, is_estimate: Bool }

// Every legal move, best first. Equal ones are in the order that the computer prefers them.
pub fn hint(game: Game) -> List<Figure> {
  var solver = Solver.new()
  ranked(edit solver, game.to_move, game.pot, game.lead(game.to_move))
}

fn ranked(edit solver: Solver, cook: Cook, pot: Pot, lead: Int) -> List<Figure> {
  var figures = pot.moves().map(move => Figure {
    cook,
    move,
    lead: lead + computer.rate(edit solver, pot, move).margin,
    is_estimate: not is_small(pot),
  })

  figures.sort_by(figure => -figure.lead)
  figures
}
