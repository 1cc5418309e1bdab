// Works out where moves lead, for a person who wants to learn from a game.
import ./computer { is_preferred, is_small, rating }
import ./game { Cook, Game, Turn }
import ./pot { Move, Pot }
import ./solver { Solver, best_margin, no_move_beats_the_best, some_move_is_the_best }

// A move, and how far ahead its cook finishes after it, counting the scores so far.
pub data Figure { cook: Cook, move: Move, lead: Int, is_estimate: Bool }

// The move that a turn was spent on, and the hint's first move if that beats it.
pub data Lesson { played: Figure, better: Figure? }

// Whether the figure is right for a cook who has this pot and this lead. The 12 is written out, to
// hold the code to the number that README.md promises.
spec fn Figure.is_true_of(self, cook: Cook, pot: Pot, lead: Int) -> Bool {
  @cook == cook
    and pot.allows(@move)
    and @lead == lead + rating(pot, @move)
    and @is_estimate == (pot.left() > 12)
}

// Whether there's one true figure for each legal move, best first.
spec fn is_ranking(figures: [Figure], cook: Cook, pot: Pot, lead: Int) -> Bool {
  figures.size == pot.moves().size
    and (every figure in figures { figure.is_true_of(cook, pot, lead) })
    and (every move in pot.moves() {
      any figure in figures { figure.move == move }
    })
    and (every at, figure in figures {
      every earlier in 0..at { figures[earlier].lead >= figure.lead }
    })
    and if figures.first() is some(first) { is_preferred(pot, first.move) }
}

spec fn Lesson.is_true_of(self, turn: Turn) -> Bool {
  @played.move == turn.move
    and @played.is_true_of(turn.cook, turn.pot, turn.lead)
    and if @better is some(better) {
      better.is_true_of(turn.cook, turn.pot, turn.lead)
        and is_preferred(turn.pot, better.move)
        and better.lead > @played.lead
    } else {
      every move in turn.pot.moves() { rating(turn.pot, move) <= rating(turn.pot, turn.move) }
    }
}

// Every legal move, best first. Equal ones are in the order that the computer prefers them.
pub fn hint(game: Game) -> List<Figure> {
  claim is_ranking(result, game.to_move, game.pot, game.lead(game.to_move))

  var solver = Solver.new()
  ranked(edit solver, game.to_move, game.pot, game.lead(game.to_move))
}

// A lesson for each turn of the game, in order.
pub fn lessons(game: Game) -> List<Lesson> {
  claim result.size == game.history.size
  claim every at, turn in game.history { result[at].is_true_of(turn) }

  var solver = Solver.new()
  game.history.map(turn => lesson(edit solver, turn))
}

fn lesson(edit solver: Solver, turn: Turn) -> Lesson {
  proved require turn.pot.allows(turn.move)
  claim result.is_true_of(turn)

  figures = ranked(edit solver, turn.cook, turn.pot, turn.lead)
  played = figures.first_where(figure => figure.move == turn.move) else panic("the move was legal")
  Lesson { played, better: if figures[0].lead > played.lead { figures[0] } else { none } }
}

fn ranked(edit solver: Solver, cook: Cook, pot: Pot, lead: Int) -> List<Figure> {
  claim is_ranking(result, cook, pot, lead)

  var figures = pot.moves().map(move => Figure {
    cook,
    move,
    lead: lead + computer.rate(edit solver, pot, move).margin,
    is_estimate: not is_small(pot),
  })

  spec unsorted = figures
  prove every at, figure in figures {
    figure.move == pot.moves()[at] and figure.is_true_of(cook, pot, lead)
  }

  figures.sort_by(figure => -figure.lead)
  prove every figure in figures { figure.is_true_of(cook, pot, lead) }

  // The sort is stable, so the first of the best stays in front.
  prove figures.first() == unsorted.max_by(figure => figure.lead)
  figures
}

// Whether the cook played the hint's first move on each of their turns, from `history[from]` on.
spec fn follows_hints(game: Game, cook: Cook, from: Int) -> Bool {
  every at, turn in game.history {
    if at >= from and turn.cook == cook { is_preferred(turn.pot, turn.move) }
  }
}

// With 12 or fewer left, a cook who keeps playing the hint's first move finishes at least as well
// as its figure said, whatever the other cook does. Here too, the 12 is README.md's.
pub proof fn a_hint_keeps_its_word(game: Game, from: Int, hinted: [Figure]) {
  require game.is_over(), 0 <= from < game.history.size

  spec turn = game.history[from]

  require turn.pot.left() <= 12, is_ranking(hinted, turn.cook, turn.pot, turn.lead)
  require follows_hints(game, turn.cook, from)

  claim hinted.first() is some(first) and game.lead(turn.cook) >= first.lead

  nothing_is_given_away(game, turn.cook, from)
  no_move_beats_the_best(turn.pot, hinted[0].move)
}

proof fn nothing_is_given_away(game: Game, cook: Cook, from: Int) {
  require game.is_over(), 0 <= from < game.history.size
  require is_small(game.history[from].pot), follows_hints(game, cook, from)
  decreases game.history.size - from

  spec turn = game.history[from]
  spec best = turn.lead + best_margin(turn.pot)
  claim game.score(cook) - game.score(cook.other()) >= if turn.cook == cook { best } else { -best }

  no_move_beats_the_best(turn.pot, turn.move)
  some_move_is_the_best(turn.pot)
  if from + 1 < game.history.size { nothing_is_given_away(game, cook, from + 1) }
}
