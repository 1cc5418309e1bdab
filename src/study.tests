import ./games { Playthrough, play_through, play_through_by }
import ./pot { Cups }
import ./sketch { Layout, laid_out, padded, pick, scoop, sketch }

test "a hint counts the scores so far, and puts the best move first" {
  var game = Game.new(sketch("3^2 1. 1^4 1. 5^3", cups: 1))
  game.play(scoop(0, 0))
  expect hint(game) == [
    Figure { cook: :second, move: scoop(4, 4), lead: -3 + 5 - 1 - 2, is_estimate: false },
    Figure { cook: :second, move: :water, lead: -3 - 5 + 1 + 2, is_estimate: false },
    Figure { cook: :second, move: scoop(2, 2), lead: -3 + 1 - 5 - 2, is_estimate: false },
  ]
}

test "a hint has each legal move once, and starts with the one that the computer would play" (
  layout: Layout,
  cups: Cups,
) {
  pot = padded(layout, each(8, 12, 13), cups)
  var solver = Solver.new()
  figures = hint(Game.new(pot))
  expect figures[0].move == computer.best_move(edit solver, pot).move
  expect figures.all(figure => figure.is_estimate == (pot.left() > 12))

  // The computer prefers the earlier of two equal moves.
  moves = pot.moves()
  ranks = figures.map(figure => (-figure.lead, moves.find(figure.move) else panic("it's illegal")))
  expect ranks.is_sorted()
  expect ranks.map(rank => rank.1).sorted() == List.filled_by(moves.size, at => at)
}

test "following the hint finishes at least as well as it said, whatever the other cook does" (
  layout: Layout,
  cups: Cups,
  cook: Cook,
  choices: [u8; 10],
) {
  var promised = List<Int>()
  played = play_through_by(laid_out(layout, cups), choices, (game, choice) => {
    if game.to_move != cook { return pick(game.pot, choice) }
    first = hint(game)[0]
    promised.push(first.lead)
    first.move
  })

  expect promised.all(lead => played.game.lead(cook) >= lead)
}

test "each turn's lesson has the figures of the hint that was there to be had" (
  layout: Layout,
  cups: Cups,
  choices: [u8; 17],
) {
  Playthrough { game, stages } = play_through(padded(layout, each(8, 14), cups), choices)
  var expected = List<Lesson>()
  for at, turn in game.history {
    figures = hint(stages[at])
    played = figures.first_where(figure => figure.move == turn.move) else panic("a move is missing")
    is_beaten = figures.any(figure => figure.lead > played.lead)
    expected.push(Lesson { played, better: if is_beaten { figures.first() } else { none } })
  }

  expect lessons(game) == expected
}
