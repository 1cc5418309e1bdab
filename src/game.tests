import ./sketch { scoop, sketch }

test "the cooks take turns, and each keeps their own score" {
  var game = Game.new(sketch("2^1 1^1 3_2 5_3", cups: 1))
  game.play(scoop(0, 0))
  expect (game.score(:first), game.score(:second), game.to_move) == (2 - 1, 0, Cook.second)

  game.play(:water)
  game.play(scoop(2, 2))
  expect not game.is_over()

  game.play(scoop(3, 3))
  expect game.is_over()
  expect (game.score(:first), game.score(:second)) == (1 + 3, 5 + 2)
  expect game.history.map(turn => (turn.cook, turn.lead, turn.move)) == [
    (Cook.first, 0, scoop(0, 0)),
    (Cook.second, -1, Move.water),
    (Cook.first, 1, scoop(2, 2)),
    (Cook.second, -4, scoop(3, 3)),
  ]
}
