import ./sketch { scoop, sketch }

test "a scoop's account has what it served, stirred up and burst" {
  turn = Turn { cook: :second, pot: sketch("5_4 1^2 2^2 1. 3^1 1_1"), lead: 0, move: scoop(1, 2) }
  expect account(turn, Names { computer_cook: Cook.first }).lines() == [
    "You scooped b-c for 3 points.",
    "  The ladle stirred up the soup dumpling at a.",
    "  Pop! The shrimp dumpling at e burst, and cost you 3 points.",
  ]
}

test "the last good dumpling is mentioned" {
  turn = Turn { cook: :first, pot: sketch("1^2 3*"), lead: 0, move: scoop(0, 0) }
  expect account(turn, Names { computer_cook: Cook.first }).lines()
    == ["The computer scooped a for 1 point.", "  That was the last good dumpling, worth 2 more."]
}

fn outcome_of_first_scoop(words: Str) -> Text {
  var game = Game.new(sketch(words))
  game.play(scoop(0, 0))
  outcome(game, Names { computer_cook: none })
}

test outcome_of_first_scoop {
  "1^1"     => "Cook 1 won, 3 to 0."
  "1^1 3^1" => "It's a tie, at 0 each."
  "1^1 5^1" => "Cook 2 won, 0 to -2."
}

expect rules().lines().all(line => line.size <= 80)
