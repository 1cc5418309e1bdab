import ./sketch { scoop, sketch }

test "a pot is small by what's left in it" {
  expect is_small(sketch("1^4 ".repeat(12) + "1. 1* ".repeat(7)))
  expect not is_small(sketch("1^4 ".repeat(12) + "1_1"))
}

test "in a large pot it looks past the greediest scoop" {
  // Scooping the 2 would bring up the 5 for the other cook. The far 1s come up one at a time.
  pot = sketch("5_20 2^3 1. 1^4 " + List.filled_by(10, at => "1. 1_{at + 11}").join(" "))
  var solver = Solver.new()
  expect not is_small(pot)
  expect best_move(edit solver, pot).move == scoop(3, 3)
}
