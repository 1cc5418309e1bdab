import ./pot { Cups }
import ./sketch { Layout, laid_out, scoop, sketch }
import ./solver { Solver }

test "it takes the most points, even if that stirs up a prize for the other cook" {
  late = "1. 1_20 ".repeat(each(0, 11))
  expect choose(sketch("5_9 2^3 1. 1^4 {late}")) == scoop(1, 1)
}

test "it counts the floaters that would burst" {
  expect choose(sketch("5^2 1. 3^1 1_9")) == scoop(2, 2)
}

test "of equal scoops it takes the one furthest left, even if another is shorter" {
  expect choose(sketch("1^4 2^3 1. 3^2")) == scoop(0, 1)
  expect choose(sketch("2^3 2^3 2^3 2^3")) == scoop(0, 2)
}

test "it counts the last good dumpling" {
  expect choose(sketch("5^2 1. 3^1")) == scoop(0, 0)
  expect choose(sketch("3^1 1. 3^1 1. 1^1", cups: 1)) == scoop(0, 0)
}

test "it pours water only if every scoop would cost points" {
  expect choose(sketch("3^1 1. 3^1 1_9", cups: 1)) == scoop(0, 0)
  expect choose(sketch("3^1 1. 3^1 1. 1^1 1_9", cups: 1)) == :water
  expect choose(sketch("3^1 1. 3^1 1. 1^1 1_9", cups: 0)) == scoop(0, 0)
}

test "its sure margin allows for the slips that it has yet to make" {
  // Each cook gets a 5. Scooping the 1 would then end the game, but gentle play takes the 2.
  pot = sketch("2^3 5_9 5^2 1_9")
  var solver = Solver.new()
  expect solver.rate(pot, choose(pot)).margin == 1
  expect sure_margin(pot) == -1
}

test "it's never sure of more than perfect play would get after its move" (
  layout: Layout,
  cups: Cups,
) {
  pot = laid_out(layout, cups)
  var solver = Solver.new()
  if pot.is_empty() {
    expect sure_margin(pot) == 0
  } else {
    expect sure_margin(pot) <= solver.rate(pot, choose(pot)).margin
  }
}
