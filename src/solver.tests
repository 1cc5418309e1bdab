import ./perfect_play { ShortLayout, slow_margin }
import ./pot { Cups }
import ./sketch { laid_out, scoop, sketch }

test "it leaves a floater alone rather than stir up a prize for the other cook" {
  var solver = Solver.new()
  expect solver.best_move(sketch("5_9 2^3 1. 1^4")) == Choice { move: scoop(3, 3), margin: 6 }
}

test "it pours water to hand over a burst, unless that can be handed back" {
  var solver = Solver.new()
  expect solver.best_move(sketch("3^1 1. 3^1 1. 5^1 1. 5^1", cups: 1))
    == Choice { move: :water, margin: 4 }
  expect solver.best_move(sketch("3^1 1. 3^1 1. 5^1 1. 5^1", cups: 2))
    == Choice { move: scoop(4, 4), margin: -4 }
}

test "one solver agrees with playing out every game" (a: ShortLayout, b: ShortLayout, cups: Cups) {
  var solver = Solver.new()
  for layout in [a, b] {
    pot = laid_out(layout, cups)
    expect solver.margin(pot) == slow_margin(pot)
  }
}
