import ./pot { Cups }
import ./sketch { Layout, laid_out, scoop, sketch }

fn unpruned(pot: Pot, turns: Int) -> Int {
  if turns == 0 { return 0 }
  pot.moves().map(move => pot.gain(move) - unpruned(pot.after(move), turns - 1)).max() else 0
}

type FewTurns = Int where 1 <= it <= 4

test "pruning changes no estimate" (layout: Layout, cups: Cups, turns: FewTurns) {
  pot = laid_out(layout, cups)
  for move in pot.moves() {
    expect rate(pot, move, turns).margin == pot.gain(move) - unpruned(pot.after(move), turns - 1)
  }
}

test "it sees only as far as it looks" {
  pot = sketch("5_9 2^3 1. 1^4")
  expect rate(pot, scoop(1, 1), 1).margin == 2
  expect rate(pot, scoop(1, 1), 2).margin == 2 - 5
  expect rate(pot, scoop(1, 1), 3).margin == 2 - 5 + 1 + 2
}
