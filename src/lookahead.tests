import ./deal { close_deal }
import ./pot { Cups }
import ./sketch { Layout, laid_out, padded, scoop, sketch }

fn unpruned(pot: Pot, turns: Int) -> Int {
  if turns == 0 { return 0 }
  pot.moves().map(move => pot.gain(move) - unpruned(pot.after(move), turns - 1)).max() else 0
}

type FewTurns = Int where 1 <= it <= 4

test "pruning changes no estimate" (layout: Layout, cups: Cups, turns: FewTurns) {
  pot = laid_out(layout, cups)
  for move in pot.moves() {
    expect rate(pot, move, turns).margin == pot.gain(move) - unpruned(pot.after(move), turns - 1)
  }
}

// Tries every move, as `unpruned` does, but remembers enough to look as far as the game does.
fn remembered(edit known: Map<(Pot, Int), Int>, pot: Pot, turns: Int) -> Int {
  if turns == 0 { return 0 }
  if known.get((pot, turns)) is some(margin) { return margin }
  margins =
    pot.moves().map(move => pot.gain(move) - remembered(edit known, pot.after(move), turns - 1))
  margin = margins.max() else 0
  known[(pot, turns)] = margin
  margin
}

fn expect_eight_turns(pot: Pot) {
  var known = Map<(Pot, Int), Int>()
  for move in pot.moves() {
    expect rate(pot, move).margin == pot.gain(move) - remembered(edit known, pot.after(move), 7)
  }
}

test "in a large pot, it agrees with a plain search of eight turns" (layout: Layout, cups: Cups) {
  expect_eight_turns(padded(layout, 13, cups))
}

test "it agrees with that search on real deals, which are more crowded" {
  expect_eight_turns(close_deal(1, each(13, 16), none).pot)
}

test "it sees only as far as it looks" {
  pot = sketch("5_9 2^3 1. 1^4")
  expect rate(pot, scoop(1, 1), 1).margin == 2
  expect rate(pot, scoop(1, 1), 2).margin == 2 - 5
  expect rate(pot, scoop(1, 1), 3).margin == 2 - 5 + 1 + 2
}
