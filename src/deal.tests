test "a seed repeats its pot, and another seed gives another" {
  expect close_deal(1, 7, none) == close_deal(1, 7, none)
  expect close_deal(1, 7, none) != close_deal(2, 7, none)
}

test "a deal has every dumpling in the pot, and a full jug" {
  size = each(1, 2, 6, 26)
  pot = close_deal(1, size, none).pot
  expect (pot.dumplings.size, pot.left(), pot.cups) == (size, size, 3)
}

test "a small deal comes with the margin of the pot that's dealt" {
  dealt = close_deal(each(0..3), each(1..=7), each(none, some(Cook.first), some(Cook.second)))
  var solver = Solver.new()
  expect dealt.margin == solver.margin(dealt.pot)
}

test "with perfect play, the computer's opponent wins narrowly, and two people tie" {
  seed = each(0..4)
  var solver = Solver.new()
  expect solver.margin(close_deal(seed, 6, Cook.second).pot) == 2
  expect solver.margin(close_deal(seed, 6, Cook.first).pot) == -2
  expect solver.margin(close_deal(seed, 6, none).pot) == 0
}
