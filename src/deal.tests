test "a seed repeats its pot, and another seed gives another" {
  expect close_deal(1, 7, none) == close_deal(1, 7, none)
  expect close_deal(1, 7, none) != close_deal(2, 7, none)
}

test "a deal has every dumpling in the pot, and a full jug" {
  size = each(1, 2, 6, 26)
  pot = close_deal(1, size, none).pot
  expect (pot.dumplings.size, pot.left(), pot.cups) == (size, size, 3)
}

test "with perfect play, the computer's opponent wins narrowly, and two people tie" {
  seed = each(0..4)
  var solver = Solver.new()
  expect solver.margin(close_deal(seed, 6, Cook.second).pot) == 2
  expect solver.margin(close_deal(seed, 6, Cook.first).pot) == -2
  expect solver.margin(close_deal(seed, 6, none).pot) == 0
}
