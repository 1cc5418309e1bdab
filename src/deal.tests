test "a seed repeats its pot, and another seed gives another" {
  expect close_deal(1, 7, none) == close_deal(1, 7, none)
  expect close_deal(1, 7, none) != close_deal(2, 7, none)
}

test "a deal has every dumpling in the pot, and a full jug" {
  size = each(1, 2, 6, 26)
  pot = close_deal(1, size, none).pot
  expect (pot.dumplings.size, pot.left(), pot.cups) == (size, size, 3)
}

test "a small deal comes with the margin of the pot that's dealt" {
  dealt = close_deal(each(0..3), each(1..=7), each(none, some(Cook.first), some(Cook.second)))
  var solver = Solver.new()
  expect dealt.margin == solver.margin(dealt.pot)
}

test "with perfect play, the computer's opponent wins narrowly, and two people tie" {
  seed = each(0..4)
  var solver = Solver.new()
  expect solver.margin(close_deal(seed, 6, Cook.second).pot) == 2
  expect solver.margin(close_deal(seed, 6, Cook.first).pot) == -2
  expect solver.margin(close_deal(seed, 6, none).pot) == 0
}

type QuickSize = PotSize where it <= 6

test "the deal is the first close one of 60 shuffles, or else the nearest" (
  seed: Int,
  size: QuickSize,
) {
  (computer_cook, wanted) =
    each((some(Cook.second), [1, 2]), (some(Cook.first), [-1, -2]), (none, [0, 1]))
  var rng = random.new(seed)
  shuffles = List.filled_by(60, _ => shuffled(edit rng, size))
  nearest =
    shuffles.min_by(deal => min((deal.margin - wanted[0]).abs(), (deal.margin - wanted[1]).abs()))
  expect close_deal(seed, size, computer_cook) == nearest
}

test "pots of one size have the same mix of fillings" {
  size = each(1..=26)
  var rng = random.new(size)
  mixes = List.filled_by(
    2,
    _ => shuffled(edit rng, size).pot.dumplings.map(each => each.filling.points).sorted(),
  )
  expect mixes[0] == mixes[1]
}
