import ./games { play_out }
import ./pot { Cups }
import ./sketch { Layout, laid_out, padded, scoop, sketch }
import ./lookahead

test "the computer announces a win once, and again when it can win by more" {
  var start = Contest.new(sketch("5^1 1. 3^3 1. 1^9 1. 1^9 1. 1^9"), Cook.first)
  expect start.play_computer() == 5

  var careful = copy start
  careful.play_person(scoop(2, 2))
  expect careful.play_computer() is none
  expect careful.guarantee == 5

  var careless = copy start
  careless.play_person(scoop(4, 4))
  expect careless.play_computer() == 9
}

// Tries every line of play that the person has, and returns the computer's worst finish.
fn worst_finish(contest: Contest, cook: Cook) -> Int {
  if contest.game.is_over() {
    if contest.guarantee is some(margin) { expect contest.game.lead(cook) >= margin }
    return contest.game.lead(cook)
  }

  if contest.is_computers_turn() {
    var next = copy contest
    announced = next.play_computer()
    worst = worst_finish(next, cook)
    if announced is some(margin) { expect worst == margin }
    expect (next.guarantee else 0) == max(worst, 0)
    return worst
  }

  finishes = contest.game.pot.moves().map(move => {
    var next = copy contest
    next.play_person(move)
    worst_finish(next, cook)
  })

  finishes.min() else panic("a game that isn't over has a move")
}

test "an announced margin is just what the best defense concedes" (
  layout: Layout,
  cups: Cups,
  cook: Cook,
) {
  _ = worst_finish(Contest.new(laid_out(layout, cups), cook, each(Strength.all)), cook)
}

test "the gentle computer doesn't announce a win that it could still give away" {
  var contest = Contest.new(sketch("2^3 5_9 5^2 1_9"), Cook.first, :gentle)
  expect contest.play_computer() is none
  expect worst_finish(contest, :first) == -1
}

test "nothing is guaranteed while the pot is large, however far ahead the computer is" {
  pot = sketch("5^2 5^2 5^2 " + "1. 1_9 ".repeat(10))
  var contest = Contest.new(pot, Cook.first, each(Strength.all))
  expect contest.play_computer() is none
  expect contest.game.lead(:first) == 15

  contest.play_person(contest.game.pot.moves()[0])
  expect contest.play_computer() is not none
}

test "in a large pot the computer plays the move that looks best ahead" (
  layout: Layout,
  cups: Cups,
) {
  pot = padded(layout, 13, cups)
  var contest = Contest.new(pot, Cook.first)
  _ = contest.play_computer()
  expect contest.game.history[0].move
    == pot.moves().max_by(move => lookahead.rate(pot, move).margin)
}

test "going back keeps the margin that was announced by then, and drops a later one" {
  var contest = Contest.new(sketch("5^1 1. 3^3 1. 1^9 1. 1^9 1. 1^9"), Cook.first)
  expect contest.play_computer() == 5
  contest.play_person(scoop(4, 4))
  expect contest.play_computer() == 9
  expect contest.before_turn(1).guarantee is none

  var again = contest.before_turn(2)
  expect again.guarantee == 5
  again.play_person(scoop(2, 2))
  expect again.play_computer() is none
}

test "going back, as often as you like, finds the contest as it stood" (
  layout: Layout,
  cups: Cups,
  computer_cook: Cook?,
  rounds: [([u8; 17], u8); 3],
) {
  var contest = Contest.new(padded(layout, each(8, 14), cups), computer_cook, each(Strength.all))
  var earlier = List<Contest>()
  for (choices, turn) in rounds {
    earlier.append(play_out(edit contest, choices))
    kept = Int(turn) % earlier.size
    contest = contest.before_turn(kept + 1)
    was = earlier[kept]
    expect contest.game == was.game
    expect contest.strength == was.strength
    expect (contest.guarantee, contest.computer_cook) == (was.guarantee, computer_cook)
    earlier.truncate(kept)
  }
}
