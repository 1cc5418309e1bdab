import ./contest { Contest, Strength }
import ./lookahead
import ./perfect_play { ShortLayout, slow_favorite, slow_margin }
import ./pot { Cups, Pot }
import ./sketch { Layout, laid_out, padded, pick, scoop, sketch }
import ./study

fn played(pot: Pot, moves: [Move]) -> Game {
  var game = Game.new(pot)
  for move in moves { game.play(move) }
  game
}

fn verdict(pot: Pot, moves: [Move]) -> (Int, Reason)? {
  deciding_move(played(pot, moves)).map(decider => (decider.number, decider.reason))
}

test "a slip that's never undone decided the game" {
  expect verdict(sketch("5^2", cups: 1), [:water, scoop(0, 0)])
    == (1, Reason.slip(-7, scoop(0, 0), 7))
}

test "of two slips, the later one decided the game" {
  expect verdict(sketch("5^2", cups: 2), [:water, :water, scoop(0, 0)])
    == (2, Reason.slip(-7, scoop(0, 0), 7))
}

test "if nobody slipped, the winner's hardest move decided it" {
  expect verdict(sketch("5_9 2^3 1. 1^4"), [scoop(3, 3), scoop(1, 1), scoop(0, 0)])
    == (1, Reason.narrow_path(1, 2))
}

test "a game with no choice that mattered has no deciding move" {
  expect verdict(sketch("1^1 5_3"), [scoop(0, 0), scoop(1, 1)]) is none
}

test "a slip in a large pot is an estimate" {
  var game = played(sketch("5^2 5^2 5^2 " + "1. 1_9 ".repeat(10), cups: 1), [:water, scoop(0, 2)])
  while not game.is_over() { game.play(game.pot.moves()[0]) }
  decider = deciding_move(game) else panic("no deciding move")
  expect decider.number == 1 and decider.is_estimate(game)
  expect decider.reason is :slip(_, better, _) and better == scoop(0, 2)
}

test "if no move stands out in a large pot, it's the one that left the pot small" {
  var game = Game.new(sketch("1^1 " + List.filled_by(12, at => "1_{at + 2}").join(" ")))
  while not game.is_over() { game.play(game.pot.moves()[0]) }
  decider = deciding_move(game) else panic("no deciding move")
  expect (decider.number, decider.reason) == (1, Reason.settled) and decider.is_estimate(game)
}

test "the slip that's named is the last move that changed the favorite" (
  layout: ShortLayout,
  cups: Cups,
  choices: [u8; 8],
) {
  var game = Game.new(laid_out(layout, cups)), last_change: Int? = none
  for choice in choices {
    if game.is_over() { break }
    was = slow_favorite(game)
    game.play(pick(game.pot, choice))
    if slow_favorite(game) != was { last_change = game.history.size }
  }

  decider = deciding_move(game)
  slip = if decider is some(found) and found.reason is :slip(_, _, _) { found.number } else { none }
  expect slip == last_change
}

// The cook's final lead after each move that they had, by playing out every game.
fn leads(turn: Turn) -> List<(Move, Int)> {
  turn.pot.moves().map(move => {
    (move, turn.lead + turn.pot.gain(move) - slow_margin(turn.pot.after(move)))
  })
}

fn slow_reason(turn: Turn) -> Reason? { reason_among(leads(turn), turn.move) }

fn reason_among(options: [(Move, Int)], move: Move) -> Reason? {
  (_, margin) = options.first_where(option => option.0 == move) else panic("an illegal move")
  (better, better_margin) = options.max_by(option => option.1) else panic("no move")
  if margin.sign() < better_margin.sign() { return :slip(margin, better, better_margin) }
  good_moves = options.count(option => option.1.sign() == margin.sign())
  if good_moves < options.size { :narrow_path(good_moves, options.size) } else { none }
}

test "the margins, the better move and the counts are those of playing out every game" (
  layout: ShortLayout,
  cups: Cups,
  choices: [u8; 8],
) {
  var game = Game.new(laid_out(layout, cups))
  for choice in choices {
    if not game.is_over() { game.play(pick(game.pot, choice)) }
  }

  decider = deciding_move(game) else return
  expect decider.reason == slow_reason(game.history[decider.number - 1])
}

test "if nobody slipped, it's the last of the moves with the smallest share of good ones" (
  layout: ShortLayout,
  cups: Cups,
  choices: [u8; 8],
) {
  var game = Game.new(laid_out(layout, cups)), hardest: Int? = none, smallest_share = 1.0
  for choice in choices {
    if game.is_over() { break }
    safe = game.pot.moves().filter(move => {
      var next = copy game
      next.play(move)
      slow_favorite(next) == slow_favorite(game)
    })

    share = F64(safe.size) / F64(game.pot.moves().size)
    game.play(safe[Int(choice) % safe.size])
    if share < 1.0 and share <= smallest_share {
      hardest = game.history.size
      smallest_share = share
    }
  }

  decider = deciding_move(game)
  expect decider?.number == hardest
  if decider is some(found) { expect found.reason == slow_reason(found.turn) }
}

// The reason for a turn in a large pot, if looking ahead saw the result that the game came to.
fn reason_seen_ahead(game: Game, turn: Turn) -> Reason? {
  if turn.pot.left() <= 12 { return none }
  options = turn.pot.moves().map(move => (move, turn.lead + lookahead.rate(turn.pot, move).margin))
  if not options.any(
    ((move, lead)) => move == turn.move and lead.sign() == game.lead(turn.cook).sign()
  ) {
    return none
  }

  reason_among(options, turn.move)
}

fn share(reason: Reason?) -> F64 {
  if reason is some(:narrow_path(good, all)) { F64(good) / F64(all) } else { 1.0 }
}

// After the first few moves both cooks play perfectly, so that the large pot often decides the
// game.
test "looking ahead names its last slip, or else its hardest move if no small pot had a choice" (
  layout: Layout,
  cups: Cups,
  choices: [u8; 7],
) {
  var game = Game.new(padded(layout, 16, cups)), solver = Solver.new(), had_small_choice = false
  for choice in choices {
    if game.pot.left() > 12 { game.play(pick(game.pot, choice)) }
  }

  large_turns = game.history.size
  while not game.is_over() {
    lead = game.lead(game.to_move)
    best = solver.best_move(game.pot)
    if game.pot.moves().any(
      move => (lead + solver.rate(game.pot, move).margin).sign() != (lead + best.margin).sign()
    ) {
      had_small_choice = true
    }

    game.play(best.move)
  }

  reasons = game.history.map(turn => reason_seen_ahead(game, turn))
  smallest_share = reasons.map(reason => share(reason)).min() else 1.0
  decider = deciding_move(game) else panic("a large pot always has a deciding move")
  if reasons.find_last_where(reason => reason is some(:slip(_, _, _))) is some(at) {
    expect decider.number == at + 1 and decider.reason == reasons[at]
  } else if had_small_choice {
    expect decider.number > large_turns and decider.reason is :narrow_path(_, _)
  } else if smallest_share < 1.0 {
    expect decider.number - 1 == reasons.find_last_where(reason => share(reason) == smallest_share)
    expect decider.reason == reasons[decider.number - 1]
  } else {
    expect (decider.number, decider.reason) == (large_turns, Reason.settled)
  }
}

test "the turn that's offered is the deciding one, or the one before the computer's" {
  pot = sketch("5^2", cups: 2)
  long = played(pot, [:water, :water, scoop(0, 0)])
  second = deciding_move(long)
  expect turn_to_offer(long, second, none) == 2
  expect turn_to_offer(long, second, Cook.first) == 2
  expect turn_to_offer(long, second, Cook.second) == 1

  short = played(pot, [scoop(0, 0)])
  expect turn_to_offer(short, deciding_move(short), Cook.first) == 1
  expect turn_to_offer(short, none, none) == 1
}

test "after a loss, I go back to the start, or to where a hint gives me hope and no win is promised" (
  layout: Layout,
  cups: Cups,
  computer_cook: Cook,
  strength: Strength,
  choices: [u8; 18],
) {
  var contest = Contest.new(padded(layout, each(8, 15), cups), computer_cook, strength)
  for choice in choices {
    if contest.game.is_over() { break }
    if contest.is_computers_turn() {
      _ = contest.play_computer()
    } else {
      contest.play_person(pick(contest.game.pot, choice))
    }
  }

  offered = turn_to_offer(contest.game, deciding_move(contest.game), computer_cook)
  if contest.game.lead(computer_cook) <= 0 or offered == 1 { return }
  again = contest.before_turn(offered)
  expect not again.is_computers_turn() and again.guarantee is none
  expect study.hint(again.game).any(figure => figure.lead >= 0)
}
