import ./games { Playthrough, careless_then_perfect, finished_game, play_through, play_through_by }
import ./lookahead
import ./perfect_play { ShortLayout, last_change, slow_favorite, slow_margin }
import ./pot { Cups, Pot }
import ./sketch { Layout, laid_out, scoop, sketch }

fn decided_by(deal: Pot, moves: [Move]) -> (Int, Reason)? {
  deciding_move(finished_game(deal, moves)).map(decider => (decider.number, decider.reason))
}

// The cook's final lead after each move that they had, by playing out every game.
fn leads(turn: Turn) -> List<(Move, Int)> {
  turn.pot.moves().map(move => {
    (move, turn.lead + turn.pot.gain(move) - slow_margin(turn.pot.after(move)))
  })
}

fn slow_reason(turn: Turn) -> Reason? { reason_among(leads(turn), turn.move) }

fn reason_among(options: [(Move, Int)], move: Move) -> Reason? {
  (_, margin) = options.first_where(option => option.0 == move) else panic("an illegal move")
  (better, better_margin) = options.max_by(option => option.1) else panic("no move")
  if margin.sign() < better_margin.sign() { return :slip(margin, better, better_margin) }
  good_moves = options.count(option => option.1.sign() == margin.sign())
  if good_moves < options.size { :narrow_path(good_moves, options.size) } else { none }
}

// The reason for a turn in a large pot, if looking ahead saw the result that the game came to.
fn reason_seen_ahead(game: Game, turn: Turn) -> Reason? {
  if turn.pot.left() <= 12 { return none }
  options = turn.pot.moves().map(move => (move, turn.lead + lookahead.rate(turn.pot, move).margin))
  if not options.any(
    ((move, lead)) => move == turn.move and lead.sign() == game.lead(turn.cook).sign()
  ) {
    return none
  }

  reason_among(options, turn.move)
}

fn share(reason: Reason?) -> F64 {
  if reason is some(:narrow_path(good, all)) { F64(good) / F64(all) } else { 1.0 }
}

// Whether the pot was small, and some move would have led to a worse result than the best one did.
fn had_small_choice(edit solver: Solver, turn: Turn) -> Bool {
  if turn.pot.left() > 12 { return false }
  best = turn.lead + solver.margin(turn.pot)
  turn.pot.moves()
    .any(move => (turn.lead + solver.rate(turn.pot, move).margin).sign() != best.sign())
}

test "a slip that's never undone decided the game" {
  expect decided_by(sketch("5^2", cups: 1), [:water, scoop(0, 0)])
    == (1, Reason.slip(-7, scoop(0, 0), 7))
}

test "of two slips, the later one decided the game" {
  expect decided_by(sketch("5^2", cups: 2), [:water, :water, scoop(0, 0)])
    == (2, Reason.slip(-7, scoop(0, 0), 7))
}

test "if nobody slipped, the winner's hardest move decided it" {
  expect decided_by(sketch("5_9 2^3 1. 1^4"), [scoop(3, 3), scoop(1, 1), scoop(0, 0)])
    == (1, Reason.narrow_path(1, 2))
}

test "a game with no choice that mattered has no deciding move" {
  expect decided_by(sketch("1^1 5_3"), [scoop(0, 0), scoop(1, 1)]) is none
}

test "a slip in a large pot is an estimate" {
  game =
    finished_game(sketch("5^2 5^2 5^2 " + "1. 1_9 ".repeat(10), cups: 1), [:water, scoop(0, 2)])
  decider = deciding_move(game) else panic("no deciding move")
  expect decider.number == 1 and decider.is_estimate(game)
  expect decider.reason is :slip(_, better, _) and better == scoop(0, 2)
}

test "if no move stands out in a large pot, it's the one that left the pot small" {
  game = finished_game(sketch("1^1 " + List.filled_by(12, at => "1_{at + 2}").join(" ")))
  decider = deciding_move(game) else panic("no deciding move")
  expect (decider.number, decider.reason) == (1, Reason.settled) and decider.is_estimate(game)
}

test "the slip that's named is the last move that changed the favorite" (
  layout: ShortLayout,
  cups: Cups,
  choices: [u8; 8],
) {
  Playthrough { game, stages } = play_through(laid_out(layout, cups), choices)
  decider = deciding_move(game)
  slip = if decider is some(found) and found.reason is :slip(_, _, _) { found.number } else { none }
  expect slip == last_change(stages.map(stage => slow_favorite(stage)))
}

test "the margins, the better move and the counts are those of playing out every game" (
  layout: ShortLayout,
  cups: Cups,
  choices: [u8; 8],
) {
  game = play_through(laid_out(layout, cups), choices).game
  decider = deciding_move(game) else return
  expect decider.reason == slow_reason(game.history[decider.number - 1])
}

test "if nobody slipped, it's the last of the moves with the smallest share of good ones" (
  layout: ShortLayout,
  cups: Cups,
  choices: [u8; 8],
) {
  var hardest: Int? = none, smallest_share = 1.0
  played = play_through_by(laid_out(layout, cups), choices, (game, choice) => {
    safe = game.pot.moves().filter(move => {
      var next = copy game
      next.play(move)
      slow_favorite(next) == slow_favorite(game)
    })

    safe_share = F64(safe.size) / F64(game.pot.moves().size)
    if safe_share < 1.0 and safe_share <= smallest_share {
      hardest = game.history.size + 1
      smallest_share = safe_share
    }

    safe[Int(choice) % safe.size]
  })

  decider = deciding_move(played.game)
  expect decider?.number == hardest
  if decider is some(found) { expect found.reason == slow_reason(found.turn) }
}

test "looking ahead names its last slip, or else its hardest move if no small pot had a choice" (
  layout: Layout,
  cups: Cups,
  choices: [u8; 7],
) {
  game = careless_then_perfect(layout, cups, choices)
  var solver = Solver.new()
  large_turns = game.history.count(turn => turn.pot.left() > 12)
  reasons = game.history.map(turn => reason_seen_ahead(game, turn))
  smallest_share = reasons.map(reason => share(reason)).min() else 1.0
  decider = deciding_move(game) else panic("a large pot always has a deciding move")
  if reasons.find_last_where(reason => reason is some(:slip(_, _, _))) is some(at) {
    expect decider.number == at + 1 and decider.reason == reasons[at]
  } else if game.history.any(turn => had_small_choice(edit solver, turn)) {
    expect decider.number > large_turns and decider.reason is :narrow_path(_, _)
  } else if smallest_share < 1.0 {
    expect decider.number - 1 == reasons.find_last_where(reason => share(reason) == smallest_share)
    expect decider.reason == reasons[decider.number - 1]
  } else {
    expect (decider.number, decider.reason) == (large_turns, Reason.settled)
  }
}
