import ./games { Playthrough, careless_then_perfect, finished_game, play_through }
import ./perfect_play { last_change, solvers_favorite }
import ./pot { Cups }
import ./sketch { Layout, laid_out, padded, scoop, sketch }
import ./solver { Solver }
import ./verdict_parts { VerdictParts, parts_of }

fn verdict_on(game: Game) -> Text {
  verdict(game, review.deciding_move(game), computer_cook: none)
}

fn verdict_after(words: Str, opening: [Move]) -> VerdictParts {
  parts_of(verdict_on(finished_game(sketch(words, cups: 1), opening)))
}

test "a scoop's account has what it served, stirred up and burst" {
  turn = Turn { cook: :second, pot: sketch("5_4 1^2 2^2 1. 3^1 1_1"), lead: 0, move: scoop(1, 2) }
  expect account(turn, computer_cook: Cook.first).lines() == [
    "You scooped b-c for 3 points.",
    "  The ladle stirred up the soup dumpling at a.",
    "  Pop! The shrimp dumpling at e burst, and cost you 3 points.",
  ]
}

test "the last good dumpling is mentioned" {
  turn = Turn { cook: :first, pot: sketch("1^2 3*"), lead: 0, move: scoop(0, 0) }
  expect account(turn, computer_cook: Cook.first).lines()
    == ["The computer scooped a for 1 point.", "  That was the last good dumpling, worth 2 more."]
}

fn outcome_of_first_scoop(words: Str) -> Text {
  var game = Game.new(sketch(words))
  game.play(scoop(0, 0))
  outcome(game, computer_cook: none)
}

test outcome_of_first_scoop {
  "1^1"     => "Cook 1 won, 3 to 0."
  "1^1 3^1" => "It's a tie, at 0 each."
  "1^1 5^1" => "Cook 2 won, 0 to -2."
}

expect rules().lines().all(line => line.size <= 80)

test "a slip is shown beside the better move, with the pot as it was" {
  parts = verdict_after("5^2", [:water])
  expect parts.heading == "The move that decided it: turn 1, when Cook 1 poured cold water."
  expect parts.picture == picture.draw(sketch("5^2", cups: 1))
  expect parts.explanation == [
    "That led to a loss by 7, while scooping a led to a win by 7.",
    "That's with perfect play by both cooks afterward.",
  ]
}

test "the ending draws the pot as it stood on the deciding turn" (
  layout: Layout,
  cups: Cups,
  choices: [u8; 10],
) {
  Playthrough { game, stages } = play_through(laid_out(layout, cups), choices)
  decider = review.deciding_move(game) else return
  parts = parts_of(verdict(game, decider, computer_cook: none))
  expect parts.heading.starts_with("The move that decided it: turn {decider.number},")
  expect parts.picture == picture.draw(stages[decider.number - 1].pot)
}

test "a clean win names the move that kept it" {
  expect verdict_after("5^2", []).explanation
    .has("Of 2 possible moves, it was the only one that kept the win.")
}

test "an estimate is called one" {
  parts = verdict_after("5^2 5^2 5^2 " + "1. 1_9 ".repeat(10), [:water, scoop(0, 2)])
  expect parts.explanation.last()
    == "That's an estimate from looking ahead, since the pot was too large to solve."
}

test "a game without a deciding move says so" {
  game = finished_game(sketch("5^2"))
  expect verdict(game, none, computer_cook: none) == "No move decided it: the deal did."
}

test "a move that was solved is still an estimate if it only kept the result of a large pot" {
  expect verdict_on(finished_game(padded([], 13, 2))).lines().last_items(2) == [
    "That's with perfect play by both cooks afterward.",
    "That this move decided it is an estimate: the pot began too large to solve.",
  ]
}

test "an ending names the last slip, if any, or else says once that it's an estimate" (
  layout: Layout,
  cups: Cups,
  choices: [u8; 18],
) {
  size = each(12..=15)
  Playthrough { game, stages } = play_through(padded(layout, size, cups), choices)
  var solver = Solver.new()
  last_slip = last_change(stages.map(stage => solvers_favorite(edit solver, stage)))

  text = verdict_on(game)
  is_certain =
    size <= 12 or (last_slip is some(number) and game.history[number - 1].pot.left() <= 12)
  expect text.count("estimate") == if is_certain { 0 } else { 1 }
  if is_certain and last_slip is some(number) {
    expect text.starts_with("The move that decided it: turn {number},")
  }
}

test "the ending's reason says only what the list of turns bears out" (
  layout: Layout,
  cups: Cups,
  choices: [u8; 7],
) {
  game = careless_then_perfect(layout, cups, choices)
  decider = review.deciding_move(game) else panic("a large pot always has a deciding move")
  reason = parts_of(verdict(game, decider, computer_cook: none)).explanation[0]
  lessons = study.lessons(game)
  named = lessons[decider.number - 1]
  if reason.starts_with("That led to") {
    better = named.better else panic("the list has no better move")
    expect reason
      == "That led to {margin_in_words(named.played.lead)}, "
        + "while {alternative(better.move)} led to {margin_in_words(better.lead)}."
  } else if reason.starts_with("Of ") {
    expect named.played.lead >= 0
    expect reason.ends_with(if named.played.lead > 0 { "kept the win." } else { "held the tie." })
  } else {
    // The list may show anything up to the named turn, so only the later ones can be vouched for.
    expect reason
      == "After this move the result was never in doubt. It was decided here or earlier."
    for later in lessons[decider.number..] {
      expect later.played.lead.sign() == game.lead(later.played.cook).sign()
    }
  }
}
