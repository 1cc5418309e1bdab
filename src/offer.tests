import ./contest { Contest, Strength }
import ./games { finished_game, play_out }
import ./pot { Cups }
import ./review { deciding_move }
import ./sketch { Layout, padded, scoop, sketch }
import ./study

test "the turn that's offered is the deciding one, or the one before the computer's" {
  pot = sketch("5^2", cups: 2)
  long = finished_game(pot, [:water, :water, scoop(0, 0)])
  second = deciding_move(long)
  expect turn_to_offer(long, second, none) == 2
  expect turn_to_offer(long, second, Cook.first) == 2
  expect turn_to_offer(long, second, Cook.second) == 1

  short = finished_game(pot, [scoop(0, 0)])
  expect turn_to_offer(short, deciding_move(short), Cook.first) == 1
  expect turn_to_offer(short, none, none) == 1
}

test "after a loss, I go back to the start, or to where a hint gives me hope and no win is promised" (
  layout: Layout,
  cups: Cups,
  computer_cook: Cook,
  strength: Strength,
  choices: [u8; 18],
) {
  var contest = Contest.new(padded(layout, each(8, 15), cups), computer_cook, strength)
  _ = play_out(edit contest, choices)

  offered = turn_to_offer(contest.game, deciding_move(contest.game), computer_cook)
  if contest.game.lead(computer_cook) <= 0 or offered == 1 { return }
  again = contest.before_turn(offered)
  expect not again.is_computers_turn() and again.guarantee is none
  expect study.hint(again.game).any(figure => figure.lead >= 0)
}
