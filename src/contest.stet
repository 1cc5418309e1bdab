// A game with its players: two people, or one and the computer, which keeps its word.
import ./computer { is_preferred, is_small, only_one_is_preferred }
import ./game { Cook, Game, Turn }
import ./gentle { best_against_gentle, gentle_margin, greediest, no_reply_beats_the_best }
import ./pot { Move, Pot }
import ./solver { Solver, best_margin, no_move_beats_the_best }

// How hard the computer tries.
pub type Strength = full | gentle

pub type Contest {
  pub readonly game: Game,
  pub readonly computer_cook: Cook?,
  pub readonly strength: Strength,
  pub readonly guarantee: Int?,  // The margin that the computer last announced.
  solver: Solver,
}
  // The computer finishes at least as far ahead as it announced.
  claim if @guarantee is some(margin) and @game.is_over() {
    @computer_cook is some(cook) and @game.score(cook) - @game.score(cook.other()) >= margin
  }

  // Until then, playing on at its strength would still get it there.
  claim if @guarantee is some(margin) {
    is_small(@game.pot)
      and @computer_cook is some(cook)
      and final_lead(@game, cook, @strength) >= margin
  }

  // The computer's moves and its guarantee follow from the turns, however the game was reached.
  claim every turn in @game.history {
    if turn.cook == @computer_cook { @strength.prefers(turn.pot, turn.move) }
  }
  claim @guarantee == announced_in(@game.history, @computer_cook, @strength)

// Whether it's the move that the computer plays at this strength.
pub spec fn Strength.prefers(self, pot: Pot, move: Move) -> Bool {
  match self {
    :full => is_preferred(pot, move)
    :gentle => not pot.is_empty() and move == greediest(pot)
  }
}

// The latest margin that the computer announced in these turns.
pub spec fn announced_in(turns: [Turn], computer_cook: Cook?, strength: Strength) -> Int? {
  last = turns.last() else return none
  earlier = announced_in(turns[..turns.size - 1], computer_cook, strength)
  sure_of = last.lead + margin_to_come(last.pot, strength, is_to_move: true)
  is_news = last.cook == computer_cook and is_small(last.pot) and sure_of > (earlier else 0)
  if is_news { sure_of } else { earlier }
}

// How much more than the other cook one who plays at this strength will score from here on, if the
// other makes the most of that.
pub spec fn margin_to_come(pot: Pot, strength: Strength, is_to_move: Bool) -> Int {
  claim if pot.is_empty() { result == 0 }

  match strength {
    :full => if is_to_move { best_margin(pot) } else { -best_margin(pot) }
    :gentle => if is_to_move { gentle_margin(pot) } else { -best_against_gentle(pot) }
  }
}

// That cook's lead at the end.
pub spec fn final_lead(game: Game, cook: Cook, strength: Strength) -> Int {
  game.score(cook)
    - game.score(cook.other())
    + margin_to_come(game.pot, strength, is_to_move: game.to_move == cook)
}

pub fn Contest.new(deal: Pot, computer_cook: Cook?, strength: Strength = :full) -> Contest {
  Contest { game: Game.new(deal), computer_cook, strength, guarantee: none, solver: Solver.new() }
}

// The same contest as it stood before that turn. Its earlier turns are played over from the deal,
// so the computer is bound by just what it announced in those.
pub fn Contest.before_turn(self, number: Int) -> Contest {
  require 1 <= number <= @game.history.size
  claim result.game.deal == @game.deal, result.computer_cook == @computer_cook
  claim result.strength == @strength
  claim result.game.history == @game.history[..number - 1]
  claim result.guarantee == announced_in(@game.history[..number - 1], @computer_cook, @strength)

  // The same cook is to move, at the same pot and with the same lead.
  spec next = @game.history[number - 1]
  claim result.game.to_move == next.cook, result.game.pot == next.pot
  claim result.game.lead(next.cook) == next.lead

  var again = Contest.new(copy @game.deal, @computer_cook, @strength)
  for at, turn in @game.history[..number - 1] {
    invariant again.game.history == @game.history[..at]
    invariant again.game.to_move == @game.history[at].cook
    invariant again.game.pot == @game.history[at].pot
    invariant again.game.lead(again.game.to_move) == @game.history[at].lead

    if again.is_computers_turn() {
      // allow(slow-guard): one look along the row is nothing beside the search.
      _ = again.play_computer()
      spec replayed = again.game.history[at].move
      prove if @strength is :full { replayed == turn.move } by {
        only_one_is_preferred(turn.pot, turn.move, replayed)
      }
    } else {
      again.play_person(turn.move)
    }
  }

  again
}

pub fn Contest.is_computers_turn(self) -> Bool { @computer_cook == @game.to_move }

pub fn Contest.play_person(edit self, move: Move) {
  proved require not @is_computers_turn(), @game.pot.allows(move)
  claim @game.pot == (old @game.pot).after(move)
  claim @guarantee == old @guarantee, @computer_cook == old @computer_cook
  claim @strength == old @strength

  proof no_move_beats_the_best(@game.pot, move)
  proof no_reply_beats_the_best(@game.pot, move)
  @game.play(move)
}

// Returns a margin to announce, if the computer is now sure of more than it has announced so far.
pub fn Contest.play_computer(edit self) -> Int? {
  require @is_computers_turn(), not @game.is_over()
  claim terminates
  claim @computer_cook == old @computer_cook, @strength == old @strength

  // What's announced is what's guaranteed, and no guarantee is ever lowered or withdrawn.
  claim @guarantee == if result is none { old @guarantee } else { result }
  claim if result is some(margin) { margin > (old @guarantee else 0) }

  // It makes one move, which is the one that its strength prefers.
  spec pot = old @game.pot
  claim any played in pot.moves() {
    @strength.prefers(pot, played) and @game.pot == pot.after(played)
  }

  // That says nothing of the scores. In a small pot, the computer also keeps all the lead that its
  // strength is sure of, and announces any such win.
  spec cook = old @game.to_move
  claim if is_small(pot) {
    final_lead(@game, cook, @strength) == final_lead(old @game, cook, @strength)
      and final_lead(@game, cook, @strength) <= max(@guarantee else 0, 0)
  }

  // And in a pot of any size, gentle play adds as much to its score as any move could.
  claim if @strength is :gentle {
    every move in pot.moves() {
      (old @game).score(cook) + pot.gain(move) <= @game.score(cook)
    }
  }

  lead = @game.lead(@game.to_move)
  plan = @strength.plan(edit @solver, @game.pot)
  @game.play(plan.move)
  margin = lead + (try plan.sure_margin)
  if margin <= (@guarantee else 0) { return none }
  @guarantee = margin
  margin
}

// A move, and in a small pot, how much more than the other cook the computer is sure to score from
// that move on, if it keeps playing at the same strength.
data Plan { move: Move, sure_margin: Int? }

fn Strength.plan(self, edit solver: Solver, pot: Pot) -> Plan {
  require not pot.is_empty()
  claim pot.allows(result.move), @prefers(pot, result.move)
  claim (result.sure_margin is not none) == is_small(pot)
  claim if result.sure_margin is some(margin) {
    margin == margin_to_come(pot, self, is_to_move: true)
      and margin
        == pot.gain(result.move) + margin_to_come(pot.after(result.move), self, is_to_move: false)
  }

  match self {
    :full => {
      best = computer.best_move(edit solver, pot)
      Plan { move: best.move, sure_margin: if is_small(pot) { best.margin } else { none } }
    }
    :gentle => Plan {
      move: gentle.choose(pot),
      sure_margin: if is_small(pot) { gentle.sure_margin(pot) } else { none },
    }
  }
}

// Whether the two began alike and have had as many turns, and people made the same moves in both.
spec fn has_same_moves(one: Contest, other: Contest) -> Bool {
  one.game.deal == other.game.deal
    and one.computer_cook == other.computer_cook
    and one.strength == other.strength
    and one.game.history.size == other.game.history.size
    and every at, turn in one.game.history {
      turn.cook == one.computer_cook or turn.move == other.game.history[at].move
    }
}

// This holds for any two contests, so it can't matter whether one of them was played again.
pub proof fn the_same_moves_give_the_same_game(one: Contest, other: Contest) {
  require has_same_moves(one, other)
  claim one.game == other.game, one.guarantee == other.guarantee

  the_first_turns_agree(one, other, one.game.history.size)
}

proof fn the_first_turns_agree(one: Contest, other: Contest, count: Int) {
  require has_same_moves(one, other), 0 <= count <= one.game.history.size
  claim every at in 0..count { one.game.history[at] == other.game.history[at] }

  if count > 0 {
    the_first_turns_agree(one, other, count - 1)
    spec turn = one.game.history[count - 1]
    spec twin = other.game.history[count - 1]
    prove turn.cook == twin.cook and turn.pot == twin.pot and turn.lead == twin.lead
    if turn.cook == one.computer_cook and one.strength is :full {
      only_one_is_preferred(turn.pot, turn.move, twin.move)
    }
  }
}
