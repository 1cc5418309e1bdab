// Two cooks taking turns at one pot.
import ./pot { Move, Pot }

pub type Cook = first | second

pub fn Cook.other(self) -> Cook {
  claim result != self

  if self is :first { :second } else { :first }
}

// A move that was made, and the game as the cook found it.
pub data Turn { cook: Cook, pot: Pot, lead: Int, move: Move }

// Whether the turn left this cook to move, at this pot and with this lead.
pub spec fn Turn.leads_to(self, cook: Cook, pot: Pot, lead: Int) -> Bool {
  @pot.allows(@move)
    and cook != @cook
    and pot == @pot.after(@move)
    and lead == -(@lead + @pot.gain(@move))
}

pub type Game {
  pub readonly deal: Pot,
  pub readonly pot: Pot,
  pub readonly to_move: Cook = :first,
  pub readonly history: List<Turn> = [],
  pub readonly first_score: Int = 0,
  pub readonly second_score: Int = 0,
}
  claim @pot.dumplings.size == @deal.dumplings.size

  // A game has at most one turn for each dumpling and each cup that was dealt.
  claim @history.size + @pot.turns_left() <= @deal.turns_left()

  // No dumpling is scored or paid for twice, and none is missed.
  claim @first_score + @second_score == @pot.tally() - @deal.tally()

  claim every turn in @history { turn.pot.allows(turn.move) }

  // The history runs from the deal to the game as it stands, and the pot never grows.
  claim @deal == if @history.first() is some(first) { first.pot } else { @pot }
  claim if @history.first() is some(first) {
    first.cook is :first and first.lead == 0
  } else {
    @to_move is :first and @first_score == 0
  }
  claim every at in 1..@history.size {
    @history[at - 1].leads_to(@history[at].cook, @history[at].pot, @history[at].lead)
  }
  claim if @history.last() is some(last) {
    last.leads_to(@to_move, @pot, @score(@to_move) - @score(@to_move.other()))
  }
  claim @pot.left() <= @deal.left(), every turn in @history { turn.pot.left() <= @deal.left() }
  claim every at, turn in @history {
    @pot.left() <= turn.pot.left()
      and every earlier in 0..at { turn.pot.left() <= @history[earlier].pot.left() }
  }

pub fn Game.new(deal: Pot) -> Game { Game { deal, pot: deal } }

pub fn Game.is_over(self) -> Bool { @pot.is_empty() }

pub fn Game.score(self, cook: Cook) -> Int {
  if cook is :first { @first_score } else { @second_score }
}

pub fn Game.lead(self, cook: Cook) -> Int { @score(cook) - @score(cook.other()) }

// The turn that this move would be, if it were made now.
pub fn Game.turn_of(self, move: Move) -> Turn {
  Turn { cook: @to_move, pot: @pot, lead: @lead(@to_move), move }
}

pub fn Game.play(edit self, move: Move) {
  proved require @pot.allows(move)
  claim @pot == (old @pot).after(move), @deal == old @deal
  claim @to_move == (old @to_move).other(), @history.size == old @history.size + 1
  claim @history == old @history + [(old self).turn_of(move)]

  // Only the cook who moved scores or pays.
  claim @score(old @to_move) == (old self).score(old @to_move) + (old @pot).gain(move)
  claim @score(@to_move) == (old self).score(@to_move)

  gain = @pot.gain(move)
  @history.push(@turn_of(move))
  if @to_move is :first { @first_score += gain } else { @second_score += gain }
  @pot = @pot.after(move)
  @to_move = @to_move.other()
}
