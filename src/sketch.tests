// Helpers that write pots for tests. In a sketch, each word is a dumpling's points and its state:
// 2^3 floats and bursts in 3, 2_3 is submerged and rises in 3, 2. is served, and 2* is burst.
import ./pot { Cups, Dumpling, Filling, Move, Pot, Run, Spot, State, Turns }

pub fn sketch(words: Str, cups: Cups = 0) -> Pot { Pot.new(words.words().map(dumpling_of), cups) }

fn dumpling_of(word: Str) -> Dumpling {
  filling = Filling.all.first_where(each => "{each.points}" == word[..1]) else panic("no filling")
  state: State = match word[1] {
    '^' => :floating(turns_of(word))
    '_' => :submerged(turns_of(word))
    '.' => :served
    '*' => :burst
    else => panic("no such state")
  }

  Dumpling { filling, state }
}

fn turns_of(word: Str) -> Turns { word[2..].to_int() else panic("no number of turns") }

pub fn scoop(first: Spot, last: Spot) -> Move { :scoop(Run { first, last }) }

// Generated times are short, so that dumplings often rise and burst together.
pub type Depth = Int where 0 <= it <= 5
pub type Layout = List<(Filling, Depth)> where it.size <= 7

pub fn laid_out(layout: Layout, cups: Cups) -> Pot {
  dumplings = layout.map(((filling, depth)) => Dumpling {
    filling,
    state: if depth == 0 { :floating(filling.floats_for) } else { :submerged(depth) },
  })

  Pot.new(dumplings, cups)
}

// Fills up a layout with dumplings that rise late and one by one, so that it's quick to solve.
pub fn padded(layout: Layout, size: Int, cups: Cups) -> Pot {
  late = List.filled_by(size - layout.size, at => Dumpling {
    filling: Filling.all[at % Filling.all.size],
    state: :submerged(at + 8),
  })

  Pot.new(laid_out(layout, cups).dumplings + late, cups)
}

// Picks a legal move by a generated number.
pub fn pick(pot: Pot, choice: u8) -> Move {
  moves = pot.moves()
  moves[Int(choice) % moves.size]
}
