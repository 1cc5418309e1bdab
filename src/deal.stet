// Fills a pot from a seed. The same seed and options always give the same pot.
import random
import ./computer { is_small }
import ./game { Cook }
import ./pot { Dumpling, Filling, Pot, State, full_jug, max_dumplings }
import ./solver { Solver, best_margin }

pub type PotSize = Int where 1 <= it <= max_dumplings

// The fillings go in by turns, so pots of one size all hold the same mix.
const menu: List<Filling> = [:cabbage, :pork, :shrimp, :cabbage, :pork, :soup]

const max_shuffles = 60

// The margin is the first cook's. It's exact for a small pot, and an estimate for a larger one.
pub type Deal { pub readonly pot: Pot, pub readonly margin: Int }
  claim if is_small(@pot) { @margin == best_margin(@pot) }

// Shuffles until the pot makes a close game. If the computer is one of the cooks, its opponent gets
// a slight edge, since nobody could beat it otherwise. A tiny pot may have no such deal, and then
// this settles for the nearest.
pub fn close_deal(seed: Int, size: PotSize, computer_cook: Cook?) -> Deal {
  claim terminates
  claim result.pot.dumplings.size == size

  var rng = random.new(seed)
  var best = shuffled(edit rng, size)
  for _ in 1..max_shuffles {
    if unfairness(best.margin, computer_cook) == 0 { break }
    next = shuffled(edit rng, size)
    if unfairness(next.margin, computer_cook) < unfairness(best.margin, computer_cook) {
      best = next
    }
  }

  best
}

// How far the first cook's margin is from what's wanted. Each range has an odd and an even number,
// because the mix of fillings settles which of those a margin can be.
fn unfairness(margin: Int, computer_cook: Cook?) -> Int {
  (low, high) = match computer_cook {
    none => (0, 1)
    some(:first) => (-2, -1)
    some(:second) => (1, 2)
  }

  (margin - margin.clamp(low, high)).abs()
}

fn shuffled(edit rng: random.Rng, size: PotSize) -> Deal {
  claim result.pot.dumplings.size == size

  // Three start afloat, and then seven rise every five turns.
  var depths = List.filled_by(size, at => max(at * 5 / 7 - 1, 0))
  var fillings = List.filled_by(size, at => menu[at % menu.size])
  rng.shuffle(edit depths)
  rng.shuffle(edit fillings)

  pot = Pot.new(List.filled_by(size, at => dropped_in(fillings[at], depths[at])), full_jug)
  var solver = Solver.new()

  // allow(slow-guard): one look along the row is nothing beside the search.
  Deal { pot, margin: computer.best_move(edit solver, pot).margin }
}

fn dropped_in(filling: Filling, depth: Int) -> Dumpling {
  state: State = if depth == 0 { :floating(filling.floats_for) } else { :submerged(depth) }
  Dumpling { filling, state }
}
