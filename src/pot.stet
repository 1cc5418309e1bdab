// The rules of the pot: what a cook may do, what that does to the dumplings, and what it earns.
// Both cooks have the same moves, so a Pot doesn't know whose turn it is.

pub const max_dumplings = 26  // Each is named by a letter.
pub const ladle_size = 3
pub const full_jug = 3
pub const last_dumpling_bonus = 2

pub type Spot = Int where 0 <= it < max_dumplings
pub type Cups = Int where 0 <= it <= full_jug
pub type Points = Int where 1 <= it <= 5

// A deal needs less than a turn for each dumpling, and each cup of water can add one.
const max_turns = max_dumplings + full_jug
pub type Turns = Int where 1 <= it <= max_turns

// The richer the filling, the sooner it bursts.
pub table Filling | points: Points | floats_for: Turns {
  cabbage         | 1              | 4
  pork            | 2              | 3
  shrimp          | 3              | 2
  soup            | 5              | 2
}

pub type State = submerged(rises_in: Turns) | floating(bursts_in: Turns) | served | burst
pub data Dumpling { filling: Filling, state: State }

// The spots from `first` to `last`, including both.
pub data Run { first: Spot, last: Spot }
pub type Move = scoop(Run) | water

// A dumpling keeps its spot in the row for the whole game, even once it's served or burst.
pub type Pot { pub readonly dumplings: List<Dumpling>, pub readonly cups: Cups }
  claim @dumplings.size <= max_dumplings
  claim every dumpling in @dumplings { dumpling.has_room_to_sink(@cups) }

  // While anything is left, something floats, so a cook always has a scoop to make.
  claim @dumplings.any(d => d.is_floating()) or @dumplings.all(d => not d.is_in_pot())

pub fn Dumpling.is_floating(self) -> Bool { @state is :floating(_) }
pub fn Dumpling.is_in_pot(self) -> Bool { @state is :submerged(_) | :floating(_) }

pub fn Dumpling.has_room_to_sink(self, cups: Cups) -> Bool {
  if @state is :submerged(turns) { turns + cups <= max_turns } else { true }
}

// Returns the dumpling after some turns of boiling. One that surfaces starts its whole time afloat.
fn Dumpling.boiled(self, turns: Turns) -> Dumpling {
  state: State = match @state {
    :submerged(left) if left > turns => :submerged(left - turns)
    :submerged(_) => :floating(@filling.floats_for)
    :floating(left) if left > turns => :floating(left - turns)
    :floating(_) | :burst => :burst
    :served => :served
  }

  Dumpling { ..self, state }
}

fn Dumpling.cooled(self) -> Dumpling {
  require @has_room_to_sink(1)

  if @state is :submerged(turns) { Dumpling { ..self, state: :submerged(turns + 1) } } else { self }
}

fn Dumpling.after_scoop(self, spot: Int, run: Run) -> Dumpling {
  if run.has(spot) { return Dumpling { ..self, state: :served } }
  if run.is_beside(spot) and @state is :submerged(turns) { return @boiled(turns) }
  @boiled(1)
}

pub fn Run.has(self, spot: Int) -> Bool { @first <= spot <= @last }
pub fn Run.is_beside(self, spot: Int) -> Bool { spot == @first - 1 or spot == @last + 1 }

// If nothing floats, the pot boils on until something does.
pub fn Pot.new(take dumplings: List<Dumpling>, cups: Cups) -> Pot {
  require dumplings.size <= max_dumplings
  require dumplings.all(dumpling => dumpling.has_room_to_sink(cups))

  if dumplings.any(dumpling => dumpling.is_floating()) { return Pot { dumplings, cups } }
  wait = next_rise(dumplings)
  Pot { dumplings: dumplings.map(dumpling => dumpling.boiled(wait)), cups }
}

fn next_rise(dumplings: [Dumpling]) -> Turns {
  claim every dumpling in dumplings {
    if dumpling.state is :submerged(turns) { result <= turns }
  }

  claim result == max_turns or dumplings.any(dumpling => dumpling.state == :submerged(result))

  var soonest: Turns = max_turns
  for dumpling in dumplings {
    if dumpling.state is :submerged(turns) { soonest = min(soonest, turns) }
  }

  soonest
}

pub fn Pot.left(self) -> Size { @dumplings.count(dumpling => dumpling.is_in_pot()) }
pub fn Pot.is_empty(self) -> Bool { @left() == 0 }

// The most turns that the game can still last.
pub fn Pot.turns_left(self) -> Int { @left() + @cups }

pub fn Pot.floats_at(self, spot: Int) -> Bool {
  0 <= spot < @dumplings.size and @dumplings[spot].is_floating()
}

pub fn Pot.allows(self, move: Move) -> Bool {
  match move {
    :scoop(run) => run.first <= run.last < run.first + ladle_size
      and every spot in run.first..=run.last { @floats_at(spot) }
    :water => @cups > 0 and not @is_empty()
  }
}

pub fn Pot.moves(self) -> List<Move> {
  claim every move: Move { result.has(move) == @allows(move) }
  claim every move in result { result.count_of(move) == 1 }
  claim result.is_empty() == @is_empty()

  var moves = List<Move>()
  for first in 0..@dumplings.size {
    for last in first..first + ladle_size {
      invariant every move: Move {
        moves.has(move)
          == (move is :scoop(run)
            and @allows(move)
            and (run.first < first or (run.first == first and run.last < last)))
      }

      if not @floats_at(last) { break }
      moves.push(:scoop(Run { first, last }))
    }
  }

  prove every spot in 0..@dumplings.size {
    if @floats_at(spot) { moves.has(:scoop(Run { first: spot, last: spot })) }
  }

  if @allows(:water) { moves.push(:water) }
  moves
}

pub fn Pot.after(self, move: Move) -> Pot {
  require @allows(move)

  // No dumpling appears, disappears or changes its filling, and none comes back.
  claim result.dumplings.size == @dumplings.size
  claim every spot, dumpling in @dumplings {
    result.dumplings[spot].filling == dumpling.filling
      and (dumpling.is_in_pot() or result.dumplings[spot] == dumpling)
  }

  // Every move uses up a dumpling or a cup, so every game ends.
  claim result.left() <= @left(), result.turns_left() < @turns_left()

  match move {
    :scoop(run) => Pot.new(
      List.filled_by(@dumplings.size, spot => @dumplings[spot].after_scoop(spot, run)),
      @cups,
    )
    :water => Pot { dumplings: @dumplings.map(dumpling => dumpling.cooled()), cups: @cups - 1 }
  }
}

// The next four are apart from `Pot.after`, since its claims weigh on every proof that calls it.

// Only the floaters in the ladle are served, and only a floater that a scoop leaves on its last
// turn bursts.
pub proof fn nothing_leaves_early(pot: Pot, move: Move, spot: Int) {
  require pot.allows(move), 0 <= spot < pot.dumplings.size, pot.dumplings[spot].is_in_pot()

  spec was = pot.dumplings[spot].state
  spec now = pot.after(move).dumplings[spot].state
  spec is_scooped = move is :scoop(run) and run.first <= spot <= run.last
  claim (now is :served) == is_scooped
  claim if is_scooped { was is :floating(_) }
  claim (now is :burst) == (move is :scoop(_) and not is_scooped and was is :floating(1))
}

// A scoop ages the floaters that stay by a turn. A submerged dumpling comes up with its whole time
// afloat if it was due, or beside the ladle. The others get at least a turn nearer.
pub proof fn a_scoop_boils_the_rest(pot: Pot, run: Run, spot: Int) {
  require pot.allows(:scoop(run)),
    0 <= spot < pot.dumplings.size,
    not (run.first <= spot <= run.last)

  spec was = pot.dumplings[spot]
  spec next = pot.after(:scoop(run))
  spec now = next.dumplings[spot].state
  spec has_risen = now is :floating(left) and left == was.filling.floats_for
  claim next.cups == pot.cups
  claim match was.state {
    :floating(turns) if turns > 1 => now is :floating(left) and left == turns - 1
    :submerged(turns) if turns == 1 or spot == run.first - 1 or spot == run.last + 1 => has_risen
    :submerged(turns) => has_risen or (now is :submerged(left) and left < turns)
    else => true
  }
}

// The submerged keep to their schedule. After a scoop the pot boils for just `wait` turns, the
// fewest that leave something afloat.
pub proof fn the_submerged_rise_on_time(pot: Pot, run: Run, spot: Int, wait: Int) {
  require pot.allows(:scoop(run)), 0 <= spot < pot.dumplings.size
  require any at in 0..pot.dumplings.size { afloat_in(pot, run, at) == wait }
  require every at in 0..pot.dumplings.size { (afloat_in(pot, run, at) else wait) >= wait }

  spec now = pot.after(:scoop(run)).dumplings[spot].state
  claim if pot.dumplings[spot].state is :submerged(_) and afloat_in(pot, run, spot) is some(turns) {
    if turns == wait {
      now is :floating(_)
    } else {
      now is :submerged(left) and left == turns - wait
    }
  }

  spec boiled = List.filled_by(pot.dumplings.size, at => pot.dumplings[at].after_scoop(at, run))
  prove every at in 0..boiled.size { boiled[at].is_floating() == (afloat_in(pot, run, at) == 1) }
  prove every at in 0..boiled.size {
    if boiled[at].state is :submerged(turns) {
      afloat_in(pot, run, at) == turns + 1
    } else {
      (afloat_in(pot, run, at) else 1) == 1
    }
  }

  prove boiled.any(dumpling => dumpling.is_floating()) == (wait == 1)
  prove if wait > 1 { next_rise(boiled) == wait - 1 }
}

// How many turns of boiling after the scoop would first find this dumpling afloat, if any would.
spec fn afloat_in(pot: Pot, run: Run, spot: Int) -> Int? {
  require 0 <= spot < pot.dumplings.size

  match pot.dumplings[spot].state {
    :floating(turns) if turns > 1 and not (run.first <= spot <= run.last) => 1
    :submerged(_) if spot == run.first - 1 or spot == run.last + 1 => 1
    :submerged(turns) => turns
    else => none
  }
}

// Water takes a cup, sinks the submerged by a turn, and changes nothing else.
pub proof fn water_delays_the_pot(pot: Pot, spot: Int) {
  require pot.allows(:water), 0 <= spot < pot.dumplings.size

  spec was = pot.dumplings[spot].state
  spec now = pot.after(:water).dumplings[spot].state
  claim pot.after(:water).cups == pot.cups - 1
  claim if was is :submerged(turns) {
    now is :submerged(later) and later == turns + 1
  } else {
    now == was
  }
}

// What it has added to the score of the cook who scooped it, or taken from the one who let it
// burst.
fn Dumpling.net_score(self) -> Int {
  match @state {
    :served => @filling.points
    :burst => -@filling.points
    :submerged(_) | :floating(_) => 0
  }
}

// What the two cooks have scored between them, on the way to this pot.
pub fn Pot.tally(self) -> Int {
  claim -130 <= result <= 132

  @dumplings.sum(dumpling => dumpling.net_score())
    + if @is_empty() { last_dumpling_bonus } else { 0 }
}

// The most that the cooks can still score or pay between them.
pub spec fn Pot.at_stake(self) -> Int {
  claim 0 <= result <= 132

  @dumplings.sum(dumpling => if dumpling.is_in_pot() { dumpling.filling.points } else { 0 })
    + if @is_empty() { 0 } else { last_dumpling_bonus }
}

// What the move adds to the score of the cook who makes it.
pub fn Pot.gain(self, move: Move) -> Int {
  require @allows(move)
  claim result.abs() <= @at_stake() - @after(move).at_stake()
  claim if move is :water { result == 0 }
  claim if move is :scoop(run) {
    result
      == range_list(0, @dumplings.size).sum(spot => due(@dumplings[spot], run.has(spot)))
        + if @after(move).is_empty() { last_dumpling_bonus } else { 0 }
  }

  // Going a dumpling at a time keeps the proof short.
  spec next = @after(move).dumplings
  prove if move is :scoop(run) {
    every spot in 0..@dumplings.size {
      next[spot].net_score() - @dumplings[spot].net_score() == due(@dumplings[spot], run.has(spot))
    }
  }

  @after(move).tally() - @tally()
}

// A cook scores a dumpling that they scoop, and pays for one that they leave on its last turn.
spec fn due(dumpling: Dumpling, is_scooped: Bool) -> Int {
  if is_scooped { return dumpling.filling.points }
  if dumpling.state is :floating(1) { -dumpling.filling.points } else { 0 }
}
