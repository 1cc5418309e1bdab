import ./sketch { Layout, laid_out, pick, scoop, sketch }

test "after a scoop, floaters age or burst, and the submerged rise" {
  expect sketch("1^4 2^3 3^1 5_1 1_3").after(scoop(0, 0)) == sketch("1. 2^2 3* 5^2 1_2")
}

test "a scoop stirs up its two neighbors from any depth, and no others" {
  expect sketch("1_5 2_5 1^1 1^2 3_9 5_5").after(scoop(2, 3)) == sketch("1_4 2^3 1. 1. 3^2 5_4")
  expect sketch("2_5 1. 1^1 1^2").after(scoop(2, 2)) == sketch("2_4 1. 1. 1^1")
}

test "cold water holds the floaters and sinks the submerged" {
  expect sketch("5^1 2_1 1. 3*", cups: 2).after(:water) == sketch("5^1 2_2 1. 3*", cups: 1)
}

test "when nothing floats, the pot boils on to the next dumplings" {
  expect sketch("1^1 1. 2_4 3_6 5_4").after(scoop(0, 0)).dumplings
    == sketch("1. 1. 2^3 3_2 5^2").dumplings
}

test "a scoop takes up to three floaters with no gap" {
  pot = sketch("1^1 1^1 1^1 1^1 1_1 1^1 1. 1^1")
  expect pot.allows(scoop(1, 3))
  for move in [scoop(0, 3), scoop(3, 5), scoop(4, 4), scoop(5, 7), scoop(7, 8), scoop(1, 0)] {
    expect not pot.allows(move)
  }
}

test "water needs a cup, and something to cool" {
  expect sketch("1^1", cups: 1).moves() == [scoop(0, 0), :water]
  expect sketch("1^1", cups: 0).moves() == [scoop(0, 0)]
  expect sketch("1. 2*", cups: 3).moves().is_empty()
}

test "the deepest dumpling can take the whole jug" {
  expect sketch("1^1 1_26", cups: 3).after(:water).after(:water).after(:water) == sketch("1^1 1_29")
}

// The model keeps a clock, and the times by it when each dumpling rises and bursts.
data Scheduled { rises: Int, bursts: Int, is_served: Bool = false }

fn Scheduled.rise_at(edit self, time: Int) {
  @bursts += time - @rises
  @rises = time
}

fn Scheduled.state(self, now: Int) -> State {
  if @is_served { return :served }
  if now < @rises { return :submerged(@rises - now) }
  if now < @bursts { :floating(@bursts - now) } else { :burst }
}

test "the pot agrees with a timetable" (layout: Layout, cups: Cups, choices: [u8; 10]) {
  var pot = laid_out(layout, cups), now = 0
  var timetable =
    layout.map(((filling, depth)) => Scheduled { rises: depth, bursts: depth + filling.floats_for })

  for choice in choices {
    while timetable.any(each => each.state(now) is :submerged(_))
        and not timetable.any(each => each.state(now) is :floating(_)) {
      now += 1
    }

    expect pot.dumplings.map(dumpling => dumpling.state) == timetable.map(each => each.state(now))
    if pot.is_empty() { break }

    move = pick(pot, choice)
    pot = pot.after(move)
    for spot, edit each in timetable {
      if move is :scoop(run) {
        if run.first <= spot <= run.last { each.is_served = true }
        if run.first - 1 <= spot <= run.last + 1 and each.rises > now { each.rise_at(now + 1) }
      } else if each.rises > now {
        each.rise_at(each.rises + 1)
      }
    }

    if move is :scoop(_) { now += 1 }
  }

  expect pot.is_empty()
}

test "a cook scores the scoop, and pays for what bursts right after it" {
  pot = sketch("2^1 3^2 1. 5^1 1^4 3*", cups: 1)
  expect pot.gain(scoop(0, 1)) == 2 + 3 - 5
  expect pot.gain(scoop(4, 4)) == 1 - 2 - 5
  expect pot.gain(:water) == 0
}

test "the scoop that ends the game earns the bonus, even if the rest burst" {
  expect sketch("1^1 2.").gain(scoop(0, 0)) == 1 + 2
  expect sketch("1^1 5^1").gain(scoop(0, 0)) == 1 - 5 + 2
  expect sketch("1^1 5_3").gain(scoop(0, 0)) == 1
}
