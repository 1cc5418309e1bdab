// Reads what a person types on their turn, and after the ending.
import ./picture { letter }
import ./pot { Move, Pot, Run, Spot, ladle_size }

// Commands are whole words, because in a large pot every single letter is a dumpling.
pub type Command = play(Move) | hint | help | quit

pub type Refusal = not_understood | no_such_spot(Spot) | not_floating(Spot) | too_many | no_water

pub fn parse(line: Str, pot: Pot) -> Command {
  require not pot.is_empty()
  claim if succeeds and result is :play(move) { pot.allows(move) }

  text = line.trim().lower_ascii()
  match text {
    "hint" => :hint
    "help" | "?" => :help
    "quit" => :quit
    "water" => {
      if pot.cups == 0 { fail Refusal.no_water }
      :play(:water)
    }
    else => {
      run = parse_run(text.trim_prefix("scoop ").words().list().join(""))
        else fail Refusal.not_understood

      check_scoop(run, pot)
      :play(:scoop(run))
    }
  }
}

// Reads "c-e" or "cde", in either direction.
fn parse_run(text: Str) -> Run? {
  if text.bytes is [one, '-', other] { return between(one, other) }

  letters = text.bytes.sorted()
  run = try between(try letters.first(), try letters.last())
  is_unbroken = every at in 1..letters.size { letters[at] - 1 == letters[at - 1] }
  if is_unbroken { run } else { none }
}

fn between(one: u8, other: u8) -> Run? {
  first = try Spot.of(Int(min(one, other)) - Int('a'))
  last = try Spot.of(Int(max(one, other)) - Int('a'))
  Run { first, last }
}

fn check_scoop(run: Run, pot: Pot) {
  proved require run.first <= run.last
  claim succeeds == pot.allows(:scoop(run))

  if run.last >= pot.dumplings.size { fail Refusal.no_such_spot(run.last) }
  for spot in run.first..run.last + 1 {
    if not pot.floats_at(spot) { fail Refusal.not_floating(spot) }
  }

  if run.last - run.first >= ladle_size { fail Refusal.too_many }
}

pub fn Refusal.message(self) -> Text {
  match self {
    :not_understood => "Type a floater (c), a run of neighbors (c-e), water, hint, help or quit."
    :no_such_spot(spot) => "This pot has no {letter(spot)}."
    :not_floating(spot) => "Nothing is floating at {letter(spot)}."
    :too_many => "The ladle holds only {ladle_size} dumplings."
    :no_water => "The jug is empty."
  }
}

// What to type for the move.
pub fn notation(move: Move) -> Text {
  match move {
    :scoop(run) if run.first == run.last => "{letter(run.first)}"
    :scoop(run) => "{letter(run.first)}-{letter(run.last)}"
    :water => "water"
  }
}

// What a line asks for after the ending.
pub type Request = again(Int) | turns | quit | no_such_turn | not_understood

// `again` by itself asks for the turn that was offered.
pub fn parse_request(line: Str, offered: Int, turn_count: Int) -> Request {
  text = line.lower_ascii()
  match text.words().list() {
    ["quit"] => :quit
    ["turns"] => :turns
    ["again"] => :again(offered)
    ["again", word]
        if word.bytes.parse_digits(10) is some(number) and 1 <= number <= turn_count => {
      :again(number)
    }
    ["again", ..] => :no_such_turn
    else => :not_understood
  }
}
