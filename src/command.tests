import ./pot { Cups }
import ./sketch { Layout, laid_out, scoop, sketch }

fn sample() -> Pot { sketch("1^1 1^1 1^1 1^1 1_1 1^1 1.") }

test "a run can be written in several ways" {
  line = each("b-d", "d-b", "bcd", "dcb", "b c d", " B - D ", "scoop b-d")
  expect parse(line, sample()) == :play(scoop(1, 3))
}

test "commands are whole words, and single letters are dumplings" {
  wide = sketch("1^1 ".repeat(26), cups: 1)
  expect parse("Water", wide) == :play(:water)
  expect parse("w", wide) == :play(scoop(22, 22))
  expect parse("quit", wide) == :quit
  expect parse("q", wide) == :play(scoop(16, 16))
  expect parse("?", wide) == :help
  expect parse(" HINT ", wide) == :hint
  expect parse("hi", wide) == :play(scoop(7, 8))
}

test "an illegal move is refused with its reason" {
  expect parse("water", sample()) fails :no_water
  expect parse("a-d", sample()) fails :too_many
  expect parse("d-f", sample()) fails :not_floating(4)
  expect parse("g", sample()) fails :not_floating(6)
  expect parse("h", sample()) fails :no_such_spot(7)
}

test "anything else isn't understood" {
  line = each("", "ac", "a c", "aa", "a-", "-", "1", "a-\{", "`", "é", "scoop", "a-b-c", "\0\0")
  expect parse(line, sample()) fails :not_understood
}

test "every legal move can be typed" (layout: Layout, cups: Cups) {
  pot = laid_out(layout, cups)
  for move in pot.moves() { expect parse(notation(move), pot) == :play(move) }
}

test "no line panics, or makes an illegal move" (line: Text) {
  command = parse(line, sample()) catch _ { Command.help }
  expect if command is :play(move) { sample().allows(move) } else { true }
}

test "a range of letters is played just if it's legal, and is otherwise refused" (
  layout: Layout,
  cups: Cups,
) {
  pot = laid_out(layout, cups)
  if pot.is_empty() { return }
  for first in 0..9 {
    for last in first..9 {
      floaters =
        pot.dumplings.slice(first, last + 1)?.count(dumpling => dumpling.state is :floating(_))
      line = "{"abcdefghi"[first..=first]}-{"abcdefghi"[last..=last]}"
      if floaters == last - first + 1 and last - first < 3 {
        expect parse(line, pot) == :play(scoop(first, last))
      } else {
        expect parse(line, pot) fails :no_such_spot(_) | :not_floating(_) | :too_many
      }
    }
  }
}

fn message_for(line: Str) -> Text {
  _ = parse(line, sample()) catch refusal { return refusal.message() }
  "accepted"
}

test message_for {
  "ac"    => "Type a floater (c), a run of neighbors (c-e), water, hint, help or quit."
  "g-h"   => "This pot has no h."
  "d-f"   => "Nothing is floating at e."
  "a-d"   => "The ladle holds only 3 dumplings."
  "water" => "The jug is empty."
}

fn request_after_eight_turns(line: Str) -> Request { parse_request(line, 5, 8) }

test request_after_eight_turns {
  "again"                      => :again(5)
  " AGAIN "                    => :again(5)
  "again 1"                    => :again(1)
  "Again \t 8 "                => :again(8)
  "again 0"                    => :no_such_turn
  "again 9"                    => :no_such_turn
  "again -1"                   => :no_such_turn
  "again x"                    => :no_such_turn
  "again 2 3"                  => :no_such_turn
  "again 18446744073709551619" => :no_such_turn
  "TURNS "                     => :turns
  "turns 3"                    => :not_understood
  " Quit"                      => :quit
  "quit now"                   => :not_understood
  "again3"                     => :not_understood
  "3"                          => :not_understood
  "hint"                       => :not_understood
  "help"                       => :not_understood
  ""                           => :not_understood
}
