// Helpers for the tests that run the real main. Each runs it with these arguments and this input,
// and returns a part of what it printed.
import server/scenarios { run_command }
import ../verdict_parts { parts_of }

pub fn output(arguments: Str, input: Str) -> Text {
  run = run_command(arguments, input: input)
  expect run.exit_code == 0 and run.stderr == ""
  run.stdout
}

// The lines that tell how the games went, from the forecast on.
pub fn story(arguments: Str, input: Str) -> List<Text> {
  story_from("This pot", output(arguments, input))
}

// The rest of that story, from the first ending's prompt on.
pub fn afterward(arguments: Str, input: Str) -> List<Text> {
  story_from("Type again", output(arguments, input))
}

// The lines that close the game, without the picture and the prompt that has to follow them.
pub fn ending(arguments: Str, input: Str) -> List<Text> {
  text = output(arguments, input)
  verdict_at = text.find_bytes("\n\nThe move that") else panic("no move is named")
  prompt_at = text.find_bytes("\n\nType again") else panic("no turn is offered")
  expect text[prompt_at..].trim_start().lines().size == 1

  outcome = text[..verdict_at].lines().last() else panic("there's no outcome")
  verdict = parts_of(text[verdict_at..prompt_at].trim_start())
  [Text(outcome), verdict.heading] + verdict.explanation
}

// The rows of the hint that's asked for after this input.
pub fn hinted(arguments: Str, input: Str) -> List<Text> {
  text = output(arguments, "{input}hint\n")
  (_, some(rest)) = text.cut_text("Who would win after each move, with perfect play:\n")
    else panic("there's no hint")

  rows = rest.strip_suffix("Your move?\n{goodbye}\n") else panic("it didn't ask again")
  rows.lines().map(line => Text(line))
}

// The rows that `turns` prints after this input. It has to print nothing else but the prompt.
pub fn listed(arguments: Str, input: Str) -> List<Text> {
  ended = output(arguments, input)
  text = output(arguments, "{input}turns\n")
  added = (text.strip_prefix(ended) else panic("the game changed")).lines()
  expect added.first() == "Who would win after each turn, with perfect play:"
  expect added.last() == ended.lines().last()
  added[1..added.size - 1].map(line => Text(line))
}

pub const goodbye = "The pot is left to boil. Goodbye!"

// The prompt after an ending.
pub fn offer_of(turn: Int) -> Text {
  "Type again to play from turn {turn}, again N for turn N, turns for a list, or quit."
}

pub fn lines_starting(text: Str, starts: [Str]) -> List<Str> {
  text.lines().filter(line => starts.any(start => line.starts_with(start)))
}

fn story_from(start: Str, text: Str) -> List<Text> {
  at = text.find_bytes("\n{start}") else panic("the story never starts")
  text[at..].lines().filter(line => is_in_story(line)).map(line => Text(line))
}

// A story leaves out scores and requests for a move. It also leaves out pictures, the rows of a
// hint and the details under a turn, none of which start with a letter.
fn is_in_story(line: Str) -> Bool {
  line.get(0) is some('A'..='Z') and not line.starts_with("Score:") and not line.ends_with("move?")
}
