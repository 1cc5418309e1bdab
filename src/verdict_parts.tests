// A helper that takes apart the verdict, which is what an ending says about the deciding move.

const picture_height = 10

pub data VerdictParts { heading: Text, picture: Text, explanation: List<Text> }

// A picture can have empty lines of its own, so it's found by its height.
pub fn parts_of(verdict: Str) -> VerdictParts {
  (heading, some(rest)) = verdict.cut_text("\n\n") else panic("no move is named")
  picture = rest.lines()[..picture_height].join("\n")
  explanation = rest.strip_prefix("{picture}\n\n") else panic("no empty line follows the picture")
  VerdictParts { heading, picture, explanation: explanation.lines().map(line => Text(line)) }
}
