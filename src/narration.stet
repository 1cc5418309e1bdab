// Puts the game into words. What cooks do is in the past tense, which suits every name.
import ./command { notation }
import ./computer { is_small, max_small_pot }
import ./deal { Deal }
import ./game { Cook, Game, Turn }
import ./picture { letter }
import ./pot { Filling, Move, ladle_size, last_dumpling_bonus }
import ./review { Decider }
import ./solver { best_margin }
import ./study { Figure, Lesson }

// The name as it's written in the middle of a sentence.
pub fn name_of(cook: Cook, computer_cook: Cook?) -> Text {
  if computer_cook is none {
    return if cook is :first { "Cook 1" } else { "Cook 2" }
  }

  if cook == computer_cook { "the computer" } else { "you" }
}

fn capitalized_name_of(cook: Cook, computer_cook: Cook?) -> Text {
  name = name_of(cook, computer_cook)
  "{name[..1].upper_ascii()}{name[1..]}"
}

pub fn rules() -> Text {
  menu = Filling.all.map(filling => {
    "  ({filling.points}) {filling.name.pad_end(8)}floats for {filling.floats_for} turns"
  })

  """
    Take turns with the ladle. The higher score wins. On your turn, type one of:
      c, c-e   Scoop 1 to {ladle_size} neighboring floaters, and score their points. The
               dumplings on each side of the scoop are stirred straight to the top.
               Then the pot boils for a turn, and you pay for any that burst.
      water    Pour a cup from the shared jug. Nothing bursts or rises, and the
               submerged dumplings sink a turn further.
      hint     Show where each move leads. It costs no turn.
      help, quit
    Numbers above the pot count down to a burst, and those below it to a rise.
    A floater marked !1! bursts after the next scoop, unless it's in the ladle.
    If nothing floats, the pot boils on until something does.
    The scoop that ends the game has the last good dumpling, worth {last_dumpling_bonus} more.
    {menu.join("\n")}
    """
}

// What the computer knows about the deal.
pub fn forecast(deal: Deal, computer_cook: Cook?) -> Text {
  // A small pot's forecast is just what perfect play would come to.
  spec margin = best_margin(deal.pot)
  claim if is_small(deal.pot) {
    if margin > 0 {
      result.ends_with(" {name_of(:first, computer_cook)} would win by {margin}.")
    } else if margin < 0 {
      result.ends_with(" {name_of(:second, computer_cook)} would win by {-margin}.")
    } else {
      result.ends_with(" a tie.")
    }
  }

  if not is_small(deal.pot) {
    return "This pot is too large to solve until only {max_small_pot} dumplings are left."
  }

  if deal.margin == 0 { return "This pot is solved: perfect play ends in a tie." }
  favorite: Cook = if deal.margin > 0 { :first } else { :second }
  name = name_of(favorite, computer_cook)
  "This pot is solved: with perfect play, {name} would win by {deal.margin.abs()}."
}

pub fn scores(game: Game, computer_cook: Cook?) -> Text {
  entries = Cook.all.map(cook => "{name_of(cook, computer_cook)} {game.score(cook)}")
  "Score: {entries.join(", ")}"
}

pub fn prompt(game: Game, computer_cook: Cook?) -> Text {
  if computer_cook is none {
    "{name_of(game.to_move, computer_cook)}, your move?"
  } else {
    "Your move?"
  }
}

pub fn hint(figures: [Figure], computer_cook: Cook?) -> Text {
  rows =
    figures.map(figure => "  {notation(figure.move).pad_end(7)}{who_wins(figure, computer_cook)}")
  "Who would win after each move, with perfect play:\n{rows.join("\n")}"
}

pub fn list_of_turns(lessons: [Lesson], computer_cook: Cook?) -> Text {
  var lines: List<Text> = ["Who would win after each turn, with perfect play:"]
  for at, lesson in lessons {
    played = lesson.played
    deed = "{capitalized_name_of(played.cook, computer_cook)} {action(played.move)}"
    lines.push("Turn {at + 1}. {deed}: {who_wins(played, computer_cook)}.")
    if lesson.better is some(better) {
      lines.push("  Best was {notation(better.move)}: {who_wins(better, computer_cook)}.")
    }
  }

  lines.join("\n")
}

fn who_wins(figure: Figure, computer_cook: Cook?) -> Text {
  winner = if figure.lead > 0 { figure.cook } else { figure.cook.other() }
  words = if figure.lead == 0 {
    "a tie"
  } else {
    "{name_of(winner, computer_cook)} by {figure.lead.abs()}"
  }

  if figure.is_estimate { "{words} (estimate)" } else { words }
}

pub fn action(move: Move) -> Text {
  if move is :water { "poured cold water" } else { "scooped {notation(move)}" }
}

// What a turn did, with a line for each thing that happened.
pub fn account(turn: Turn, computer_cook: Cook?) -> Text {
  proved require turn.pot.allows(turn.move)

  deed = "{capitalized_name_of(turn.cook, computer_cook)} {action(turn.move)}"
  :scoop(run) = turn.move else return "{deed}. The pot settles, and the submerged sink."

  before = turn.pot.dumplings
  after = turn.pot.after(turn.move)
  scooped = before[run.first..=run.last].sum(dumpling => dumpling.filling.points)
  var lines: List<Text> = ["{deed} for {points(scooped)}."]
  for spot, was in before {
    now = after.dumplings[spot]
    named = "{was.filling.name} dumpling at {letter(spot)}"
    if was.is_floating() and now.state is :burst {
      payer = name_of(turn.cook, computer_cook)
      lines.push("  Pop! The {named} burst, and cost {payer} {points(was.filling.points)}.")
    } else if run.is_beside(spot) and was.state is :submerged(_) {
      lines.push("  The ladle stirred up the {named}.")
    }
  }

  if after.is_empty() {
    lines.push("  That was the last good dumpling, worth {last_dumpling_bonus} more.")
  }

  lines.join("\n")
}

fn points(count: Int) -> Text { count.with_noun("point", "points") }

pub fn announcement(margin: Int) -> Text {
  claim result.ends_with(" at least {margin.with_noun("point", "points")} ahead.\"")

  "The computer announces: \"I will finish at least {points(margin)} ahead.\""
}

pub fn outcome(game: Game, computer_cook: Cook?) -> Text {
  if game.lead(:first) == 0 { return "It's a tie, at {game.score(:first)} each." }
  winner: Cook = if game.lead(:first) > 0 { :first } else { :second }
  name = capitalized_name_of(winner, computer_cook)
  "{name} won, {game.score(winner)} to {game.score(winner.other())}."
}

// The part of the ending that names the deciding move, and shows the pot as that cook found it.
pub fn verdict(game: Game, decider: Decider?, computer_cook: Cook?) -> Text {
  claim if decider is some(found) {
    result.starts_with(
      "The move that decided it: turn {found.number}, "
        + "when {name_of(found.turn.cook, computer_cook)} {action(found.turn.move)}.\n\n"
        + "{picture.draw(found.turn.pot)}\n\n"
    )
  }

  found = decider else return "No move decided it: the deal did."
  turn = found.turn
  name = name_of(turn.cook, computer_cook)
  reason = match found.reason {
    :slip(margin, better, better_margin) => {
      "That led to {margin_in_words(margin)}, "
        + "while {alternative(better)} led to {margin_in_words(better_margin)}."
    }
    :narrow_path(good_moves, all_moves) => {
      kept = if game.lead(turn.cook) > 0 { "kept the win" } else { "held the tie" }
      which = if good_moves == 1 { "the only one" } else { "one of just {good_moves}" }
      "Of {all_moves} possible moves, it was {which} that {kept}."
    }
    :settled => "After this move the result was never in doubt. It was decided here or earlier."
  }

  """
    The move that decided it: turn {found.number}, when {name} {action(turn.move)}.

    {picture.draw(turn.pot)}

    {reason}
    {basis(game, found)}
    """
}

// How far the verdict can be trusted.
fn basis(game: Game, decider: Decider) -> Text {
  if decider.is_from_lookahead() {
    return "That's an estimate from looking ahead, since the pot was too large to solve."
  }

  solved = "That's with perfect play by both cooks afterward."
  if not decider.is_estimate(game) { return solved }
  "{solved}\nThat this move decided it is an estimate: the pot began too large to solve."
}

fn margin_in_words(margin: Int) -> Text {
  if margin == 0 { return "a tie" }
  if margin > 0 { "a win by {margin}" } else { "a loss by {-margin}" }
}

fn alternative(move: Move) -> Text {
  if move is :water { "cold water" } else { "scooping {notation(move)}" }
}

pub fn offer(number: Int) -> Text {
  "Type again to play from turn {number}, again N for turn N, turns for a list, or quit."
}

pub fn turn_range(game: Game) -> Text { "That game had turns 1 to {game.history.size}." }

pub fn playing_again(number: Int, guarantee: Int?) -> Text {
  start = "Playing again from turn {number}."
  margin = guarantee else return start
  "{start}\nThe computer's guarantee stands: it will finish at least {points(margin)} ahead."
}
