// Draws the pot from the side, in plain ASCII that fits in 80 columns.
import ./pot { Dumpling, Pot, Spot }

const screen_width = 80
const rows_under_water = 4  // The last row also has everything that's deeper.

pub fn letter(spot: Spot) -> Char { Char(u8(Int('a') + spot)) }

pub fn draw(pot: Pot) -> Text {
  letters = List.filled_by(pot.dumplings.size, spot => {
    if pot.dumplings[spot].is_in_pot() { " {letter(spot)} " } else { "   " }
  })

  var lines: List<Text> = [
    row(" ", letters, " "),
    labeled(pot.dumplings.map(dumpling => burst_time(dumpling)), "bursts in"),
    row("\\", pot.dumplings.map(dumpling => at_surface(dumpling)), "/", fill: "~"),
  ]

  for depth in 1..=rows_under_water {
    lines.push(row("|", pot.dumplings.map(dumpling => at_depth(dumpling, depth)), "|"))
  }

  lines.push(row("\\", pot.dumplings.map(_ => "___"), "/", fill: "_"))
  lines.push(labeled(pot.dumplings.map(dumpling => rise_time(dumpling)), "rises in"))
  lines.push(census(pot))
  lines.map(line => "{line.trim_end()}").join("\n")
}

// Each cell is three columns wide. They're spaced out if that leaves room for a label.
fn row(left: Str, cells: [Text], right: Str, fill: Str = " ") -> Text {
  gap = if cells.size <= 16 { fill } else { "" }
  "{left}{gap}{cells.join(gap)}{gap}{right}"
}

fn labeled(cells: [Text], label: Str) -> Text {
  line = row(" ", cells, " ")
  if line.size + 1 + label.size <= screen_width { "{line} {label}" } else { line }
}

fn shape(dumpling: Dumpling) -> Text { "({dumpling.filling.points})" }

fn at_surface(dumpling: Dumpling) -> Text {
  match dumpling.state {
    :floating(_) => shape(dumpling)
    :burst => "~*~"
    :submerged(_) | :served => "~~~"
  }
}

fn at_depth(dumpling: Dumpling, depth: Int) -> Text {
  :submerged(turns) = dumpling.state else return "   "
  if min(turns, rows_under_water) == depth { shape(dumpling) } else { "   " }
}

fn burst_time(dumpling: Dumpling) -> Text {
  :floating(turns) = dumpling.state else return "   "
  if turns == 1 { "!1!" } else { number(turns) }
}

fn rise_time(dumpling: Dumpling) -> Text {
  if dumpling.state is :submerged(turns) { number(turns) } else { "   " }
}

fn number(turns: Int) -> Text { "{turns} ".pad_start(3) }

fn census(pot: Pot) -> Text {
  submerged = pot.dumplings.count(dumpling => dumpling.state is :submerged(_))
  floating = pot.dumplings.count(dumpling => dumpling.is_floating())
  served = pot.dumplings.count(dumpling => dumpling.state is :served)
  burst = pot.dumplings.count(dumpling => dumpling.state is :burst)
  cups = pot.cups.with_noun("cup", "cups")
  "{submerged} submerged, {floating} floating, {served} served, {burst} burst; {cups} of cold water"
}
