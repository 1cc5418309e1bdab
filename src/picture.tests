import ./pot { Cups, Filling, State }
import ./sketch { sketch }

test "each state has its place in the picture" {
  expect draw(sketch("5^1 2^3 1. 3* 1_1 2_3 3_4 5_12", cups: 1)).lines() == [
    `   a   b           e   f   g   h`,
    `  !1!  3                            bursts in`,
    `\~(5)~(2)~~~~~~*~~~~~~~~~~~~~~~~~~/`,
    `|                 (1)             |`,
    `|                                 |`,
    `|                     (2)         |`,
    `|                         (3) (5) |`,
    `\_________________________________/`,
    `                   1   3   4  12    rises in`,
    `4 submerged, 2 floating, 1 served, 1 burst; 1 cup of cold water`,
  ]
}

test "a pot of any size fits in 80 columns, with each dumpling under its letter" {
  size = each(1..=26)
  picture = draw(sketch("1_20 ".repeat(size - 1) + "5^2", cups: 3))
  lines = picture.lines()
  expect lines.all(line => line.size <= 80)
  expect lines[0].find("abcdefghijklmnopqrstuvwxyz"[size - 1]) == lines[2].find('5')
}

type Row = List<Dumpling> where it.size <= 26 and it.all(dumpling => dumpling.has_room_to_sink(3))

// The three columns under a spot's letter, in each line of the picture but the last.
fn column(lines: [Str], spot: Int, size: Int) -> List<Text> {
  start = if size <= 16 { 2 + 4 * spot } else { 1 + 3 * spot }
  lines[..9].map(line => Text(line.pad_end(80)[start..start + 3].trim()))
}

test "any pot can be read back from its picture" (dumplings: Row, cups: Cups) {
  pot = Pot.new(dumplings, cups)
  picture = draw(pot)
  lines = picture.lines()
  expect lines.size == 10 and lines.all(line => line.size <= 80)

  var submerged = 0, floating = 0, served = 0, burst = 0
  for spot, dumpling in pot.dumplings {
    name = "abcdefghijklmnopqrstuvwxyz"[spot..spot + 1]
    points = "({dumpling.filling.points})"
    var cells: List<Text> = ["", "", "~~~", "", "", "", "", "___", ""]
    match dumpling.state {
      :submerged(turns) => {
        submerged += 1
        cells[0] = name
        cells[2 + min(turns, 4)] = points
        cells[8] = "{turns}"
      }
      :floating(turns) => {
        floating += 1
        cells[0] = name
        cells[1] = if turns == 1 { "!1!" } else { "{turns}" }
        cells[2] = points
      }
      :served => served += 1
      :burst => {
        burst += 1
        cells[2] = "~*~"
      }
    }

    expect column(lines, spot, pot.dumplings.size) == cells
  }

  expect lines[9].starts_with(
    "{submerged} submerged, {floating} floating, {served} served, {burst} burst; {cups} cup"
  )
}
