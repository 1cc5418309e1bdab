import ./sketch { sketch }

test "each state has its place in the picture" {
  expect draw(sketch("5^1 2^3 1. 3* 1_1 2_3 3_4 5_12", cups: 1)).lines() == [
    `   a   b           e   f   g   h`,
    `  !1!  3                            bursts in`,
    `\~(5)~(2)~~~~~~*~~~~~~~~~~~~~~~~~~/`,
    `|                 (1)             |`,
    `|                                 |`,
    `|                     (2)         |`,
    `|                         (3) (5) |`,
    `\_________________________________/`,
    `                   1   3   4  12    rises in`,
    `4 submerged, 2 floating, 1 served, 1 burst; 1 cup of cold water`,
  ]
}

test "a pot of any size fits in 80 columns, with each dumpling under its letter" {
  size = each(1..=26)
  picture = draw(sketch("1_20 ".repeat(size - 1) + "5^2", cups: 3))
  lines = picture.lines()
  expect lines.all(line => line.size <= 80)
  expect lines[0].find("abcdefghijklmnopqrstuvwxyz"[size - 1]) == lines[2].find('5')
}
