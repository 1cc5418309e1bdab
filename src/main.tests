// These tests run the real main on a simulated machine. The ones here are about its options and
// how a game starts, and each later part of a game has a file in scenes/.
import server/scenarios { run_command }
import ./scenes/transcript { lines_starting, output }

with scenarios

pub fn with_tool(scene: fn()) { scenarios.run(main, autostart: false, scene) }

test "the computer can go first" {
  with_tool(() => {
    expect output("-n 1 --computer-first", "").contains("The computer won, 3 to 0.")
  })
}

test "the forecast has the whole margin, whoever it favors" {
  (arguments, forecast) = each(
    ("-n 3 -s 1 --computer-first", "with perfect play, the computer would win by 8."),
    ("-n 3 -s 1", "with perfect play, you would win by 8."),
    ("-n 3 -s 1 --two-cooks", "with perfect play, Cook 1 would win by 8."),
    ("-n 6 -s 1 --computer-first", "with perfect play, you would win by 2."),
    ("-n 6 -s 1 --two-cooks", "perfect play ends in a tie."),
  )

  with_tool(() => {
    expect lines_starting(output(arguments, ""), ["This pot"]) == ["This pot is solved: {forecast}"]
  })
}

test "the options have long names too" {
  with_tool(() => {
    moves = "a\ne\nb\nwater\nd\nf\n"
    long = output("--dumplings 6 --seed 1 --two-cooks", moves)
    expect long == output("-n 6 -s 1 --two-cooks", moves)
    expect lines_starting(long, ["This pot", "It's", "The move", "Of "]) == [
      "This pot is solved: perfect play ends in a tie.",
      "It's a tie, at 5 each.",
      "The move that decided it: turn 2, when Cook 2 scooped e.",
      "Of 7 possible moves, it was one of just 2 that held the tie.",
    ]
  })
}

test "the largest pot is drawn closer together, and without its labels" {
  with_tool(() => {
    expect output("-n 26 -s 4", "").contains(
      [
        `  a  b  c  d  e  f  g  h  i  j  k  l  m  n  o  p  q  r  s  t  u  v  w  x  y  z`,
        `  2                                               3                       3`,
        `\(3)~~~~~~~~~~~~~~~~~~~~~~~~~~~~~~~~~~~~~~~~~~~~~(2)~~~~~~~~~~~~~~~~~~~~~(2)~~~/`,
        `|         (1)(2)                                                               |`,
        `|                                                      (5)                     |`,
        `|                                                         (2)                  |`,
        `|   (3)(1)      (5)(2)(1)(1)(5)(1)(2)(3)(1)(1)(2)   (1)      (1)(3)(2)(2)   (5)|`,
        `\______________________________________________________________________________/`,
        `     6 16  1  1  4  6 11 12  7 15 14  4  9  9 11    13  2  3 10 14  5  8    16`,
        `23 submerged, 3 floating, 0 served, 0 burst; 3 cups of cold water`,
      ].join("\n")
    )
  })
}

test "a pot that's too large is refused, by the option's name" {
  with_tool(() => {
    run = run_command("-n 27")
    expect run.exit_code == 2 and run.stdout == "" and run.stderr.contains("dumplings")
  })
}

test "wrong options are refused" {
  arguments = each("-n 0", "-n 27", "-s x", "--two-cooks --computer-first")
  with_tool(() => {
    run = run_command(arguments)
    expect run.exit_code == 2 and run.stdout == "" and run.stderr.starts_with("dumpling: ")
  })
}

test "two people can't have a gentle computer" {
  with_tool(() => {
    run = run_command("--gentle --two-cooks")
    expect run.exit_code == 2 and run.stdout == "" and run.stderr.contains("--two-cooks")
  })
}
