// These tests run the real main on a simulated machine. The ones here are about its options and
// its forecast, and each later part of a game has a file in scenes/.
import server/scenarios { run_command }
import ./scenes/transcript { lines_starting, output }

with scenarios

pub fn with_tool(scene: fn()) { scenarios.run(main, autostart: false, scene) }

test "the computer can go first" {
  with_tool(() => {
    expect output("-n 1 --computer-first", "").contains("The computer won, 3 to 0.")
  })
}

test "the forecast has the whole margin, whoever it favors" {
  (arguments, forecast) = each(
    ("-n 3 -s 1 --computer-first", "with perfect play, the computer would win by 8."),
    ("-n 3 -s 1", "with perfect play, you would win by 8."),
    ("-n 3 -s 1 --two-cooks", "with perfect play, Cook 1 would win by 8."),
    ("-n 6 -s 1 --computer-first", "with perfect play, you would win by 2."),
    ("-n 6 -s 1 --two-cooks", "perfect play ends in a tie."),
  )

  with_tool(() => {
    expect lines_starting(output(arguments, ""), ["This pot"]) == ["This pot is solved: {forecast}"]
  })
}

test "wrong options are refused" {
  arguments = each("-n 0", "-n 27", "-s x", "--two-cooks --computer-first")
  with_tool(() => {
    run = run_command(arguments)
    expect run.exit_code == 2 and run.stdout == "" and run.stderr.starts_with("dumpling: ")
  })
}

test "two people can't have a gentle computer" {
  with_tool(() => {
    run = run_command("--gentle --two-cooks")
    expect run.exit_code == 2 and run.stdout == "" and run.stderr.contains("--two-cooks")
  })
}
