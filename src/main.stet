// The Last Good Dumpling. This module reads and prints the lines, and the others use no ports.
import cli
import io
import system
import ./command
import ./contest { Contest, Strength }
import ./deal { PotSize }
import ./game { Cook }
import ./narration
import ./offer
import ./picture
import ./pot { Move }
import ./review { Decider }
import ./study

// The Last Good Dumpling, a take-away game in a boiling pot.
data Options {
  dumplings: PotSize = 12,  // how many go in the pot; the computer solves 12 or fewer
  seed: Int?,               // deal the same pot again
  computer_first: Bool,     // let the computer start
  gentle: Bool,             // make the computer easier to beat: it takes the most points on offer
  two_cooks: Bool,          // play against another person
} where not (two_cooks and (computer_first or gentle)), "the computer doesn't play with --two-cooks"

Options is cli.Cli { dumplings as "-n --dumplings", seed as "-s --seed" }

fn Options.computer_cook(self) -> Cook? {
  if @two_cooks { none } else if @computer_first { Cook.first } else { Cook.second }
}

fn Options.strength(self) -> Strength {
  if @gentle { :gentle } else { :full }
}

fn main() -> u8 {
  // The pot that's played is the one whose forecast was printed, for the same players.
  claim before play_games(contest) {
    any narration.forecast(dealt, computer_cook) returned text {
      dealt.pot == contest.game.pot
        and computer_cook == contest.computer_cook
        and Console.print(text) called
    }
  }

  // The computer is gentle just when that was asked for.
  claim before play_games(contest) {
    last cli.read<Options> returned asked and (contest.strength is :gentle) == asked.gentle
  }

  // The verdict that's printed is about the move that was found in that game.
  claim before narration.verdict(game, decider, _) {
    last review.deciding_move(reviewed) returned found and reviewed == game and found == decider
  }

  claim after narration.verdict(_, _, _) returned text { Console.print("\n{text}") called }

  options = cli.read<Options>("dumpling") catch e { return cli.report(e) }
  seed = options.seed else Random.below(100_000)

  // Finding a close deal can take a few seconds, so the rules are there to read meanwhile.
  Console.print("THE LAST GOOD DUMPLING (seed {seed})\n\n{narration.rules()}\n")
  dealt = deal.close_deal(seed, options.dumplings, options.computer_cook())
  contest = Contest.new(dealt.pot, options.computer_cook(), options.strength())
  Console.print(narration.forecast(dealt, contest.computer_cook))
  if options.gentle { Console.print("The computer is playing gently.") }
  play_games(contest) catch e { return io.report(2, "dumpling: {e}") }

  0
}

// Plays the game, and then again from any turn of the latest one, until a person leaves.
fn play_games(take first: Contest) {
  // The first game is the one that was dealt, and each later one is what going back gave.
  claim before play(played) {
    played.computer_cook == first.computer_cook
      and played.strength == first.strength
      and played.game.deal == first.game.deal
      and if Contest.before_turn never called {
        played.game == first.game
      } else {
        last Contest.before_turn(_, _) returned again and again.game == played.game
      }
  }

  // The turn that's offered is the right one for that game, and for the move that its ending named.
  claim before ask_for_turn(ended, offered) {
    last show_ending(shown) returned decider
      and shown.game == ended.game
      and offer.is_right_offer(offered, ended.game, decider, first.computer_cook)
  }

  // It goes back into the game that just ended, to the turn that was asked for.
  claim before Contest.before_turn(finished, number) {
    last ask_for_turn(ended, _) returned asked and ended.game == finished.game and asked == number
  }

  // The guarantee that's said to stand is the one that binds the computer in the new game.
  claim before narration.playing_again(_, guarantee) {
    last Contest.before_turn(_, _) returned again and again.guarantee == guarantee
  }

  var contest = first
  loop {
    play(edit contest)
    if not contest.game.is_over() {
      Console.print("The pot is left to boil. Goodbye!")
      return
    }

    decider = show_ending(contest)
    offered = offer.turn_to_offer(contest.game, decider, contest.computer_cook)
    number = ask_for_turn(contest, offered) else return
    contest = contest.before_turn(number)
    Console.print("\n{narration.playing_again(number, contest.guarantee)}")
  }
}

// Plays until the game is over, or a person leaves.
fn play(edit contest: Contest) {
  claim contest.game.deal == old contest.game.deal
  claim contest.computer_cook == old contest.computer_cook
  claim contest.strength == old contest.strength

  // A person is asked about the game that was just shown.
  claim before ask(asked) { last show(shown) returned _ and shown.game == asked.game }

  // Their turn is only spent on the move that they gave.
  claim before Contest.play_person(_, move) { last ask(_) returned given and given == move }

  // By the time a person is asked to move, every margin that the computer guaranteed is printed.
  claim before ask(_) { is_every_margin_printed() }

  // It announces no margin but the one that it has just guaranteed.
  claim before narration.announcement(margin) {
    last Contest.play_computer(_) returned announced and announced == margin
  }

  while not contest.game.is_over() {
    invariant contest.game.is_over() or is_every_margin_printed()

    show(contest)
    var announced: Int? = none
    if contest.is_computers_turn() {
      announced = contest.play_computer()
    } else {
      move = ask(contest) else return
      contest.play_person(move)
    }

    turn = contest.game.history.last() else panic("a move was just played")
    account = narration.account(turn, contest.computer_cook)
    Console.print("\nTurn {contest.game.history.size}. {account}")
    if announced is some(margin) and not contest.game.is_over() {
      Console.print(narration.announcement(margin))
    }
  }
}

spec fn is_every_margin_printed() -> Bool {
  every Contest.play_computer(_) returned announced {
    if announced is some(margin) {
      any narration.announcement(said) returned text {
        said == margin and Console.print(text) called
      }
    }
  }
}

// Asks until it gets a legal move. Returns none if the person quits, or the input ends.
fn ask(contest: Contest) -> Move? {
  require not contest.game.is_over()
  claim if succeeds and result is some(move) {
    contest.game.pot.allows(move) and last command.parse(_, contest.game.pot) returned :play(move)
  }

  loop {
    Console.print(narration.prompt(contest.game, contest.computer_cook))
    line = try io.read_stdin_line(system.no_limit)
    typed = command.parse(line.utf8_lossy(), contest.game.pot) catch refusal {
      Console.print(refusal.message())
      continue
    }

    match typed {
      :play(move) => return move
      :quit => return none
      :hint => Console.print(narration.hint(study.hint(contest.game), contest.computer_cook))
      :help => {
        Console.print(narration.rules())
        show(contest)
      }
    }
  }
}

// Prints the ending, which is the last pot, the outcome and the verdict. Returns the move that the
// verdict names as deciding the game.
fn show_ending(contest: Contest) -> Decider? {
  require contest.game.is_over()

  show(contest)
  Console.print(narration.outcome(contest.game, contest.computer_cook))
  decider = review.deciding_move(contest.game)
  Console.print("\n{narration.verdict(contest.game, decider, contest.computer_cook)}")
  decider
}

// Asks which turn of a finished game to play again from. Returns none if the person quits, or the
// input ends.
fn ask_for_turn(contest: Contest, offered: Int) -> Int? {
  Console.print("")
  loop {
    Console.print(narration.offer(offered))
    line = try io.read_stdin_line(system.no_limit)
    match command.parse_request(line.utf8_lossy(), offered, contest.game.history.size) {
      :again(number) => return number
      :quit => return none
      :turns =>
        Console.print(narration.list_of_turns(study.lessons(contest.game), contest.computer_cook))
      :no_such_turn => Console.print(narration.turn_range(contest.game))
      :not_understood => {}
    }
  }
}

fn show(contest: Contest) {
  claim any Console.print(text) returned _ {
    text.starts_with("\n{picture.draw(contest.game.pot)}\n")
  }

  scores = narration.scores(contest.game, contest.computer_cook)
  Console.print("\n{picture.draw(contest.game.pot)}\n{scores}")
}
