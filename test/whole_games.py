#!/usr/bin/env python3
"""Plays the built program, $PROGRAM, knowing only the printed rules and the first picture."""
import collections
import contextlib
import functools
import os
import random
import re
import string
import subprocess
from fractions import Fraction

FLOATS_FOR = {1: 4, 2: 3, 3: 2, 5: 2}
GONE = (0, 0)
PICTURE_HEIGHT = 10
FILLINGS = {1: "cabbage", 2: "pork", 3: "shrimp", 5: "soup"}
COOKS = {
    (): ["you", "the computer"],
    ("--computer-first",): ["the computer", "you"],
    ("--two-cooks",): ["Cook 1", "Cook 2"],
    ("--gentle",): ["you", "the computer"],
    ("--gentle", "--computer-first"): ["the computer", "you"],
}
SOLVED = "That's with perfect play by both cooks afterward."
BEGAN_LARGE = "That this move decided it is an estimate: the pot began too large to solve."
LOOKED_AHEAD = "That's an estimate from looking ahead, since the pot was too large to solve."
SETTLED = "After this move the result was never in doubt. It was decided here or earlier."

# A pot is its dumplings and its cups. A dumpling is its points and a timer, which is the turns
# until it bursts, or else minus the turns until it rises.

# A move that was made, with the pot and the lead as that cook found them.
Turn = collections.namedtuple("Turn", "cook pot lead move")

# What's printed after a game. `number` is the turn that the heading names, if it names one.
Ending = collections.namedtuple("Ending", "outcome heading number picture explanation prompt")


# Reading what the program prints.


def read_picture(picture, size):
    """Reads a pot from just the lines of its picture."""
    _letters, burst_row, *water_rows, bottom, rise_row, census = picture
    assert bottom.startswith("\\_"), picture
    dumplings = []
    for spot in range(size):
        start = 2 + 4 * spot if size <= 16 else 1 + 3 * spot
        bursts, *water, rises = (row[start:start + 3] for row in [burst_row, *water_rows, rise_row])
        points = [int(cell[1]) for cell in water if cell.startswith("(")]
        timer = int(bursts.strip(" !") or 0) - int(rises.strip() or 0)
        dumplings.append((points[0], timer) if points else GONE)
    return tuple(dumplings), int(re.search(r"(\d) cups? of", census)[1])


def read_latest_pot(lines, size):
    """Reads the pot above the scores that these lines end with."""
    *above, _scores = lines
    return read_picture(above[-PICTURE_HEIGHT:], size)


def read_ending(lines):
    """Takes apart what follows the last scores of a game."""
    last_scores = max(at for at, line in enumerate(lines) if line.startswith("Score:"))
    _scores, told_outcome, gap, heading, *body, last_gap, prompt = lines[last_scores:]
    assert gap == last_gap == "", lines
    if not body:
        return Ending(told_outcome, heading, None, [], [], prompt)
    number = int(re.match(r"The move that decided it: turn (\d+),", heading)[1])
    gap_above, *rest = body
    picture, (gap_below, *explanation) = rest[:PICTURE_HEIGHT], rest[PICTURE_HEIGHT:]
    assert gap_above == gap_below == "", lines
    return Ending(told_outcome, heading, number, picture, explanation, prompt)


# A second copy of the rules, and of the words for them.


def rise(dumpling, turns):
    points, timer = dumpling
    return points, timer + turns if timer + turns < 0 else FLOATS_FOR[points]


def scoop(dumplings, first, last):
    gain, rest = 0, []
    for spot, (points, timer) in enumerate(dumplings):
        if first <= spot <= last or timer in (0, 1):
            gain += points if first <= spot <= last else -points
            rest.append(GONE)
        elif timer > 0:
            rest.append((points, timer - 1))
        else:
            rest.append(rise((points, timer), -timer if spot in (first - 1, last + 1) else 1))
    if all(each == GONE for each in rest):
        return gain + 2, tuple(rest)
    while not any(timer > 0 for _, timer in rest):
        rest = [each if each == GONE else rise(each, 1) for each in rest]
    return gain, tuple(rest)


def moves(pot):
    """Maps what to type for each move to its gain and the pot that it leaves."""
    (dumplings, cups), found = pot, {}
    for first in range(len(dumplings)):
        for last in range(first, min(first + 3, len(dumplings))):
            if dumplings[last][1] <= 0:
                break
            gain, rest = scoop(dumplings, first, last)
            name = chr(97 + first) + (f"-{chr(97 + last)}" if last > first else "")
            found[name] = gain, (rest, cups)
    if cups and found:
        found["water"] = 0, (tuple((p, t - 1 if t < 0 else t) for p, t in dumplings), cups - 1)
    return found


@functools.cache
def best_margin(pot):
    return max((gain - best_margin(rest) for gain, rest in moves(pot).values()), default=0)


def margin_of(pot, move):
    gain, rest = moves(pot)[move]
    return gain - best_margin(rest)


def perfect_move(pot):
    return max(moves(pot), key=lambda move: margin_of(pot, move))


def gentle_move(pot):
    gains = {move: gain for move, (gain, _) in moves(pot).items()}
    return max(gains, key=gains.get)


@functools.cache
def gentle_margin(pot):
    """Gives the least that the cook who's to move gains on the other, by playing gently."""
    if not moves(pot):
        return 0
    gain, rest = moves(pot)[gentle_move(pot)]
    return gain + min((gentle_margin(left) - lost for lost, left in moves(rest).values()), default=0)


def best_against_gentle(pot):
    margins = {move: gain - gentle_margin(rest) for move, (gain, rest) in moves(pot).items()}
    return max(margins, key=margins.get)


def is_small(pot):
    return sum(each != GONE for each in pot[0]) <= 12


def forecast(pot, cooks):
    if not is_small(pot):
        return "This pot is too large to solve until only 12 dumplings are left."
    margin = best_margin(pot)
    if margin == 0:
        return "This pot is solved: perfect play ends in a tie."
    return f"This pot is solved: with perfect play, {cooks[margin < 0]} would win by {abs(margin)}."


def capitalized(cook):
    return cook[0].upper() + cook[1:]


def in_words(points):
    return "1 point" if points == 1 else f"{points} points"


def account(number, turn):
    """Gives the lines that tell what a turn did."""
    start = f"Turn {number}. {capitalized(turn.cook)}"
    if turn.move == "water":
        yield f"{start} poured cold water. The pot settles, and the submerged sink."
        return
    dumplings, first, last = turn.pot[0], ord(turn.move[0]) - 97, ord(turn.move[-1]) - 97
    yield f"{start} scooped {turn.move} for {in_words(sum(p for p, _ in dumplings[first:last + 1]))}."
    for spot, (points, timer) in enumerate(dumplings):
        named = f"{FILLINGS.get(points)} dumpling at {chr(97 + spot)}"
        if timer == 1 and not first <= spot <= last:
            yield f"  Pop! The {named} burst, and cost {turn.cook} {in_words(points)}."
        elif timer < 0 and spot in (first - 1, last + 1):
            yield f"  The ladle stirred up the {named}."
    if not moves(moves(turn.pot)[turn.move][1]):
        yield "  That was the last good dumpling, worth 2 more."


def outcome(scores):
    winner, high, low = max(scores, key=scores.get), max(scores.values()), min(scores.values())
    return f"{capitalized(winner)} won, {high} to {low}." if high > low else f"It's a tie, at {high} each."


def announcements(turns, is_gentle):
    """Lists each turn that's owed an announcement, by its number, with what the computer says."""
    owed, promised = [], 0
    for number, turn in enumerate(turns, 1):
        if turn.cook == "the computer" and is_gentle:
            assert turn.move == gentle_move(turn.pot), turn
        if turn.cook == "the computer" and is_small(turn.pot):
            margin = turn.lead + (gentle_margin if is_gentle else best_margin)(turn.pot)
            assert is_gentle or turn.move == perfect_move(turn.pot), turn
            if margin > promised and number < len(turns):
                promised = margin
                words = f"I will finish at least {in_words(margin)} ahead."
                owed.append((number, f'The computer announces: "{words}"'))
    return owed


def sign(number):
    return (number > 0) - (number < 0)


def leads(turn):
    """Maps each move that the cook had to their final lead, with perfect play afterward."""
    return {move: turn.lead + margin_of(turn.pot, move) for move in moves(turn.pot)}


def is_slip(turn):
    return sign(leads(turn)[turn.move]) < sign(max(leads(turn).values()))


def good_moves(turn):
    return sum(sign(lead) == sign(leads(turn)[turn.move]) for lead in leads(turn).values())


def result(lead):
    return f"a win by {lead}" if lead > 0 else f"a loss by {-lead}" if lead < 0 else "a tie"


def reason(turn):
    """Says why a turn in a small pot mattered."""
    lead, better = leads(turn)[turn.move], perfect_move(turn.pot)
    if is_slip(turn):
        other = "cold water" if better == "water" else f"scooping {better}"
        return f"That led to {result(lead)}, while {other} led to {result(leads(turn)[better])}."
    which = "the only one" if good_moves(turn) == 1 else f"one of just {good_moves(turn)}"
    kept = "kept the win" if lead > 0 else "held the tie"
    return f"Of {len(moves(turn.pot))} possible moves, it was {which} that {kept}."


def deciding_number(turns):
    """Finds the last slip in a small pot, or else the last of the hardest choices in one."""
    solved = [(number, turn) for number, turn in enumerate(turns, 1) if is_small(turn.pot)]
    if slips := [number for number, turn in solved if is_slip(turn)]:
        return slips[-1]
    shares = {number: Fraction(good_moves(turn), len(moves(turn.pot))) for number, turn in solved}
    return min((number for number in reversed(shares) if shares[number] < 1), key=shares.get, default=None)


def deed(turn):
    return "poured cold water" if turn.move == "water" else f"scooped {turn.move}"


def offered_turn(ending, turns, hints):
    number = ending.number or 1
    start = number - 1 if number > 1 and turns[number - 1].cook == "the computer" else number
    if not ending.outcome.startswith("The computer won"):
        return start
    return max((at for at, turn in enumerate(turns[:start], 1) if had_chance(turn, hints)), default=1)


def had_chance(turn, hints):
    """Says whether it was our turn, with a win or a tie in its hint. `hints` has the large pots'."""
    if turn.cook != "you":
        return False
    if is_small(turn.pot):
        return max(leads(turn).values()) >= 0
    return any("you by" in line or "a tie" in line for line in hints[turn.pot, turn.lead])


def figure(turn, move, cooks):
    lead, other = leads(turn)[move], cooks[cooks[0] == turn.cook]
    return f"{turn.cook if lead > 0 else other} by {abs(lead)}" if lead else "a tie"


class Game:
    """The game as the rules have it, and what the program has announced and hinted along the way."""

    def __init__(self, deal, options):
        self.pot, self.size = deal, len(deal[0])
        self.cooks, self.is_gentle = COOKS[options], "--gentle" in options
        self.turns = []
        self.kept = 0  # How many of those turns come from an earlier game.
        self.announced = []  # Each announcement, with the number of its turn.
        self.hints = {}  # The lines of each hint, by the pot and the lead that it was for.

    def to_move(self):
        return self.cooks[len(self.turns) % 2]

    def scores(self):
        scores = dict.fromkeys(self.cooks, 0)
        for turn in self.turns:
            gain, _ = moves(turn.pot)[turn.move]
            scores[turn.cook] += gain
        return scores

    def lead(self, cook):
        return sum(score if who == cook else -score for who, score in self.scores().items())

    def turn_of(self, move):
        return Turn(self.to_move(), self.pot, self.lead(self.to_move()), move)

    def play(self, move):
        self.turns.append(self.turn_of(move))
        _, self.pot = moves(self.pot)[move]

    def go_back_to(self, number):
        self.kept = number - 1
        self.pot, self.turns = self.turns[self.kept].pot, self.turns[:self.kept]
        self.announced = [(at, words) for at, words in self.announced if at <= self.kept]


def opening(game):
    """Gives the lines before the first picture of a game that's played again."""
    stands = [
        "The computer's guarantee stands: it will finish " + line[line.index("at least"):-1]
        for _, line in game.announced[-1:]
    ]
    return ["", f"Playing again from turn {game.kept + 1}.", *stands, ""]


# Checking what was printed against those rules.


def check_verdict(ending, turns):
    """Checks what the ending says about the move that decided the game."""
    decider = deciding_number(turns)
    if decider is None and is_small(turns[0].pot):
        assert ending.heading == "No move decided it: the deal did." and not ending.picture, ending
        return
    assert ending.number, ending
    turn = turns[ending.number - 1]
    assert ending.heading.endswith(f", when {turn.cook} {deed(turn)}."), ending
    assert read_picture(ending.picture, len(turn.pot[0])) == turn.pot, ending
    is_certain = is_small(turns[0].pot) or (decider and is_slip(turns[decider - 1]))
    told_reason, *basis = ending.explanation
    if is_small(turn.pot):
        assert ending.number == decider and told_reason == reason(turn), ending
        assert basis == ([SOLVED] if is_certain else [SOLVED, BEGAN_LARGE]), ending
    else:
        # Only a slip that looking ahead found comes before a choice that was solved.
        assert not is_certain and basis == [LOOKED_AHEAD], ending
        assert decider is None or told_reason.startswith("That led to"), ending
        if not told_reason.startswith(("That led to", "Of ")):
            assert told_reason == SETTLED, ending
            assert all(is_small(later.pot) for later in turns[ending.number:]), ending


def check_hint(lines, turn, cooks):
    heading, *rows = lines
    assert heading == "Who would win after each move, with perfect play:", lines
    if is_small(turn.pot):
        ranked = sorted(leads(turn), key=leads(turn).get, reverse=True)
        assert rows == [f"  {move:7}{figure(turn, move, cooks)}" for move in ranked], lines
    else:
        assert sorted(row.split()[0] for row in rows) == sorted(moves(turn.pot)), lines
        assert all(row.endswith(" (estimate)") for row in rows), lines


def check_list(lines, turns, cooks):
    pattern = "Who would win after each turn, with perfect play:"
    for number, turn in enumerate(turns, 1):
        pattern += f"\nTurn {number}\\. {capitalized(turn.cook)} {deed(turn)}: "
        if not is_small(turn.pot):
            pattern += r".* \(estimate\)\.(\n  Best was .* \(estimate\)\.)?"
            continue
        pattern += f"{figure(turn, turn.move, cooks)}\\."
        best = perfect_move(turn.pot)
        if leads(turn)[best] > leads(turn)[turn.move]:
            pattern += f"\n  Best was {best}: {figure(turn, best, cooks)}\\."
    assert re.fullmatch(pattern, "\n".join(lines)), (pattern, lines)


def check_pot_and_scores(lines, game):
    """Checks the picture and the scores that these lines end with."""
    assert read_latest_pot(lines, game.size) == game.pot, lines
    scores = ", ".join(f"{who} {score}" for who, score in game.scores().items())
    assert lines[-1] == f"Score: {scores}", lines


def check_game(lines, game):
    """Checks the lines of a finished game, and returns the turn on offer."""
    assert not moves(game.pot), lines
    assert game.announced == announcements(game.turns, game.is_gentle), game.announced
    told = list(enumerate(game.turns, 1))[game.kept:]
    accounts = [line for number, turn in told for line in account(number, turn)]
    assert [line for line in lines if re.match(r"Turn |  (Pop!|The|That) ", line)] == accounts, lines
    ending = read_ending(lines)
    assert ending.outcome == outcome(game.scores()), ending
    check_verdict(ending, game.turns)
    number = offered_turn(ending, game.turns, game.hints)
    prompt = f"Type again to play from turn {number}, again N for turn N, turns for a list, or quit."
    assert ending.prompt == prompt, ending
    return number


# Playing the program.


class Program:
    """The running program, which is read and written a line at a time."""

    def __init__(self, process):
        self.process = process

    def read(self):
        line = self.process.stdout.readline()
        assert line, "the program stopped early"
        return line.rstrip("\n")

    def type(self, line):
        print(line, file=self.process.stdin, flush=True)

    def reply(self, typed, prompt):
        """Types a line, and returns what's printed before the prompt comes back."""
        self.type(typed)
        return list(iter(self.read, prompt))

    def quit(self):
        printed, _ = self.process.communicate("quit\n")
        assert printed == "" and self.process.returncode == 0, printed


@contextlib.contextmanager
def running(*arguments):
    """Starts the program, and names its arguments if a check fails."""
    command = [os.environ["PROGRAM"], *arguments]
    with subprocess.Popen(command, stdin=subprocess.PIPE, stdout=subprocess.PIPE, text=True) as process:
        try:
            yield Program(process)
        except Exception as failure:
            raise AssertionError(f"in a game of {' '.join(arguments)}") from failure


def not_a_move(pot, noise):
    """Picks a line that should leave this pot as it is."""
    one, other = sorted(noise.choices(string.ascii_lowercase[:len(pot[0]) + 1], k=2))
    scoop = one if one == other else f"{one}-{other}"
    lines = [scoop, "water", "help", "", "?!", "turns", "again"]
    return noise.choice([line for line in lines if line not in moves(pot)])


def start_game(program, size, options):
    """Reads up to the first scores, and returns the game that was dealt and those lines."""
    lines = [program.read()]
    while not lines[-1].startswith("Score:"):
        lines.append(program.read())
    game = Game(read_latest_pot(lines, size), options)
    assert forecast(game.pot, game.cooks) in lines, lines
    assert not any("announces" in line for line in lines), lines
    check_pot_and_scores(lines, game)
    return game, lines


def answer_prompt(program, game, prompt, choose, noise):
    """Types a move or now and then a stray line, often after a hint. Returns what it typed."""
    cook = game.to_move()
    assert prompt == ("Your move?" if cook == "you" else f"{cook}, your move?"), prompt
    if noise.random() < 0.3 or not is_small(game.pot):
        turn, hint = game.turn_of(None), program.reply("hint", prompt)
        check_hint(hint, turn, game.cooks)
        game.hints[turn.pot, turn.lead] = hint
    typed = not_a_move(game.pot, noise) if noise.random() < 0.3 else choose(game.pot)
    program.type(typed)
    return typed


def follow_game(program, game, choose, noise):
    """Keeps `game` in step with the program. Returns the lines up to the prompt after the ending."""
    lines = []
    while True:
        line = program.read()
        lines.append(line)
        if line.startswith("Score:"):
            check_pot_and_scores(lines, game)
        elif line.endswith("our move?"):
            typed = answer_prompt(program, game, line, choose, noise)
        elif told := re.match(r"Turn \d+\. .* (?:scooped (\S+)|poured)", line):
            game.play((told[1] or "water") if game.to_move() == "the computer" else typed)
        elif "announces" in line:
            game.announced.append((len(game.turns), line))
        elif line.startswith("Type again"):
            return lines


def check_requests(program, game, prompt):
    """Asks for the list of turns, and for a turn that the game didn't have."""
    check_list(program.reply("turns", prompt), game.turns, game.cooks)
    too_late = program.reply(f"again {len(game.turns) + 1}", prompt)
    assert too_late == [f"That game had turns 1 to {len(game.turns)}."], too_late


def go_back(program, game, offered, noise):
    """Asks for any turn, or just for the one on offer. Returns the lines that open the new game."""
    number = noise.choice([None, *range(1, len(game.turns) + 1)])
    program.type(f"again {number or ''}")
    game.go_back_to(number or offered)
    lines = [program.read() for _ in opening(game)]
    assert lines == opening(game), lines
    return lines


def play(size, seed, choose, *options, replays=0):
    """Plays a game, checks what's printed against the rules, and returns that and our lead.

    Of two people, we're the first. With `replays`, it goes back that many times, checks every
    game, and returns the last.
    """
    noise = random.Random(repr((size, seed, options)))
    with running("-n", str(size), "-s", str(seed), *options) as program:
        game, lines = start_game(program, size, options)
        for replay in range(replays + 1):
            lines += follow_game(program, game, choose, noise)
            offered = check_game(lines, game)
            check_requests(program, game, prompt=lines[-1])
            if replay < replays:
                lines = go_back(program, game, offered, noise)
        program.quit()
    return "\n".join(lines), game.lead("you" if "you" in game.cooks else "Cook 1")


# The trials, and their players.


def careless_player():
    """Makes a player who picks any move. Each has its own random numbers, so trials are independent."""
    rng = random.Random(1)
    return lambda pot: rng.choice(list(moves(pot)))


def careless_then_cunning_player():
    """Makes a player who starts carelessly, and then makes the most of the gentle computer's habits."""
    careless = careless_player()

    def choose(pot):
        is_early = sum(each == GONE for each in pot[0]) < 4 or not is_small(pot)
        return careless(pot) if is_early else best_against_gentle(pot)

    return choose


def greedy_then_perfect(pot):
    return perfect_move(pot) if is_small(pot) else gentle_move(pot)


def check_margins_are_kept(sizes, seeds, choose, *options):
    """Checks that each size has an announcement and that all are kept. Returns the most in a game."""
    most = 0
    for size in sizes:
        counts = []
        for seed in seeds:
            text, lead = play(size, seed, choose, *options)
            margins = [int(margin) for margin in re.findall(r"at least (\d+)", text)]
            assert all(-lead >= margin for margin in margins), text
            counts.append(len(margins))
        assert any(counts), size
        most = max(most, *counts)
    return most


def perfect_play_wins_by_the_forecast():
    for seed, options in [(1, []), (2, []), (3, ["--computer-first"])]:
        text, lead = play(12, seed, perfect_move, *options)
        assert lead == 2 and "you would win by 2" in text and "announces" not in text, text


def a_tiny_pot_ends_as_forecast():
    """It has no close deal, so its forecast can be a wide margin."""
    for size in range(1, 8):
        for options in [[], ["--computer-first"]]:
            text, lead = play(size, 1, perfect_move, *options)
            assert f"{'you' if lead > 0 else 'the computer'} would win by {abs(lead)}." in text, text


def the_computer_keeps_its_word_against_careless_play():
    most_in_a_game = check_margins_are_kept([8, 12, 13, 16, 17, 21, 26], range(3), careless_player())
    assert most_in_a_game >= 3


def the_gentle_computer_keeps_its_word_to_someone_who_knows_how_it_plays():
    """Only about half of these games are owed an announcement, so each size needs several."""
    check_margins_are_kept([8, 12, 17, 26], range(8), careless_then_cunning_player(), "--gentle")


def two_perfect_people_finish_as_forecast_with_no_slip():
    for size in range(1, 11):
        text, lead = play(size, size, perfect_move, "--two-cooks")
        assert (f"Cook 1 would win by {lead}." if lead else "ends in a tie.") in text, text
        assert "That led to" not in text, text


def two_careless_people_get_every_result():
    """Ties are rare, so most of the games have 6, where about one in twelve is tied."""
    careless, results = careless_player(), set()
    for size, games in {4: 12, 6: 60, 8: 12, 10: 2, 12: 2, 13: 2, 17: 2, 26: 2}.items():
        for seed in range(games):
            _, lead = play(size, seed, careless, "--two-cooks")
            results.add(sign(lead))
    assert results == {-1, 0, 1}, results


def games_played_again_follow_the_same_rules():
    """Their endings and lists have the kept turns too."""
    careless, stood = careless_player(), 0
    for size in [1, 5, 9, 13, 26]:
        for options in COOKS:
            text, _ = play(size, size, careless, *options, replays=3)
            stood += "guarantee stands" in text
    assert stood


def the_offer_goes_further_back_after_a_loss_in_a_large_pot():
    """Someone who never slips in a small pot can only have lost while it was large."""
    went_back = 0
    for size in [14, 17, 20]:
        for options in [[], ["--computer-first"]]:
            text, _ = play(size, size, greedy_then_perfect, *options)
            named, offered = map(int, re.findall(r"(?:it:|from) turn (\d+),", text))
            went_back += offered < named - 1
    assert went_back


if __name__ == "__main__":
    perfect_play_wins_by_the_forecast()
    a_tiny_pot_ends_as_forecast()
    the_computer_keeps_its_word_against_careless_play()
    the_gentle_computer_keeps_its_word_to_someone_who_knows_how_it_plays()
    two_perfect_people_finish_as_forecast_with_no_slip()
    two_careless_people_get_every_result()
    games_played_again_follow_the_same_rules()
    the_offer_goes_further_back_after_a_loss_in_a_large_pot()
