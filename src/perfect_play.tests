// Helpers that say what perfect play would come to, for tests to compare the program with.
import ./game { Game }
import ./pot { Pot }
import ./sketch { Layout }
import ./solver { Solver }

// Few enough dumplings to play out every game.
pub type ShortLayout = Layout where it.size <= 5

// Plays out every game, and remembers nothing. It checks the solver, so it mustn't use it.
pub fn slow_margin(pot: Pot) -> Int {
  pot.moves().map(move => pot.gain(move) - slow_margin(pot.after(move))).max() else 0
}

// Who wins from here with perfect play.
pub type Favorite = first | second | neither

// This plays out every game, so it needs a short layout, but would see a mistake in the solver.
pub fn slow_favorite(game: Game) -> Favorite { favorite_given(game, slow_margin(game.pot)) }

// This trusts the solver, so it can take a larger pot, but would share the solver's mistakes.
pub fn solvers_favorite(edit solver: Solver, game: Game) -> Favorite {
  favorite_given(game, solver.margin(game.pot))
}

// `to_come` is the margin that the cook who's to move will add from here on.
fn favorite_given(game: Game, to_come: Int) -> Favorite {
  lead = game.lead(:first) + if game.to_move is :first { to_come } else { -to_come }
  if lead > 0 { :first } else if lead < 0 { :second } else { :neither }
}

// The number of the last turn that changed the favorite, given the favorite at each stage of a
// game.
pub fn last_change(favorites: [Favorite]) -> Int? {
  var found: Int? = none
  for number in 1..favorites.size {
    if favorites[number] != favorites[number - 1] { found = number }
  }

  found
}
