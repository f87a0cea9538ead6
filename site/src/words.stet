// The sentences that the page makes from a game.
import ./rules/game { Game }
import ./rules/solver { Hint }

const years_per_rain = 1000

pub const bat_warning = "It would shut the bats in!"
pub const shut_in = "The bats are shut in"

pub const way_to_free_bats =
  "No open cells join their roost to the sky. Undo a rain to let them out."

pub const won = "The stones have met"

pub const invitation =
  "Press a cloud to make it rain. The number over a spike counts the drips that it still needs."

pub fn rains(count: Int) -> Text { count.with_noun("rain", "rains") }

pub fn units(count: Int) -> Text { count.with_noun("unit", "units") }

pub fn years(rain_count: Int) -> Text { (rain_count * years_per_rain).with_commas() }

pub fn verdict(rain_count: Int, par: Int) -> Text {
  comparison = if rain_count <= par {
    "It can't be done sooner."
  } else {
    "It can be done in {years(par)}."
  }

  "It took {years(rain_count)} years, and the bats fly free. {comparison}"
}

pub fn tally(caves_won: Int, caves: Int) -> Text { "You've won {caves_won} of {caves}." }

pub fn standing(best: Int?, par: Int) -> Text {
  count = best else return "Not won yet"
  if count <= par { "★ Perfect in {rains(count)}" } else { "Won in {rains(count)}" }
}

pub fn forecast(game: Game, crack: Int) -> Text {
  var after = copy game
  after.rain(crack)
  (brought, drained) = (after.rained - game.rained, after.drained - game.drained)
  warning = if game.would_shut_bats_in(crack) { " {bat_warning}" } else { "" }
  "Crack {crack + 1} brings {units(brought)}: {brought - drained} for the stones, and {drained} for the river.{warning}"
}

pub fn falling(crack: Int) -> Text { "A thousand years of rain run down crack {crack + 1}…" }

pub fn second_tap(crack: Int) -> Text { "Tap cloud {crack + 1} again to make it rain." }

pub fn offer(dropped: Int) -> Text { "Restarted. Undo brings back {rains(dropped)}." }

pub fn advice(hint: Hint) -> Text {
  match hint {
    :rain_on(crack, to_go) => "Try crack {crack + 1}. You can win in {rains(to_go)} from here."
    :go_back(count) => "This cave can't be won from here. Undo {rains(count)}."
  }
}

// What the picture shows, for someone who can't see it.
pub fn describe(game: Game) -> Text {
  var sentences: List<Text> = ["A cross section of the cave."]
  for at, crack in game.cave.cracks {
    sentences.push("Crack {at + 1} leads to {name_at(game, crack.to)}.")
  }

  for at in 0..game.cave.junctions.size { sentences.push(describe_junction(game, at)) }

  sentences.push(describe_way_out(game))
  sentences.join(" ")
}

fn describe_way_out(game: Game) -> Text {
  passage = game.passage() else return "{shut_in}."
  names = game.stones_passed(passage).map(at => name_at(game, at))
  last = names.last() else return "The bats' way out passes no stone."
  earlier = if names.size == 1 { "" } else { "{names[..names.size - 1].join(", ")} and " }
  "The bats' way out passes {earlier}{last}."
}

fn describe_junction(game: Game, at: Int) -> Text {
  junction = game.cave.junctions[at]
  name = if junction.is_marked() { "Golden {junction.name}" } else { junction.name }
  (first, second) = (name_at(game, junction.first), name_at(game, junction.second))
  if junction.feature is :fork(_) { return "{name} forks to {first} and {second}." }
  if game.units_needed(at) == 0 { return "{name} is a column, and leads to {second}." }
  later = if junction.first == junction.second { "" } else { ", then to {second}" }
  "{name} needs {game.units_needed(at)}, and leads to {first}{later}."
}

// The name of a junction, or of the river that comes after the last.
fn name_at(game: Game, number: Int) -> Text {
  game.cave.junctions.get(number)?.name else "the river"
}
