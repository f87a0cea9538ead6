import ../rules/cave { Cell }
import ../rules/game { Game, replay }
import ../rules/solver { solve }
import ./choices { each_level }
import ./model { Model }
import ./walk { Pair, walk_from }

test "each cave can be won in its par, and in no fewer rains" {
  set_time_limit(120s)
  level = levels[each(0..levels.size)]
  expect Game(level.cave).outcome() == :growing
  moves = solve(Game(level.cave)) else panic("{level.title} can't be won")
  expect moves.size == level.par
  expect replay(level.cave, moves).outcome() == :won
}

test "each cave has its own id" {
  expect Set.of(levels.map(level => level.id)).size == levels.size
}

test "each column above the lowest chambers sends its water somewhere new" {
  cave = levels[each(0..levels.size)].cave
  expect cave.junctions.all(it => it.first != it.second or it.first == cave.river())
}

test "the Squeeze shuts the bats in though neither of its twin stones is a column" {
  game = replay(levels[5].cave, [1, 2])
  expect game.units_needed(5) == 1 and game.units_needed(6) == 1
  expect game.outcome() == :bats_shut_in
}

fn expect_same_position(game: Game, model: Model) {
  open = game.open_cells()
  for y in 0..game.cave.height {
    for x in 0..game.cave.width { expect open.has(Cell { x, y }) == model.is_open(x, y) }
  }

  expect game.outcome() == model.outcome()
  expect game.passage()?.size == model.way_length()
}

// These rains go on past the game's end, as the solver's do.
test "any rains leave the same cells, drain and outcome as the plain model" (presses: [u8; 16]) {
  set_time_limit(120s)
  level = levels[each(0..levels.size)]
  var game = Game(level.cave), model = Model(level.id)
  for press in presses[..Int(presses[15]) % 16] {
    crack = Int(press) % game.cave.cracks.size
    game.rain(crack)
    model.rain(crack)
    expect game.drained == model.drained
  }

  expect_same_position(game, model)
}

// The model alone steers this search, so it checks each par without the solver.
test "every position that a player can reach agrees with the plain model, and so does the par" {
  set_time_limit(300s)
  level = each_level(4)
  var walk = walk_from(Pair(level)), wins = List<Int>()
  while walk.next() is some(here) {
    Pair { game, model } = here
    expect_same_position(game, model)
    outcome = model.outcome()
    if outcome == :won { wins.push(game.moves.size) }
    if outcome != :growing { continue }

    expect game.cave.cracks.size == model.crack_count()
    for next in walk.go_on_from(here) { expect next.game.drained == next.model.drained }
  }

  expect wins.min() == level.par
}
