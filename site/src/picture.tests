// The picture of every cave, read back from its pixels and compared with the plain model.
import test_tabs
import ./caves/catalog { levels }
import ./caves/model { Model }
import ./rules/bats
import ./rules/cave { Cell }
import ./rules/game { Game }
import ./rules/solver { solve }
import ./sight { Sight }

with test_tabs

fn expect_stones(sight: Sight, model: Model) {
  for words in model.legend.filter(words => words[1] == "drips") {
    name = words[0][0]
    (x, root) = model.find(name)
    stone = if words.has("marked") { 'G' } else { 'S' }
    var y = root + 1, seen = "", expected = ""
    while model.rows[y][x] != '#' {
      seen.push_char(sight.stone(x, y))
      expected.push_char(if model.is_open(x, y) { '.' } else { stone })
      y += 1
    }

    expect (words[0], seen, sight.tag(x, root))
      == (words[0], expected, some(model.gap(name).size / 2))
  }
}

fn is_near(cell: Cell, other: Cell, reach: Int) -> Bool {
  (cell.x - other.x).abs() <= reach and (cell.y - other.y).abs() <= reach
}

// The dotted line cuts corners, so it's looked for where the way runs straight. It must have left
// the `earlier` way, apart from where a bat could be.
fn expect_way(sight: Sight, way: [Cell], earlier: [Cell]) {
  for at in 1..way.size - 1 {
    (before, cell, after) = (way[at - 1], way[at], way[at + 1])
    if is_near(cell, way[0], 1) or is_near(before, after, 1) { continue }
    expect (cell, sight.has_trail(cell, before.y == after.y)) == (cell, true)
  }

  for cell in earlier.filter(cell => not way.any(other => is_near(cell, other, 1))) {
    expect not sight.has_trail(cell, true) and not sight.has_trail(cell, false)
  }
}

test "in every cave, the stones, their tags and the bats' way follow a whole winning game" {
  set_time_limit(300s)
  number = each(0..levels.size)
  sight = Sight(number)
  var game = Game(levels[number].cave), model = Model(levels[number].id), earlier = List<Cell>()
  moves = solve(game) else panic("it can't be won")
  for played in 0..=moves.size {
    way = game.passage() else panic("the bats are shut in")
    expect_stones(sight, model)
    expect_way(sight, way, earlier)
    crack = moves.get(played) else break
    sight.rain([crack])
    game.rain(crack)
    model.rain(crack)
    earlier = way
  }
}

// The fewest rains that shut the bats in.
fn find_burial(start: Game) -> Game {
  var queue = Deque<Game>(), seen = Set.of([start.deposits])
  queue.push_back(start)
  while queue.pop_front() is some(game) {
    if game.outcome() == :bats_shut_in { return game }
    if game.outcome() == :won { continue }
    for crack in 0..game.cave.cracks.size {
      var next = copy game
      next.rain(crack)
      if seen.add(next.deposits) { queue.push_back(next) }
    }
  }

  panic("no rains shut the bats in")
}

test "in every cave, when the bats are shut in, their way goes and just their cells turn red" {
  set_time_limit(300s)
  number = each(0..levels.size)
  start = Game(levels[number].cave)
  game = find_burial(start)
  sight = Sight(number)
  sight.rain(game.moves)
  reached = bats.steps_from(game.cave.roost, game.open_cells())

  // The sleeping bats hide the cells around their roost.
  for cell in game.open_cells() {
    if is_near(cell, game.cave.roost, 2) { continue }
    expect (cell, sight.is_red(cell)) == (cell, reached.has(cell))
  }

  expect_way(sight, [game.cave.roost], start.passage() else [])
}
