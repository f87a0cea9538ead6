// The picture of every cave, read back from its pixels and compared with the plain model.
import test_tabs { TestColor, wait }
import ./caves/catalog { levels }
import ./caves/choices { each_level }
import ./caves/model { Model, play_model }
import ./caves/walk { find_burial }
import ./driver { choose_cave, cloud, open_page, rain_on }
import ./pixels { Pixels, open_still }
import ./rules/bats
import ./rules/cave { Cell }
import ./rules/game { Game }
import ./rules/solver { solve }
import ./shapes/channels { lay_out }
import ./shapes/geometry { Point, along }

with test_tabs

fn expect_stones(pixels: Pixels, model: Model) {
  for words in model.legend.filter(words => words[1] == "drips") {
    name = words[0][0]
    (x, root) = model.find(name)
    stone = if words.has("marked") { 'G' } else { 'S' }
    var y = root + 1, expected = ""
    while model.rows[y][x] != '#' {
      expected.push_char(if model.is_open(x, y) { '.' } else { stone })
      y += 1
    }

    expect (words[0], pixels.stone(x, root + 1, expected.size), pixels.tag(x, root))
      == (words[0], expected, some(model.gap(name).size / 2))
  }
}

fn is_near(cell: Cell, other: Cell, reach: Int) -> Bool {
  (cell.x - other.x).abs() <= reach and (cell.y - other.y).abs() <= reach
}

// The dotted line cuts corners, so it's looked for where the way runs straight. It must have left
// the `earlier` way, apart from where a bat could be.
fn expect_way(pixels: Pixels, way: [Cell], earlier: [Cell]) {
  for at in 1..way.size - 1 {
    (before, cell, after) = (way[at - 1], way[at], way[at + 1])
    if is_near(cell, way[0], 1) or is_near(before, after, 1) { continue }
    expect (cell, pixels.trail(cell, before.y == after.y)) == (cell, :plain)
  }

  for cell in earlier.filter(cell => not way.any(other => is_near(cell, other, 1))) {
    expect pixels.trail(cell, true) == :absent and pixels.trail(cell, false) == :absent
  }
}

test "in every cave, the stones, their tags and the bats' way follow a whole winning game" {
  set_time_limit(300s)
  level = each_level(1)
  pixels = open_still(level)
  var game = Game(level.cave), model = Model(level.id), earlier = List<Cell>()
  moves = solve(game) else panic("it can't be won")
  for played in 0..=moves.size {
    way = game.passage() else panic("the bats are shut in")
    expect_stones(pixels, model)
    expect_way(pixels, way, earlier)
    crack = moves.get(played) else break
    pixels.rain([crack])
    game.rain(crack)
    model.rain(crack)
    earlier = way
  }
}

test "in every cave, when the bats are shut in, their way goes and just their cells turn red" {
  set_time_limit(300s)
  level = each_level(1)
  game = find_burial(level.cave)
  pixels = open_still(level)
  pixels.rain(game.moves)
  reached = bats.steps_from(game.cave.roost, game.open_cells())

  // The sleeping bats hide the cells around their roost.
  for cell in game.open_cells() {
    if is_near(cell, game.cave.roost, 2) { continue }
    expect (cell, pixels.is_red(cell)) == (cell, reached.has(cell))
  }

  expect_way(pixels, [game.cave.roost], Game(level.cave).passage() else [])
}

// What the plain model drains in the last of these rains.
fn drained_by_last(id: Str, moves: [Int]) -> Int {
  play_model(id, moves).drained - play_model(id, moves[..moves.size - 1]).drained
}

test "in every cave, the drains are drawn down to the river, and a forecast numbers what they take" {
  set_time_limit(300s)
  level = each_level(1)
  pixels = open_still(level)

  // Just before the winning rain, there are many columns and much drains.
  winning = solve(Game(level.cave)) else panic("it can't be won")
  moves = winning[..winning.size - 1]
  pixels.rain(moves)
  drains = lay_out(level.cave).filter(it => it.to == level.cave.river())
  backdrop = Pixels(pixels.tab, level, canvas: "#backdrop")
  for drain in drains {
    // In the Squeeze, the rim of one twin's mound crosses the other's drain.
    is_crossed = level.id == "squeeze" and drain.source == :both(5)
    expect drain.line[1..].count(point => not pixels.is_wet(point))
      == if is_crossed { 1 } else { 0 }
    expect backdrop.color(along(drain.line, 1.0).moved(0.0, 0.3)).b > 100
  }

  for crack in 0..level.cave.cracks.size {
    pixels.tab.focus(cloud(crack + 1))
    wait(500ms)
    numbered =
      drains.map(it => along(it.line, 0.35)).filter(at => pixels.is_wet(at.moved(0.4, 0.0)))
    expect numbered.sum(at => pixels.digit(at, 0.64) else panic("a label can't be read"))
      == drained_by_last(level.id, moves + [crack])
  }
}

test "each unit that drains is seen as a grain in the river, even when a column has turned it" {
  set_time_limit(300s)
  (level, pixels) = (levels[3], open_still(levels[3]))
  pixels.rain([0])
  pixels.tab.set_reduced_motion(false)
  wait(500ms)
  pixels.tab.press("1")

  // The water starts 4 rows over the ground and falls 10 rows a second, and the river is in row 27.
  wait(3500ms)
  expect drained_by_last(level.id, [0, 0]) == 3
  expect pixels.count_grains(27.6, 0.0, 34.0) == 3
}

// Whether the ink of a forecast's number shows in this square of the cave, which is 4 cells across.
fn has_number_near(pixels: Pixels, middle: Point) -> Bool {
  for step in 0..1600 {
    at = middle.moved(0.1 * F64(step % 40 - 20), 0.1 * F64(step / 40 - 20))
    if pixels.color(at) == TestColor { r: 11, g: 42, b: 60, a: 255 } { return true }
  }

  false
}

test "a spike's tag doesn't hide the forecast's number for a short channel" {
  set_time_limit(120s)
  tab = open_page()
  tab.resize(each(1280, 320), 640, pixel_ratio: 3.0)
  choose_cave(tab, 7)
  rain_on(tab, [3, 3])
  tab.focus(cloud(3))
  wait(500ms)

  // In the Ladder, this rain sends a unit through the three rows of rock between G and L.
  expect has_number_near(Pixels(tab, levels[6]), Point(29.5, 22.0))
}
