// The picture of every cave, read back from its pixels and compared with the plain model.
import test_tabs
import ./caves/catalog { levels }
import ./caves/model { Model }
import ./rules/game { Game }
import ./rules/solver { solve }
import ./sight { Sight }

with test_tabs

fn expect_stones(sight: Sight, model: Model) {
  for words in model.legend.filter(words => words[1] == "drips") {
    name = words[0][0]
    (x, root) = model.find(name)
    stone = if words.has("marked") { 'G' } else { 'S' }
    var y = root + 1, seen = "", expected = ""
    while model.rows[y][x] != '#' {
      seen.push_char(sight.stone(x, y))
      expected.push_char(if model.is_open(x, y) { '.' } else { stone })
      y += 1
    }

    expect (words[0], seen, sight.tag(x, root))
      == (words[0], expected, some(model.gap(name).size / 2))
  }
}

test "in every cave, the stones and their tags follow a whole winning game" {
  set_time_limit(300s)
  number = each(0..levels.size)
  sight = Sight(number)
  var model = Model(levels[number].id)
  expect_stones(sight, model)
  for crack in solve(Game(levels[number].cave)) else panic("it can't be won") {
    sight.rain([crack])
    model.rain(crack)
    expect_stones(sight, model)
  }
}
