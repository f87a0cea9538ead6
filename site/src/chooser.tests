import test_tabs { BrowserTab, wait }
import ./caves/catalog { levels }
import ./caves/model { Model }
import ./driver { choose_cave, first_standings, open_page, rain_on }
import ./pixels { Pixels }
import ./rules/cave { Cell }
import ./shapes/geometry { center }

with test_tabs

test "the list keeps each cave's best win" {
  tab = open_page()
  rain_on(tab, [2, 1, 1, 1])
  expect first_standings(tab) == ["Won in 4 rains", "Not won yet"]
  tab.click("Restart")
  rain_on(tab, [1, 1, 1])
  tab.click("Restart")
  rain_on(tab, [2, 2, 1, 1, 1])
  expect first_standings(tab) == ["★ Perfect in 3 rains", "Not won yet"]
}

// The stones that fill some of their untouched gap in a cave's small picture, and whether they fill
// all of it. Stone is much brighter than the air, even in a golden glow.
fn grown_in_list(tab: BrowserTab, number: Int) -> List<(Text, Bool)> {
  level = levels[number - 1]
  pixels = Pixels(tab, level, canvas: ".caves button:nth-child({number}) canvas")
  model = Model(level.id)
  model.legend.filter(words => words[1] == "drips").filter_map(words => {
    (x, gap) = (model.find(words[0][0]).0, model.gap(words[0][0]))
    filled = gap.count(y => pixels.color(center(Cell { x, y })).r > 150)
    if filled == 0 { none } else { some((copy words[0], filled == gap.size)) }
  })
}

test "a cave's small picture has its golden columns once it's won, and never shows its rains" {
  tab = open_page()
  tab.resize(1280, 720, pixel_ratio: 3.0)
  rain_on(tab, [1, 1, 1])
  tab.click("Restart")
  choose_cave(tab, 2)
  rain_on(tab, [1, 1])
  tab.click("Caves")
  wait(500ms)
  expect grown_in_list(tab, 1) == [("A", true), ("C", true)]
  expect grown_in_list(tab, 2).is_empty()
}
