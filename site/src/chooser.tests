import test_tabs { wait }
import ./driver { choose_cave, cloud, figures, first_standings, open_page, rain_on }

with test_tabs

test "the list keeps each cave's best win" {
  tab = open_page()
  rain_on(tab, [2, 1, 1, 1])
  expect first_standings(tab) == ["Won in 4 rains", "Not won yet"]
  tab.click("Restart")
  rain_on(tab, [1, 1, 1])
  tab.click("Restart")
  rain_on(tab, [2, 2, 1, 1, 1])
  expect first_standings(tab) == ["★ Perfect in 3 rains", "Not won yet"]
}

test "a rain that's falling stays in its own cave" {
  tab = open_page()
  tab.click(cloud(3))
  choose_cave(tab, 2)
  wait(6s)
  expect figures(tab) == "0 of 2 | Open | 0 | 6,000 | 0 | 0 | 0"
  choose_cave(tab, 1)
  expect figures(tab) == "0 of 2 | Open | 1,000 | 3,000 | 3 | 2 | 1"
}
