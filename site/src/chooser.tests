import test_tabs { css, wait }
import ./driver { choose_cave, cloud, figures, first_standings, news, open_page, rain_on }

with test_tabs

test "the list keeps each cave's best win" {
  tab = open_page()
  rain_on(tab, [2, 1, 1, 1])
  expect first_standings(tab) == ["Won in 4 rains", "Not won yet"]
  tab.click("Restart")
  rain_on(tab, [1, 1, 1])
  tab.click("Restart")
  rain_on(tab, [2, 2, 1, 1, 1])
  expect first_standings(tab) == ["★ Perfect in 3 rains", "Not won yet"]
  tab.click("Next cave")
  expect tab.texts(css("hgroup h2")) == ["Turning Water"]
  expect figures(tab) == "0 of 2 | Open | 0 | 6,000 | 0 | 0 | 0"
}

test "a rain that's falling stays in its own cave" {
  tab = open_page()
  tab.click(cloud(3))
  choose_cave(tab, 2)
  wait(6s)
  expect figures(tab) == "0 of 2 | Open | 0 | 6,000 | 0 | 0 | 0"
  choose_cave(tab, 1)
  expect figures(tab) == "0 of 2 | Open | 1,000 | 3,000 | 3 | 2 | 1"
}

test "the last of the twelve says how many are won" {
  tab = open_page()
  choose_cave(tab, 12)
  tab.click("Hint")
  expect news(tab).ends_with("You can win in 13 rains from here.")
  rain_on(tab, [1, 3, 3, 3, 2, 2, 2, 1, 4, 5, 5, 4, 4])
  expect tab.is_visible("You've won 1 of 12.")
}
