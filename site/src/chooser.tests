import test_tabs
import ./driver { first_standings, open_page, rain_on }

with test_tabs

test "the list keeps each cave's best win" {
  tab = open_page()
  rain_on(tab, [2, 1, 1, 1])
  expect first_standings(tab) == ["Won in 4 rains", "Not won yet"]
  tab.click("Restart")
  rain_on(tab, [1, 1, 1])
  tab.click("Restart")
  rain_on(tab, [2, 2, 1, 1, 1])
  expect first_standings(tab) == ["★ Perfect in 3 rains", "Not won yet"]
}
