// Undo after a Restart.
import test_tabs { wait }
import ./driver { choose_cave, cloud, figures, news, open_page, rain_on }

with test_tabs

test "Undo brings back the twelve rains that a slip on R dropped, and saves them" {
  tab = open_page()
  choose_cave(tab, 12)
  rain_on(tab, [1, 3, 3, 3, 2, 2, 2, 1, 4, 5, 5, 4])
  expect figures(tab) == "3 of 4 | Open | 12,000 | 13,000 | 39 | 31 | 8"
  for _ in 0..2 { tab.press("r") }
  expect figures(tab) == "0 of 4 | Open | 0 | 13,000 | 0 | 0 | 0"
  expect tab.is_enabled("Undo")
  expect news(tab).starts_with("Restarted. Undo brings back 12 rains.")
  tab.press("u")
  tab.reload()
  expect figures(tab) == "3 of 4 | Open | 12,000 | 13,000 | 39 | 31 | 8"
  tab.press("4")
  wait(6s)
  expect figures(tab) == "4 of 4 | Open | 13,000 | 13,000 | 40 | 32 | 8"
  expect news(tab).starts_with("The stones have met")
}

test "a falling rain comes back as ended, after a hint and a forecast, but not after a new rain" {
  tab = open_page()
  for key in ["1", "1", "r"] { tab.press(key) }
  expect news(tab) == "Restarted. Undo brings back 2 rains."
  tab.hover(cloud(2))
  tab.click("Hint")
  tab.click("Undo")
  expect figures(tab).ends_with("2,000 | 3,000 | 6 | 4 | 2")
  tab.click("Undo")
  expect figures(tab).ends_with("1,000 | 3,000 | 3 | 2 | 1")
  tab.click("Restart")
  expect news(tab) == "Restarted. Undo brings back 1 rain."
  rain_on(tab, [2])
  tab.click("Undo")
  expect figures(tab).ends_with("Open | 0 | 3,000 | 0 | 0 | 0") and tab.is_disabled("Undo")
}
