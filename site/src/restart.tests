// Undo after a Restart.
import test_tabs { wait }
import ./driver { choose_cave, figures, news, open_page, rain_on }

with test_tabs

test "Undo brings back the twelve rains that a slip on R dropped, and saves them" {
  tab = open_page()
  choose_cave(tab, 12)
  rain_on(tab, [1, 3, 3, 3, 2, 2, 2, 1, 4, 5, 5, 4])
  expect figures(tab) == "3 of 4 | Open | 12,000 | 13,000 | 39 | 31 | 8"
  for _ in 0..2 { tab.press("r") }
  expect figures(tab) == "0 of 4 | Open | 0 | 13,000 | 0 | 0 | 0"
  expect tab.is_enabled("Undo")
  expect news(tab).starts_with("Restarted. Undo brings back 12 rains.")
  tab.press("u")
  tab.reload()
  expect figures(tab) == "3 of 4 | Open | 12,000 | 13,000 | 39 | 31 | 8"
  tab.press("4")
  wait(6s)
  expect figures(tab) == "4 of 4 | Open | 13,000 | 13,000 | 40 | 32 | 8"
  expect news(tab).starts_with("The stones have met")
}
