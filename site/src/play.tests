import test_tabs { wait }
import ./driver { cloud, figures, news, open_page, rain_on }

with test_tabs

test "Undo in the middle of a rain takes back just that rain" {
  tab = open_page()
  rain_on(tab, [1])
  tab.click(cloud(2))
  wait(1s)
  tab.click("Undo")
  wait(6s)
  expect figures(tab) == "0 of 2 | Open | 1,000 | 3,000 | 3 | 2 | 1"
}

test "a press too many during the winning rain isn't played" {
  tab = open_page()
  rain_on(tab, [1, 1, 1, 3])
  expect figures(tab) == "2 of 2 | Open | 3,000 | 3,000 | 9 | 6 | 3"
}

test "a hint names the next rain, and goes once it's out of date" {
  tab = open_page()
  tab.click("Hint")
  expect news(tab) == "Try crack 1. You can win in 3 rains from here."
  tab.click(cloud(1))
  tab.click("Hint")
  expect news(tab) == "Try crack 1. You can win in 2 rains from here."
  tab.click("Undo")
  expect news(tab).starts_with("Press a cloud")
}

test "a hint says how far back a lost cave could still be won" {
  tab = open_page()
  rain_on(tab, [3, 3, 1])
  tab.click("Hint")
  expect news(tab) == "This cave can't be won from here. Undo 2 rains."
  rain_on(tab, [3])
  expect news(tab).ends_with("Undo a rain to let them out.")
  tab.click("Hint")
  expect news(tab).ends_with("Undo 3 rains.")
}
