// Which cloud is forecast, by a pointer, the focus or a hint. A finger's is in touch.tests.
import test_tabs { css, wait }
import ./driver { cloud, news, open_page, rain_on }
import ./pixels { Pixels }
import ./shapes/geometry { Point }

with test_tabs

test "pointing at a cloud shows what its rain would grow, until the pointer leaves" {
  tab = open_page()
  pixels = Pixels(tab)
  tab.hover(cloud(3))
  wait(1s)
  expect news(tab) == "Crack 3 brings 3 units: 2 for the stones, and 1 for the river."
  expect pixels.color(Point(22.3, 21.5)).b > 200

  // This cloud's one unit is spent in the upper chamber.
  tab.hover(cloud(2))
  wait(1s)
  expect news(tab) == "Crack 2 brings 1 unit: 1 for the stones, and 0 for the river."
  expect pixels.color(Point(18.3, 11.5)).b > 200 and pixels.color(Point(22.3, 21.5)).a == 0
  tab.hover(css("h1"))
  wait(1s)
  expect pixels.color(Point(18.3, 11.5)).a == 0
}

test "the forecast follows the focus, and warns of shutting the bats in" {
  tab = open_page()
  rain_on(tab, [3, 3])
  tab.focus(cloud(2))
  expect news(tab).ends_with("It would shut the bats in!")
  tab.focus(cloud(1))
  expect news(tab).ends_with("for the river.")
}

test "a hint doesn't hide the warning that a rain would shut the bats in" {
  tab = open_page()
  rain_on(tab, [3, 3])
  tab.click("Hint")
  place = tab.bounding_box("Hint")
  tab.hover(cloud(2))
  expect tab.bounding_box("Hint") == place
  expect news(tab).starts_with("This cave can't be won from here. Undo 1 rain.")
  expect news(tab).ends_with("It would shut the bats in!")
}

test "whatever keys have been pressed, the cloud in hand is forecast unless a hint is newer" {
  set_time_limit(300s)
  tab = open_page()
  tab.set_reduced_motion(true)
  wait(1s)
  rain_on(tab, [2])
  (before, after) = (each("h", "1", "u"), each("h", "1", "u", "r"))
  tab.press(before)
  if each(true, false) { tab.hover(cloud(3)) } else { tab.focus(cloud(3)) }
  expect news(tab).contains("Crack 3 brings 3 units")
  expect news(tab).starts_with("Try crack 1.") == (before == "h")
  tab.press("h")
  tab.press(after)

  // After "u" there's no rain left for a Restart to drop, so the hint stays.
  expect news(tab).starts_with(match (before, after) {
    (_, "h") | ("u", "r") => "Try crack 1."
    ("h", "r") => "Restarted. Undo brings back 1 rain. Crack 3 brings 3 units"
    ("1", "r") => "Restarted. Undo brings back 2 rains. Crack 3 brings 3 units"
    else => "Crack 3 brings 3 units"
  })
}
