import test_tabs { css, wait }
import ./driver { cloud, figures, heading, news, open_page, rain_on }

with test_tabs

test "three rains win the first cave, and the figures follow" {
  tab = open_page()
  expect figures(tab) == "0 of 2 | Open | 0 | 3,000 | 0 | 0 | 0"
  rain_on(tab, [1])
  expect figures(tab) == "0 of 2 | Open | 1,000 | 3,000 | 3 | 2 | 1"
  rain_on(tab, [1, 1])
  expect figures(tab) == "2 of 2 | Open | 3,000 | 3,000 | 9 | 6 | 3"
  expect news(tab)
    == "The stones have met It took 3,000 years, and the bats fly free. It can't be done sooner."
  expect tab.attribute(cloud(1), "aria-disabled") == "true"
}

test "the README's first game goes as it says, by a mouse, the keys or a finger" {
  way = each("mouse", "keys", "finger")
  tab = open_page(has_touch_screen: way == "finger")
  if way == "finger" { tab.tap(cloud(1)) } else { tab.hover(cloud(1)) }
  expect news(tab).starts_with("Crack 1 brings 3 units: 2 for the stones, and 1 for the river.")
  for _ in 0..3 {
    match way {
      "mouse" => tab.click(cloud(1))
      "keys" => tab.press("1")
      else => tab.tap(cloud(1))
    }
  }

  wait(6s)
  expect news(tab)
    == "The stones have met It took 3,000 years, and the bats fly free. It can't be done sooner."
  tab.press("enter")
  expect heading(tab).ends_with("Turning Water")
}

test "a slower win says what's possible" {
  tab = open_page()
  rain_on(tab, [2, 1, 1, 1])
  expect news(tab).ends_with("It took 4,000 years, and the bats fly free. It can be done in 3,000.")
}

test "the golden columns don't win while the bats are shut in, and Undo lets them out" {
  tab = open_page()
  rain_on(tab, [3, 3, 1, 1, 1])
  expect figures(tab) == "2 of 2 | Closed | 5,000 | 3,000 | 15 | 10 | 5"
  expect news(tab).starts_with("The bats are shut in")
  tab.click("Undo")
  expect figures(tab) == "0 of 2 | Open | 4,000 | 3,000 | 12 | 8 | 4"
  tab.click("Restart")
  expect figures(tab) == "0 of 2 | Open | 0 | 3,000 | 0 | 0 | 0"
  expect tab.is_enabled("Undo") and tab.is_disabled("Restart")
}

test "the page fits a phone" {
  tab = open_page()
  tab.resize(360, 740)
  rain_on(tab, [1, 1, 1])
  expect news(tab).starts_with("The stones have met")
  expect not tab.overflows_horizontally(css("html"))
}

test "keys play the game, apart from a crack that isn't there, a held key, or one after the end" {
  tab = open_page()
  for key in ["2", "r", "4", "3", "u"] { tab.press(key) }
  tab.key_down("1")
  tab.key_repeat("1")
  tab.key_up("1")
  tab.press("h")
  expect news(tab) == "Try crack 1. You can win in 2 rains from here."
  for key in ["1", "1", "2", "2"] { tab.press(key) }
  wait(6s)
  expect figures(tab) == "2 of 2 | Open | 3,000 | 3,000 | 9 | 6 | 3"
  expect tab.is_focused("Next cave")
}

test "the page survives random use" {
  set_time_limit(120s)
  open_page().run_random_steps(60)
}
