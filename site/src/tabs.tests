// Two tabs, which share what's saved.
import test_tabs { wait }
import ./caves/catalog { levels }
import ./driver {
  choose_cave, cloud, figures, figures_after, first_standings, follow_hints, heading, news,
  open_page, rain_on, saved_by, years,
}
import ./progress { Progress }

with test_tabs

test "two tabs play two caves at once, and both wins are kept" {
  (one, other) = (open_page(), open_page())
  choose_cave(other, 2)
  for crack in [1, 1, 1] {
    one.click(cloud(crack))
    other.click(cloud(crack))
  }

  rain_on(other, [1, 2, 2])
  expect figures(one) == "2 of 2 | Open | 3,000 | 3,000 | 9 | 6 | 3"
  expect first_standings(one) == ["★ Perfect in 3 rains", "★ Perfect in 6 rains"]
}

test "two tabs share a wild cave's game, and a reload stays there wherever the other goes" {
  set_time_limit(120s)
  (one, other) = (open_page(address: "/?wild=deep-42"), open_page(address: "/?wild=deep-42"))
  _ = follow_hints(one, 2)
  expect (years(one), years(other)) == ("2,000", "2,000")
  other.click("Restart")
  expect (years(one), years(other)) == ("0", "0")
  other.click("Undo")
  expect (years(one), years(other)) == ("2,000", "2,000")
  choose_cave(other, 1)
  rain_on(other, [1])
  one.reload()
  wait(500ms)
  expect heading(one).ends_with("Deep 42") and years(one) == "2,000"
  expect heading(other).ends_with("First Drip") and years(other) == "1,000"
}

test "a tab that was left open doesn't erase the rains that were played in another" {
  (one, other) = (open_page(), open_page())
  rain_on(one, [1, 2])
  other.press("3")
  one.reload()
  expect figures(one) == figures_after(levels[0], [0, 1, 2])
}

test "a hint goes when another tab plays its cave, and stays when it plays a different one" {
  (one, other) = (open_page(), open_page())
  one.click("Hint")
  other.press("1")
  expect news(one).starts_with("Press a cloud")
  one.click("Hint")
  choose_cave(other, 2)
  other.press("1")
  expect news(one) == "Try crack 1. You can win in 2 rains from here."
}

test "a falling rain goes on through another cave's save, and ends if another tab undoes it" {
  (one, other) = (open_page(), open_page())
  choose_cave(other, 2)
  one.press("1")
  other.press("1")
  expect news(one).starts_with("A thousand years")
  choose_cave(other, 1)
  other.press("u")
  wait(6s)
  expect figures(one) == figures_after(levels[0], [])
}

test "a tab that slept through another's rains shows them when it wakes" {
  tab = open_page()
  tab.hide()
  tab.store(:local, "progress", `{"moves":{"first-drip":[0,1]}}`, is_heard: false)
  tab.show()
  expect figures(tab) == figures_after(levels[0], [0, 1])
}

test "entering a cave keeps rains that this tab hadn't heard of, and ones that can't be played" {
  tab = open_page()
  rains = `"moves":{"turning-water":[0,0],"night-flight":[1,7,0],"first-drip":[0,0,0]}`
  tab.store(:local, "progress", "\{{rains}}", is_heard: false)
  before = saved_by(tab)
  visits: List<(Int, List<Int>)> = [(1, [0, 0]), (2, [1]), (3, []), (0, [0, 0, 0])]
  for (number, moves) in visits {
    choose_cave(tab, number + 1)
    expect figures(tab) == figures_after(levels[number], moves)
    expect saved_by(tab) == Progress { ..before, current: levels[number].id }
  }
}

test "another tab's rain ends the offer" {
  (one, other) = (open_page(), open_page())
  rain_on(one, [1, 1])
  one.click("Restart")
  rain_on(other, [2])
  for tab in [one, other] { expect figures(tab).ends_with("1,000 | 3,000 | 1 | 1 | 0") }
  one.click("Undo")
  for tab in [one, other] {
    expect figures(tab).ends_with("Open | 0 | 3,000 | 0 | 0 | 0") and tab.is_disabled("Undo")
  }
}

test "neither a second R nor Undo overwrites a rain that this tab hasn't heard of yet" {
  tab = open_page()
  for key in ["1", "1", "r"] { tab.press(key) }
  tab.store(:local, "progress", `{"moves":{"first-drip":[1]}}`, is_heard: false)
  for key in ["r", "u"] { tab.press(key) }
  expect figures(tab).ends_with("1,000 | 3,000 | 1 | 1 | 0")
  tab.reload()
  expect figures(tab).ends_with("1,000 | 3,000 | 1 | 1 | 0")
}
