// Entering a cave, and the wait for a wild one.
import test_tabs { css, wait }
import ./driver {
  ask_for_wild, choose_cave, cloud, follow_link, heading, open_page, rain_on, saved_by, win_wild,
  years,
}
import ./progress { Progress }
import ./wild/name { Name }

with test_tabs

test "while a cave is being made the page says so, and no key plays the cave that was left" {
  tab = open_page()
  win_wild(tab, Name(:shallow, 7))
  before = saved_by(tab)
  for key in ["enter", "u", "r", "1", "h", "?"] { tab.press(key) }
  expect tab.is_visible("Making Shallow 8…") and tab.count(css(".cloud")) == 0
  expect tab.is_visible("Rain, stone and bats") and tab.address() == "/?wild=shallow-8"
  wait(500ms)
  expect not tab.is_visible("Making Shallow 8…") and years(tab) == "0"
  expect saved_by(tab) == Progress { ..before, current: "shallow-8" }
}

test "a choice that's made while a cave is awaited wins" {
  set_time_limit(120s)
  (later, title) = each(("", "First Drip"), ("6", "Abyss 6"))
  tab = open_page()
  ask_for_wild(tab, "Abyss", "5")
  expect tab.is_visible("Making Abyss 5…")
  if later == "" { choose_cave(tab, 1) } else { ask_for_wild(tab, "Abyss", later) }
  wait(10s)
  expect heading(tab).ends_with(title) and years(tab) == "0"
  tab.reload()
  wait(500ms)
  expect heading(tab).ends_with(title)
  follow_link(tab, "/")
  expect heading(tab).ends_with(title)
}

test "however a cave is entered, in any small window, its title and its clouds are in sight" {
  set_time_limit(120s)
  (width, height) = each((360, 640), (740, 360), (1000, 360))
  (way, saved) = each(("next", "[]"), ("list", "[]"), ("list", "[0,0,0,0,1,1]"))
  tab = open_page()
  tab.resize(width, height)
  tab.store(:local, "progress", `{"moves":{"turning-water":` + saved + "}}")
  rain_on(tab, if way == "next" { [1, 1, 1] } else { [1] })
  if way == "next" {
    tab.scroll_by(css("html"), 0.0, 2000.0)
    tab.click("Next cave")
  } else {
    tab.press_in("Hint", "c")
    tab.click(css(".caves button:nth-child(2)"))
  }

  expect tab.bounding_box(cloud(1)).y >= 0.0
  wait(500ms)
  expect tab.is_visible("The stones have met") == (saved != "[]")
  for box in tab.bounding_boxes(css("hgroup h2, .cloud")) {
    expect 0.0 <= box.y and box.y + box.height <= F64(height)
  }
}
