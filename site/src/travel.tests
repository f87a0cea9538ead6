// Links, the address, the wait for a wild cave, and Next cave.
import test_tabs { BrowserTab, css, wait }
import ./driver {
  choose_cave, figures, follow_hints, follow_link, heading, news, open_page, rain_on, saved_by,
  years,
}
import ./progress { Progress }
import ./wild/name { Name }

with test_tabs

fn win(tab: BrowserTab, name: Name) {
  follow_link(tab, "/?wild={name.id()}")
  _ = follow_hints(tab, name.par())
  expect news(tab).ends_with("It can't be done sooner.")
}

test "Next cave leads from the Cathedral to Shallow 1 and from 999 to 1, and the count stays" {
  set_time_limit(120s)
  tab = open_page()
  choose_cave(tab, 12)
  rain_on(tab, [1, 3, 3, 3, 2, 2, 2, 1, 4, 5, 5, 4, 4])
  expect figures(tab).ends_with("40 | 32 | 8") and tab.has_text(css(".news"), "won 1 of 12.")
  tab.press("enter")
  wait(500ms)
  expect heading(tab).ends_with("Shallow 1") and tab.address() == "/?wild=shallow-1"
  expect tab.count(css(".cloud")) == 3 and figures(tab).starts_with("0 of 2 | Open | 0 |")
  _ = follow_hints(tab, Name(:shallow, 1).par())
  tab.press("enter")
  wait(500ms)
  expect heading(tab).ends_with("Shallow 2")
  win(tab, Name(:abyss, 999))
  tab.click("Next cave")
  wait(500ms)
  expect heading(tab).ends_with("Abyss 1") and years(tab) == "0"
  choose_cave(tab, 12)
  expect tab.has_text(css(".news"), "won 1 of 12.") and tab.address() == "/"
}

test "while a cave is being made the page says so, and no key plays the cave that was left" {
  tab = open_page()
  win(tab, Name(:shallow, 7))
  before = saved_by(tab)
  for key in ["enter", "u", "r", "1", "h", "?"] { tab.press(key) }
  expect tab.is_visible("Making Shallow 8…") and tab.count(css(".cloud")) == 0
  expect tab.is_visible("Rain, stone and bats") and tab.address() == "/?wild=shallow-8"
  wait(500ms)
  expect not tab.is_visible("Making Shallow 8…") and years(tab) == "0"
  expect saved_by(tab) == Progress { ..before, current: "shallow-8" }
}
