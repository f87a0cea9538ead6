// A game that came by a link, and what becomes of the visitor's own.
import random
import test_tabs { BrowserTab, css, wait }
import ./caves/model { play_model }
import ./driver {
  bad_rains, choose_cave, choose_wild, cloud, copy_by, figures, figures_after, find_in_sight,
  follow_link, heading, is_in_sight, news, notices, open_page, open_phone, rain_on, reload,
  saved_by, years,
}
import ./link { read_rains, write_rains }
import ./progress { Progress }
import ./wild/maker { make }
import ./wild/name { Name }

with test_tabs

const came_by_link = "This game came by a link."
const warned = "{came_by_link} Your own game is in Caves. A rain replaces it."

test "a link shows its game at once, to play on from, and a reload keeps what was played" {
  set_time_limit(120s)
  tab = open_page(address: "/?wild=deep-42&rains=11112")
  linked = figures(tab)
  expect heading(tab).ends_with("Deep 42") and news(tab).starts_with("Press a cloud")
  expect linked.starts_with("2 of 3 | Open | 5,000 |") and linked.ends_with("| 7 | 7 | 0")
  reload(tab)
  tab.click("Hint")
  expect news(tab) == "Try crack 4. You can win in 3 rains from here."
  tab.hover(cloud(4))
  expect tab.has_text(css(".news"), "Crack 4 brings 2 units")
  expect figures(tab) == linked and notices(tab) == came_by_link
  tab.click(cloud(4))
  expect notices(tab) == "" and tab.address() == "/?wild=deep-42"
  wait(6s)
  played = figures(tab)
  expect years(tab) == "6,000" and played.ends_with("| 9 | 9 | 0")
  reload(tab)
  expect figures(tab) == played and notices(tab) == ""
}

test "on a phone, a lost game is all in sight, and Undo takes back its rains one at a time" {
  set_time_limit(120s)
  tab = open_phone(address: "/?wild=abyss-999&rains=1444")
  expect tab.is_visible("The bats are shut in") and notices(tab) == came_by_link
  expect find_in_sight(tab, "The bats are shut in", 360, 640) is not none
  expect figures(tab) == "2 of 4 | Closed | 4,000 | 11,000 | 11 | 9 | 2"
  for target in ["Copy link", "Copy game", css(".linked"), css("#cave")] {
    expect is_in_sight(tab, target, 360, 640)
  }

  picture = tab.bounding_box(css("#cave"))
  expect copy_by(tab, "Copy link") == "/?wild=abyss-999"
  tab.tap("Undo")
  expect figures(tab).ends_with("| Open | 3,000 | 11,000 | 8 | 7 | 1")
  expect tab.address() == "/?wild=abyss-999&rains=144"
  tab.tap("Hint")
  expect find_in_sight(tab, "Try crack 2. You can win in 8 rains from here.", 360, 640) is not none
  expect notices(tab) == came_by_link and is_in_sight(tab, css(".linked"), 360, 640)
  expect tab.bounding_box(css("#cave")) == picture
  expect copy_by(tab, "Copy game") == "/?wild=abyss-999&rains=144"
  reload(tab)
  expect years(tab) == "3,000"
  tab.tap("Undo")
  expect years(tab) == "2,000"
  follow_link(tab, "/?wild=abyss-999")
  expect years(tab) == "0"
}

// The visitor has two rains and a record in Shallow 7, and a rain in the Ladder.
fn open_with_own_game() -> BrowserTab {
  tab = open_page()
  tab.store(
    :local,
    "progress",
    `{"current":"shallow-7","moves":{"shallow-7":[2,0],"ladder":[2]},"best":{"shallow-7":9}}`,
  )
  tab
}

test "looking at a link's game, even a win, changes no rains or record" {
  set_time_limit(120s)
  tab = open_with_own_game()
  before = saved_by(tab)
  follow_link(tab, "/?wild=shallow-7&rains=11112")
  expect tab.is_visible("The stones have met") and notices(tab) == warned

  // This rain is refused, since the game has ended.
  tab.press("1")
  tab.hide()
  tab.show()
  expect copy_by(tab, "Copy game") == "/?wild=shallow-7&rains=11112" and notices(tab) == warned
  tab.click("Next cave")
  expect notices(tab) == "" and tab.address() == "/?wild=shallow-8"
  wait(500ms)
  expect years(tab) == "0" and saved_by(tab) == Progress { ..before, current: "shallow-8" }

  for (rains, said) in [("1", warned), ("31", came_by_link), ("14", bad_rains)] {
    follow_link(tab, "/?wild=shallow-7&rains={rains}")
    tab.press("h")
    expect notices(tab) == said and saved_by(tab) == before
  }
}

test "the plain link, the plain address and Caves all lead back to the visitor's own game" {
  set_time_limit(120s)
  tab = open_with_own_game()
  for address in [some("/?wild=shallow-7"), "/", none] {
    follow_link(tab, "/?wild=shallow-7&rains=111")
    expect years(tab) == "3,000"
    if address is some(plain) { follow_link(tab, plain) } else { choose_wild(tab, "Shallow", 7) }
    expect years(tab) == "2,000" and notices(tab) == "" and tab.address() == "/?wild=shallow-7"
  }
}

test "only a rain makes a link's game the visitor's own" {
  set_time_limit(120s)
  tab = open_with_own_game()

  // Each has the keys, the saved rains and record, and the years and notices after a reload.
  cases: List<(Text, List<Int>, Int, Text, Text)> = [
    ("2", [0, 0, 0, 0, 1], 5, "5,000", ""),
    ("u", [2, 0], 9, "3,000", warned),
    ("r", [2, 0], 9, "2,000", ""),
    ("ru", [2, 0], 9, "4,000", warned),
    ("uuuuu", [2, 0], 9, "2,000", ""),
    ("r2", [1], 9, "1,000", ""),
  ]
  (keys, moves, best, gone_by, said) = cases[each(0..cases.size)]
  var expected = saved_by(tab)
  expected.moves["shallow-7"] = moves
  expected.best["shallow-7"] = best
  follow_link(tab, "/?wild=shallow-7&rains=1111")
  for key in keys.chars { tab.press("{key}") }
  expect notices(tab) == (if keys.has('2') { "" } else { warned }) and saved_by(tab) == expected
  reload(tab)
  expect years(tab) == gone_by and notices(tab) == said
}

test "Restart and Undo on a friend's game leave my seven rains, until I rain" {
  set_time_limit(120s)
  other = open_page(address: "/?wild=deep-42")
  rain_on(other, [1, 1, 1, 1, 2, 4, 4])
  tab = open_page(address: "/?wild=deep-42&rains=11")
  expect years(tab) == "2,000" and notices(tab) == warned
  steps = [("Restart", "0", ""), ("Undo", "2,000", "&rains=11"), ("Undo", "1,000", "&rains=1")]
  for (button, gone_by, rains) in steps {
    tab.click(button)
    wait(500ms)
    expect (years(tab), years(other)) == (gone_by, "7,000") and notices(tab) == warned
    expect tab.address() == "/?wild=deep-42{rains}"
  }

  if each(true, false) {
    choose_wild(tab, "Deep", 42)
    expect years(tab) == "7,000" and figures(tab).ends_with("| 11 | 11 | 0")
  } else {
    rain_on(tab, [2])
    expect notices(tab) == "" and tab.address() == "/?wild=deep-42"
    played = figures(tab)
    expect years(tab) == "2,000" and played.ends_with("| 4 | 4 | 0")
    reload(tab)
    expect figures(tab) == played and figures(other) == played
  }
}

test "a friend's win earns no star by Restart and Undo, but does by a rain of my own" {
  set_time_limit(120s)
  tab = open_page(address: "/?wild=shallow-7&rains=11112")
  for button in ["Restart", "Undo"] { tab.click(button) }
  expect tab.is_visible("The stones have met") and figures(tab).ends_with("| 11 | 9 | 2")
  expect saved_by(tab) == Progress { current: "shallow-7" }
  tab.click("Caves")
  expect tab.texts(css(".wild li")).is_empty()
  tab.press("escape")
  tab.click("Undo")
  expect figures(tab).ends_with("| 8 | 6 | 2")
  rain_on(tab, [2])
  tab.click("Caves")
  expect tab.texts(css(".wild li")) == ["Shallow 7 ★ Perfect in 5 rains"]
}

test "a link's game outlasts another tab's play elsewhere, and gives way to its play here" {
  set_time_limit(120s)
  other = open_page(address: "/?wild=shallow-7")
  rain_on(other, [3])
  tab = open_page(address: "/?wild=shallow-7&rains=111")
  expect (years(tab), years(other)) == ("3,000", "1,000")
  choose_cave(other, 1)
  rain_on(other, [1])
  choose_wild(other, "Shallow", 7)
  expect (years(tab), years(other)) == ("3,000", "1,000") and notices(tab) == warned
  rain_on(other, [1])
  expect (years(tab), years(other)) == ("2,000", "2,000")
  expect notices(tab) == "" and tab.address() == "/?wild=shallow-7"

  follow_link(tab, "/?wild=shallow-7&rains=111")
  rain_on(tab, [1])
  expect (years(tab), years(other)) == ("4,000", "4,000")
}

test "another tab's rain ends the offer to undo a Restart of a link's game" {
  set_time_limit(120s)
  other = open_page(address: "/?wild=deep-42")
  rain_on(other, [4])
  tab = open_page(address: "/?wild=deep-42&rains=11")
  tab.click("Restart")
  expect news(tab) == "Restarted. Undo brings back 2 rains."
  rain_on(other, [3])
  expect years(tab) == "2,000" and figures(tab).ends_with("| 6 | 5 | 1")
  expect notices(tab) == "" and news(tab).starts_with("Press a cloud")
  tab.click("Undo")
  wait(500ms)
  for it in [tab, other] {
    expect years(it) == "1,000" and figures(it).ends_with("| 2 | 2 | 0")
  }
}

test "a finger's choice outlasts Undo in a link's game, and only its second tap saves that" {
  tab = open_page(has_touch_screen: true, address: "/?wild=deep-42&rains=11112")
  forecast = "Crack 4 brings 2 units: 2 for the stones, and 0 for the river. Tap cloud 4 again to make it rain."
  tab.tap(cloud(4))
  expect news(tab) == forecast
  tab.tap("Undo")
  expect years(tab) == "4,000" and figures(tab).ends_with("| 4 | 4 | 0")
  expect news(tab) == forecast and saved_by(tab).moves.is_empty()
  tab.tap(cloud(4))
  wait(6s)
  expect years(tab) == "5,000" and figures(tab).ends_with("| 6 | 6 | 0")
  expect saved_by(tab).moves.get("deep-42") == [0, 0, 0, 0, 3]
}

test "on a phone, no notice of a link moves the clouds when a rain ends it" {
  set_time_limit(120s)
  tab = open_with_own_game()
  tab.resize(each(320, 360), 640)
  for rains in ["11", "14"] {
    follow_link(tab, "/?wild=shallow-7&rains={rains}")
    picture = tab.bounding_box(css("#cave"))
    expect notices(tab) != ""
    tab.press("1")
    expect notices(tab) == "" and tab.bounding_box(css("#cave")) == picture
  }
}

// A rain is tried only once the game has ended, where it's refused.
test "whatever is done with a link's game short of a rain, it's shown and addressed but not saved" {
  set_time_limit(300s)
  (seed, rains) = each((0, "11112"), (1, "22"), (2, "313"))
  (level, other) = (make(Name(:shallow, 7)), open_with_own_game())
  follow_link(other, "/?wild=shallow-7")
  before = saved_by(other)
  tab = open_page(address: "/?wild=shallow-7&rains={rains}")
  var rng = random.new(seed), shown = read_rains(rains) else [], dropped = List<Int>()
  for _ in 0..30 {
    step = ["u", "u", "r", "r", "h", "1", "open", "wake"][rng.below(8)]
    match step {
      "u" => if shown.pop() is none { shown = replace(edit dropped, []) }
      "r" => if not shown.is_empty() { dropped = replace(edit shown, []) }
      "1" => if play_model("shallow-7", shown).outcome() == :growing { continue }
      else => {}
    }

    if step == "open" {
      dropped = []
      if shown.is_empty() { shown = read_rains(rains) else [] }
      follow_link(tab, "/?wild=shallow-7&rains={write_rains(shown)}")
    } else if step == "wake" {
      tab.hide()
      tab.show()
    } else {
      tab.press(step)
    }

    wait(250ms)
    expect saved_by(tab) == before and years(other) == "2,000"
    expect figures(tab) == figures_after(level, shown)
    expect notices(tab) == if shown == [2, 0] { came_by_link } else { warned }
    expect tab.address()
      == "/?wild=shallow-7" + if shown.is_empty() { "" } else { "&rains={write_rains(shown)}" }
  }
}

test "the address follows Undo and Restart with no scroll, no move of the focus and no step for Back" {
  tab = open_page()
  tab.resize(360, 640)
  follow_link(tab, "/?wild=shallow-7&rains=111")
  tab.scroll_by(css("html"), 0.0, 100.0)
  wait(500ms)
  picture = tab.bounding_box(css("#cave"))
  tab.focus("Undo")
  for key in ["enter", "r", "enter"] {
    tab.press(key)
    wait(500ms)
    expect tab.is_focused("Undo") and tab.bounding_box(css("#cave")) == picture
  }

  expect tab.address() == "/?wild=shallow-7&rains=11"
  tab.back()
  expect not tab.address().contains("rains")
}
