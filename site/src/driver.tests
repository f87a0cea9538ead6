// Helpers for the page's tests.
import json
import test_tabs { BoundingBox, BrowserTab, css, open_blank_tab, wait }
import ./caves/catalog { Level }
import ./caves/model { play_model }
import ./place { find_place }
import ./progress { Progress }
import ./wild/name { Name }

// Opens the page at a low frame rate, which makes long waits cheap.
pub fn open_page(
  has_touch_screen: Bool = false,
  address: Str = "/",
  browser: Str = "tab",
) -> BrowserTab {
  tab = open_blank_tab(browser: browser)
  if has_touch_screen { tab.add_touch_screen() }
  tab.set_frame_rate(4)
  tab.visit(address)
  wait(1s)
  tab
}

// Opens the page on a touch screen of 360 by 640.
pub fn open_phone(address: Str = "/", browser: Str = "tab") -> BrowserTab {
  tab = open_page(has_touch_screen: true, address: address, browser: browser)
  tab.resize(360, 640)
  tab
}

pub fn cloud(crack: Int) -> Text { css(".cloud[aria-label$='crack {crack}']") }

// Presses each of these clouds in turn, and waits for the last rain to end.
pub fn rain_on(tab: BrowserTab, cracks: [Int]) {
  for crack in cracks { tab.click(cloud(crack)) }
  wait(6s)
}

// The golden columns, the bats' way, the years, the par, and the ledger's three figures.
pub fn figures(tab: BrowserTab) -> Text { tab.texts(css(".panel dd")).join(" | ") }

// What `figures` should give after these rains, by the plain model.
pub fn figures_after(level: Level, moves: [Int]) -> Text {
  model = play_model(level.id, moves)
  [
    "{model.goals().count(is_column => is_column)} of {model.goals().size}",
    if model.outcome() == :bats_shut_in { "Closed" } else { "Open" },
    (moves.size * 1000).with_commas(),
    (level.par * 1000).with_commas(),
    "{model.kept + model.drained} | {model.kept} | {model.drained}",
  ].join(" | ")
}

pub fn news(tab: BrowserTab) -> Text { tab.texts(css(".news [role=status]")).join("") }

pub fn saved_by(tab: BrowserTab) -> Progress {
  json.decode<Progress>(tab.stored(:local, "progress") else "\{}")
}

// What Caves says of the first two caves.
pub fn first_standings(tab: BrowserTab) -> List<Text> {
  tab.click("Caves")
  standings = tab.texts(css(".caves small"))
  tab.click("Close")
  standings[..2]
}

// What Caves says of each wild cave that it lists.
pub fn wild_list(tab: BrowserTab) -> List<Text> {
  tab.click("Caves")
  (titles, standings) = (tab.texts(css(".wild li strong")), tab.texts(css(".wild li small")))
  tab.click("Close")
  List.filled_by(titles.size, at => "{titles[at]}: {standings[at]}")
}

pub fn choose_cave(tab: BrowserTab, number: Int) {
  tab.click("Caves")
  tab.click(css(".caves button:nth-child({number})"))
}

// Asks for a wild cave in Caves, and doesn't wait for it.
pub fn ask_for_wild(tab: BrowserTab, depth: Str, number: Str) {
  tab.click("Caves")
  tab.click(depth)
  tab.type("Number", number)
  tab.press_in("Number", "enter")
}

pub fn choose_wild(tab: BrowserTab, depth: Str, number: Int) {
  ask_for_wild(tab, depth, "{number}")
  wait(500ms)
}

pub fn choose_level(tab: BrowserTab, level: Level) {
  match find_place(level.id) else panic("no such cave") {
    :numbered(number) => choose_cave(tab, number + 1)
    :wild(name) => choose_wild(tab, name.depth.title, name.number)
  }
}

// Goes to an address, and waits for any wild cave to be made.
pub fn follow_link(tab: BrowserTab, address: Str) {
  tab.visit(address)
  wait(500ms)
}

// Reloads, and waits for any wild cave to be made.
pub fn reload(tab: BrowserTab) {
  tab.reload()
  wait(500ms)
}

// Presses Copy link or Copy game, and gives what it copied, from the path on.
pub fn copy_by(tab: BrowserTab, button: Str) -> Text {
  tab.click(button)
  link = tab.copied() else panic("nothing was copied")
  expect link.starts_with("http")
  "/?{link.cut_text("/?").1 else panic("the link has no query")}"
}

pub fn heading(tab: BrowserTab) -> Text { tab.texts(css("hgroup p, hgroup h2")).join(" | ") }

pub const bad_rains = "That link's rains can't be played."

// What the page says of the link that opened it.
pub fn notices(tab: BrowserTab) -> Text { tab.texts(css("header [role=alert]")).join(" | ") }

pub fn years(tab: BrowserTab) -> Text { tab.texts(css(".goals dd"))[2] }

// Rains where Hint says, this many times, and gives the cracks that it named.
pub fn follow_hints(tab: BrowserTab, count: Int) -> List<Int> {
  var cracks = List<Int>()
  for _ in 0..count {
    tab.press("h")
    advice = news(tab).strip_prefix("Try crack ") else panic("the hint names no crack")
    cracks.push(Int(advice[0] - '0'))
    tab.press(advice[..1])
  }

  wait(6s)
  cracks
}

// Opens a wild cave by its link, and wins it by the hints.
pub fn win_wild(tab: BrowserTab, name: Name) {
  follow_link(tab, "/?wild={name.id()}")
  _ = follow_hints(tab, name.par())
  expect news(tab).ends_with("It can't be done sooner.")
}

pub fn is_inside(inner: BoundingBox, outer: BoundingBox) -> Bool {
  (outer.x <= inner.x and inner.x + inner.width <= outer.x + outer.width)
    and (outer.y <= inner.y and inner.y + inner.height <= outer.y + outer.height)
}

// Whether all of an element is in a window of this size, without scrolling.
pub fn is_in_sight(tab: BrowserTab, target: Str, width: Int, height: Int) -> Bool {
  window = BoundingBox { x: 0.0, y: 0.0, width: F64(width), height: F64(height) }
  is_inside(tab.bounding_box(target), window)
}

pub fn warning_in_picture() -> Text { css(".stage p", text: "It would shut the bats in!") }

// Where these words can all be read in a window of this size, without scrolling.
pub fn find_in_sight(tab: BrowserTab, words: Str, width: Int, height: Int) -> BoundingBox? {
  window = BoundingBox { x: 0.0, y: 0.0, width: F64(width), height: F64(height) }
  tab.bounding_boxes(css("p, h3", text: words)).first_where(box => is_inside(box, window))
}
