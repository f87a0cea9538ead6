// A win's news, and going on from it by Next cave.
import test_tabs { BoundingBox, BrowserTab, css, wait }
import ./caves/catalog { Level, levels }
import ./driver {
  choose_cave, choose_level, cloud, figures, follow_hints, heading, is_in_sight, news, open_page,
  rain_on, win_wild, years,
}
import ./rules/game { Game }
import ./rules/solver { solve }
import ./shapes/frame { fit }
import ./shapes/geometry { center }
import ./wild/maker { make }
import ./wild/name { Name }

with test_tabs

test "Next cave opens the next of the twelve, even after a slow win" {
  tab = open_page()
  rain_on(tab, [2, 2, 1, 1, 1])
  tab.click("Next cave")
  expect tab.texts(css("hgroup h2")) == ["Turning Water"]
  expect figures(tab) == "0 of 2 | Open | 0 | 6,000 | 0 | 0 | 0"
}

test "the last of the twelve says how many are won" {
  tab = open_page()
  choose_cave(tab, 12)
  tab.click("Hint")
  expect news(tab).ends_with("You can win in 13 rains from here.")
  rain_on(tab, [1, 3, 3, 3, 2, 2, 2, 1, 4, 5, 5, 4, 4])
  expect tab.is_visible("You've won 1 of 12.")
}

test "Next cave leads from the Cathedral to Shallow 1 and from 999 to 1, and the count stays" {
  set_time_limit(120s)
  tab = open_page()
  choose_cave(tab, 12)
  rain_on(tab, [1, 3, 3, 3, 2, 2, 2, 1, 4, 5, 5, 4, 4])
  expect figures(tab).ends_with("40 | 32 | 8") and tab.has_text(css(".news"), "won 1 of 12.")
  tab.press("enter")
  wait(500ms)
  expect heading(tab).ends_with("Shallow 1") and tab.address() == "/?wild=shallow-1"
  expect tab.count(css(".cloud")) == 3 and figures(tab).starts_with("0 of 2 | Open | 0 |")
  _ = follow_hints(tab, Name(:shallow, 1).par())
  tab.press("enter")
  wait(500ms)
  expect heading(tab).ends_with("Shallow 2")
  win_wild(tab, Name(:abyss, 999))
  tab.click("Next cave")
  wait(500ms)
  expect heading(tab).ends_with("Abyss 1") and years(tab) == "0"
  choose_cave(tab, 12)
  expect tab.has_text(css(".news"), "won 1 of 12.") and tab.address() == "/"
}

test "a win leaves the picture where it was, with Next cave in sight and Enter leading on" {
  (width, height) = each((360, 640), (740, 360))
  tab = open_page()
  tab.resize(width, height)
  picture = tab.bounding_box(css("#cave"))
  for _ in 0..3 { tab.press("1") }
  wait(6s)
  expect tab.bounding_box(css("#cave")) == picture
  expect is_in_sight(tab, "Next cave", width, height)
  tab.press("enter")
  expect tab.texts(css("hgroup h2")) == ["Turning Water"]
}

// The mouth, and the three cells on each side of it.
fn around_mouth(tab: BrowserTab, level: Level) -> BoundingBox {
  (cave, picture) = (level.cave, tab.bounding_box(css("#cave")))
  framing = fit(cave, picture.width, picture.height)
  (corner, side) = (framing.to_pixels(center(cave.mouth).moved(-3.5, -3.5)), 7.0 * framing.scale)
  BoundingBox { x: picture.x + corner.x, y: picture.y + corner.y, width: side, height: side }
}

test "in any window, however it's scrolled, a win moves nothing and is in sight, clear of the mouth" {
  set_time_limit(300s)

  // The Squeeze has the longest lesson, and the Cathedral has the longest news.
  level = each(levels[0], levels[5], levels[11], make(Name(:abyss, 999)))
  winning = solve(Game(level.cave)) else panic("it can't be won")
  last = winning.size - 1
  tab = open_page()
  tab.set_reduced_motion(true)
  choose_level(tab, level)
  for crack in winning[..last] { tab.press("{crack + 1}") }
  windows = [(320, 568), (360, 640), (568, 320), (740, 360), (844, 390), (1000, 460), (1280, 720)]
  for (width, height) in windows {
    tab.resize(width, height)
    for distance in [-2000.0, 150.0, 2000.0] {
      tab.scroll_by(css("html"), 0.0, distance)
      wait(500ms)
      before = tab.bounding_boxes(css("h1, #cave"))
      tab.press("{winning[last] + 1}")
      wait(500ms)
      expect tab.bounding_boxes(css("h1, #cave")) == before
      expect tab.has_text(css(".news"), "The stones have met")
      expect is_in_sight(tab, css(".news"), width, height)
      expect not tab.bounding_box(css(".news")).overlaps(around_mouth(tab, level))
      expect tab.is_focused("Next cave")
      tab.press("u")
    }
  }
}

test "the focus and scrolling bring the panel out from under a win's bar" {
  tab = open_page()
  tab.resize(360, 640)
  rain_on(tab, [1, 1, 1])
  bar = tab.bounding_box(css(".news"))
  tab.press("tab")
  wait(500ms)
  expect tab.is_focused("Undo") and not tab.bounding_box("Undo").overlaps(bar)
  tab.scroll_by(css("html"), 0.0, 2000.0)
  wait(500ms)
  expect not tab.bounding_box(css(".legend")).overlaps(bar)
}

test "Enter goes on after a win that came behind a dialog" {
  tab = open_page()
  for _ in 0..3 { tab.press("1") }
  if each(true, false) { tab.press("c") } else { tab.click("How to play") }
  wait(5s)
  for key in ["escape", "enter"] { tab.press(key) }
  expect heading(tab).ends_with("Turning Water")
}

table Dialog | button: Str   | key: Str {
  caves      | "Caves"       | "c"
  help       | "How to play" | "?"
}

type Opening = by_key | by_key_on_a_cloud | by_click

fn open(tab: BrowserTab, dialog: Dialog, opening: Opening) {
  match opening {
    :by_key => tab.press(dialog.key)
    :by_key_on_a_cloud => tab.press_in(cloud(2), dialog.key)
    :by_click => tab.click(dialog.button)
  }
}

type Closing = by_escape | by_button | by_click_outside

fn close(tab: BrowserTab, closing: Closing) {
  match closing {
    :by_escape => tab.press("escape")
    :by_button => tab.click("Close")
    :by_click_outside => {
      tab.point_at(css("dialog"), -3.0, 100.0)
      tab.pointer_down()
      tab.pointer_up()
    }
  }

  wait(250ms)
  expect tab.count(css("dialog")) == 0
}

test "however a dialog is opened and closed, a win behind it gets the focus then, and moves nothing" {
  set_time_limit(300s)
  (dialog, tab) = (each(Dialog.all), open_page())
  (width, height) = each((360, 640), (1000, 460))
  tab.resize(width, height)
  rain_on(tab, [1, 1])
  for opening in Opening.all {
    for closing in Closing.all {
      tab.scroll_by(css("html"), 0.0, 2000.0)
      is_from_another_tab = (Int(opening) + Int(closing)) % 2 == 1
      if not is_from_another_tab { tab.press("1") }
      open(tab, dialog, opening)
      if is_from_another_tab {
        tab.store(:local, "progress", `{"moves":{"first-drip":[0,0,0]}}`)
      }

      before = tab.bounding_boxes(css("h1, #cave"))
      wait(if is_from_another_tab { 250ms } else { 4s })
      expect tab.count(css(".news.won")) == 1 and tab.count(css("dialog :focus")) == 1
      close(tab, closing)
      expect tab.is_focused("Next cave") and tab.bounding_boxes(css("h1, #cave")) == before
      tab.press("u")
    }
  }
}

test "Enter goes on from a won cave that was made behind a dialog" {
  (dialog, tab) = (each(Dialog.all), open_page())
  tab.visit("/?wild=shallow-7&rains=11112")
  open(tab, dialog, :by_click)
  expect tab.is_visible("Making Shallow 7…")
  wait(500ms)
  for key in ["escape", "enter"] { tab.press(key) }
  expect heading(tab).ends_with("Shallow 8")
}

test "a dialog that no win came behind gives the focus back, even after one that a win did" {
  (dialog, tab) = (each(Dialog.all), open_page())
  for _ in 0..3 { tab.press("1") }
  open(tab, dialog, :by_click)
  wait(5s)
  close(tab, :by_escape)
  for _ in ["won", "undone"] {
    open(tab, dialog, :by_click)
    close(tab, :by_escape)
    expect tab.is_focused(dialog.button)
    tab.press("u")
  }
}
