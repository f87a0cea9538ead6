// The page on a phone, where the cave is small and the panel is below it.
import test_tabs { BoundingBox, BrowserTab, TestColor, css, wait }
import ./caves/catalog { Level, levels }
import ./driver { choose_cave, choose_level, cloud, is_in_sight, open_page, rain_on }
import ./pixels { Pixels }
import ./rules/cave
import ./rules/game { Game }
import ./rules/solver { solve }
import ./shapes/frame { fit }
import ./shapes/geometry { Point, center }
import ./wild/maker { make }
import ./wild/name { Name }

with test_tabs

// Whether the ink of a forecast's number shows in this square of the cave, which is 4 cells across.
fn has_number_near(pixels: Pixels, middle: Point) -> Bool {
  for step in 0..1600 {
    at = middle.moved(0.1 * F64(step % 40 - 20), 0.1 * F64(step / 40 - 20))
    if pixels.color(at) == TestColor { r: 11, g: 42, b: 60, a: 255 } { return true }
  }

  false
}

test "a spike's tag doesn't hide the forecast's number for a short channel" {
  set_time_limit(120s)
  tab = open_page()
  tab.resize(each(1280, 320), 640, pixel_ratio: 3.0)
  choose_cave(tab, 7)
  rain_on(tab, [3, 3])
  tab.focus(cloud(3))
  wait(500ms)

  // In the Ladder, this rain sends a unit through the three rows of rock between G and L.
  expect has_number_near(Pixels(tab, levels[6]), Point(29.5, 22.0))
}

test "the next cave's clouds are in sight, though the page was scrolled to its foot" {
  tab = open_page()
  tab.resize(360, 640)
  rain_on(tab, [1, 1, 1])
  tab.scroll_by(css("html"), 0.0, 2000.0)
  tab.click("Next cave")
  expect tab.bounding_box(cloud(1)).y >= 0.0
}

test "however a cave is entered, in any small window, its title and its clouds are in sight" {
  set_time_limit(120s)
  (width, height) = each((360, 640), (740, 360), (1000, 360))
  (way, saved) = each(("next", "[]"), ("list", "[]"), ("list", "[0,0,0,0,1,1]"))
  tab = open_page()
  tab.resize(width, height)
  tab.store(:local, "progress", `{"moves":{"turning-water":` + saved + "}}")
  rain_on(tab, if way == "next" { [1, 1, 1] } else { [1] })
  if way == "next" {
    tab.scroll_by(css("html"), 0.0, 2000.0)
    tab.click("Next cave")
  } else {
    tab.press_in("Hint", "c")
    tab.click(css(".caves button:nth-child(2)"))
  }

  wait(500ms)
  expect tab.is_visible("The stones have met") == (saved != "[]")
  for box in tab.bounding_boxes(css("hgroup h2, .cloud")) {
    expect 0.0 <= box.y and box.y + box.height <= F64(height)
  }
}

test "a win leaves the picture where it was, with Next cave in sight and Enter leading on" {
  (width, height) = each((360, 640), (740, 360))
  tab = open_page()
  tab.resize(width, height)
  picture = tab.bounding_box(css("#cave"))
  for _ in 0..3 { tab.press("1") }
  wait(6s)
  expect tab.bounding_box(css("#cave")) == picture
  expect is_in_sight(tab, "Next cave", width, height)
  tab.press("enter")
  expect tab.texts(css("hgroup h2")) == ["Turning Water"]
}

// The mouth, and the three cells on each side of it.
fn around_mouth(tab: BrowserTab, level: Level) -> BoundingBox {
  (cave, picture) = (level.cave, tab.bounding_box(css("#cave")))
  framing = fit(cave, picture.width, picture.height)
  (corner, side) = (framing.to_pixels(center(cave.mouth).moved(-3.5, -3.5)), 7.0 * framing.scale)
  BoundingBox { x: picture.x + corner.x, y: picture.y + corner.y, width: side, height: side }
}

test "in any window, however it's scrolled, a win moves nothing and is in sight, clear of the mouth" {
  set_time_limit(300s)

  // The Squeeze has the longest lesson, and the Cathedral has the longest news.
  level = each(levels[0], levels[5], levels[11], make(Name(:abyss, 999)))
  winning = solve(Game(level.cave)) else panic("it can't be won")
  last = winning.size - 1
  tab = open_page()
  tab.set_reduced_motion(true)
  choose_level(tab, level)
  for crack in winning[..last] { tab.press("{crack + 1}") }
  windows = [(320, 568), (360, 640), (568, 320), (740, 360), (844, 390), (1000, 460), (1280, 720)]
  for (width, height) in windows {
    tab.resize(width, height)
    for distance in [-2000.0, 150.0, 2000.0] {
      tab.scroll_by(css("html"), 0.0, distance)
      wait(500ms)
      before = tab.bounding_boxes(css("h1, #cave"))
      tab.press("{winning[last] + 1}")
      wait(500ms)
      expect tab.bounding_boxes(css("h1, #cave")) == before
      expect tab.has_text(css(".news"), "The stones have met")
      expect is_in_sight(tab, css(".news"), width, height)
      expect not tab.bounding_box(css(".news")).overlaps(around_mouth(tab, level))
      expect tab.is_focused("Next cave")
      tab.press("u")
    }
  }
}

test "the focus and scrolling bring the panel out from under a win's bar" {
  tab = open_page()
  tab.resize(360, 640)
  rain_on(tab, [1, 1, 1])
  bar = tab.bounding_box(css(".news"))
  tab.press("tab")
  wait(500ms)
  expect tab.is_focused("Undo") and not tab.bounding_box("Undo").overlaps(bar)
  tab.scroll_by(css("html"), 0.0, 2000.0)
  wait(500ms)
  expect not tab.bounding_box(css(".legend")).overlaps(bar)
}
