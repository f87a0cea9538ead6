// The warning in the picture, for a forecast that would shut the bats in.
import test_tabs { BrowserTab, css, wait }
import ./caves/catalog { Level }
import ./caves/choices { each_level }
import ./caves/walk { Pair, walk_from }
import ./driver { choose_level, cloud, is_inside, open_page, warning_in_picture }
import ./rules/cave { Cave }
import ./shapes/frame { fit }
import ./shapes/geometry { Point }

with test_tabs

// For each crack that can ever shut the bats in, a game where it would and which others would too,
// by the plain model.
fn brinks(level: Level) -> List<(List<Int>, List<Int>)> {
  start = Pair(level)
  cracks = List.filled_by(start.model.crack_count(), crack => crack)
  var walk = walk_from(start), found = List<(List<Int>, List<Int>)>(), covered = Set<Int>()
  while covered.size < cracks.size and walk.next() is some(here) {
    if here.model.outcome() != :growing { continue }
    onward = walk.go_on_from(here)
    deadly = cracks.filter(crack => onward[crack].model.outcome() == :bats_shut_in)
    if deadly.any(crack => not covered.has(crack)) { found.push((here.game.moves, deadly)) }
    for crack in deadly { _ = covered.add(crack) }
  }

  found
}

// A cloud's middle is 3.7 rows over the ground, and its grains bob up to 0.32 above that. Every
// number is lower still.
fn expect_well_placed(tab: BrowserTab, cave: Cave, crack: Int) {
  (picture, warning) = (tab.bounding_box(css("#cave")), tab.bounding_box(warning_in_picture()))
  framing = fit(cave, picture.width, picture.height)
  grains = framing.to_pixels(Point(F64(cave.cracks[crack].x) + 0.5, -4.02))
  clearance = picture.y + grains.y - (warning.y + warning.height)
  expect is_inside(warning, picture) and warning.height >= 12.0
  expect warning.x < picture.x + grains.x < warning.x + warning.width
  expect 0.0 <= clearance <= 2.0 * framing.scale + 6.0
}

test "in every cave, just the deadly clouds warn, close by and clear of all grains and numbers" {
  set_time_limit(300s)
  (level, tab) = (each_level(1), open_page())
  tab.set_reduced_motion(true)
  choose_level(tab, level)

  // A resize mustn't slide a cloud out from under the mouse, which would end its forecast.
  tab.hover(css("h1"))
  games = brinks(level)
  expect not games.is_empty()
  for (moves, deadly) in games {
    tab.press("r")
    for crack in moves { tab.press("{crack + 1}") }
    for crack in 0..level.cave.cracks.size {
      tab.focus(cloud(crack + 1))
      expect tab.is_visible(warning_in_picture()) == deadly.has(crack)
      if not deadly.has(crack) { continue }
      for (width, height) in [(320, 568), (568, 320), (1280, 720), (360, 640)] {
        tab.resize(width, height)
        wait(250ms)
        expect_well_placed(tab, level.cave, crack)
      }
    }
  }
}
