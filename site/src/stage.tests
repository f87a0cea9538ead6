import test_tabs { css, wait }
import ./driver { open_page, rain_on }
import ./pixels { Pixels, Trail }
import ./rules/cave { Cell }
import ./shapes/geometry { Point }

with test_tabs

test "the first cave is drawn as it was surveyed" {
  tab = open_page()
  pixels = Pixels(tab)
  expect pixels.stone(9, 4, 8) == "G......G"
  expect pixels.stone(14, 16, 6) == "S....S"
  backdrop = Pixels(tab, canvas: "#backdrop")
  rock = backdrop.color(Point(1.5, 6.5))
  air = backdrop.color(Point(13.5, 8.5))
  expect rock.r > 70 and air.r < 40
}

test "each rain grows the spikes that it reaches and their mounds, until they meet" {
  tab = open_page()
  pixels = Pixels(tab)
  rain_on(tab, [1])
  expect pixels.stone(9, 4, 8) == "GG....GG" and pixels.stone(6, 16, 6) == "G....G"
  expect pixels.stone(14, 16, 6) == "S....S"
  rain_on(tab, [1, 1])
  expect pixels.stone(9, 4, 8) == "GGGGGGGG" and pixels.stone(6, 16, 6) == "GGGGGG"
  expect pixels.stone(14, 16, 6) == "S....S"
}

test "a column carries the next rain to another spike, in the picture and in its description" {
  tab = open_page()
  pixels = Pixels(tab)
  rain_on(tab, [2, 2, 2, 2])
  expect pixels.stone(18, 5, 8) == "SSSSSSSS"
  expect pixels.stone(14, 16, 6) == "SS..SS" and pixels.stone(22, 17, 6) == "S....S"
  description = tab.name_of(css("#cave"))
  expect description.contains("Crack 2 leads to B.")
  expect description.contains(
    "Golden A needs 3, and leads to C, then to D. B is a column, and leads to D."
  )
  expect description.contains("D needs 1")
}

// How the bats' line shows in the first cave's left shaft and in its right, each two cells wide.
fn trails_in_shafts(pixels: Pixels) -> List<Trail> {
  [2, 28].map(left => {
    trails = [left, left + 1].flat_map(x => [13, 14].map(y => pixels.trail(Cell { x, y }, false)))
    trails.max_by(trail => Int(trail)) else :absent
  })
}

test "the bats' dotted line moves to the other shaft when a column blocks it" {
  tab = open_page()
  pixels = Pixels(tab)
  expect trails_in_shafts(pixels) == [:absent, :plain]
  rain_on(tab, [3, 3])
  expect trails_in_shafts(pixels) == [:plain, :absent]
}

test "when the bats are shut in, just the cells that they can reach turn red" {
  tab = open_page()
  pixels = Pixels(tab)
  expect pixels.color(Point(18.5, 20.5)).a == 0
  rain_on(tab, [3, 3, 3])
  expect pixels.color(Point(18.5, 20.5)).r > 240
  expect pixels.color(Point(25.5, 19.5)).a == 0
}

// Which of some points are inked on the tag of the plain spike that hangs at `x` and `top`.
fn tag_ink(pixels: Pixels, x: F64, top: F64) -> List<Bool> {
  corner = Point(x + 0.325, top - 0.925)
  List.filled_by(20, at => pixels.color(corner.moved(0.1 * F64(at % 4), 0.1 * F64(at / 4))).r > 140)
}

test "a spike's tag counts down the drips that it needs" {
  tab = open_page()

  // At this height a cell is just 20 pixels, so the same digit looks the same anywhere.
  tab.resize(1280, 682)
  wait(1s)
  pixels = Pixels(tab)
  two = tag_ink(pixels, 14.0, 16.0)
  expect tag_ink(pixels, 18.0, 5.0) != two
  rain_on(tab, [2])
  expect tag_ink(pixels, 18.0, 5.0) == two
}

test "a cloud holds a grain for each of its units" {
  tab = open_page()
  pixels = Pixels(tab)
  (middle, expected) = each((8.5, 3), (15.5, 1))
  places = [-1.36, -0.68, 0.0, 0.68, 1.36]
  expect places.count(offset => pixels.color(Point(middle + offset, -3.58)).r > 220) == expected
}
