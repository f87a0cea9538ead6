// Reads any cave back from its pixels.
import test_tabs { BrowserTab, TestColor, css, wait }
import ./caves/catalog { Level, levels }
import ./caves/model { Model }
import ./driver { choose_level, open_page }
import ./rules/cave { Cell }
import ./shapes/geometry { Point, center }

const cell_pixels = 20.0

// `left` is the pixel where the cave begins, and `digits` has the look of 1 to 5 in this browser.
pub type Sight { pub readonly tab: BrowserTab, left: F64 = 0.0, digits: List<List<F64>> = [] }

// Opens a cave with nothing moving in it, so that a rain is over at once.
pub fn Sight.new(level: Level) -> Sight {
  var sight = Sight { tab: open_page() }
  sight.tab.set_reduced_motion(true)

  // The last cave's five cracks are numbered in order, which shows what each digit looks like.
  sight.enter(levels[levels.size - 1])
  numbered = Model(levels[levels.size - 1].id)
  sight.digits = "12345".bytes.map(digit => {
    sight.ink(Point(F64(numbered.find(digit).0) + 0.5, -0.85), 0.8)
  })

  sight.enter(level)
  sight
}

// A cave has 6.5 rows of sky above it and 2.6 of river below. Small digits need the finer pixels.
fn Sight.enter(edit self, level: Level) {
  rows = Model(level.id).rows
  @tab.resize(1280, rows.size * 20 + 182, pixel_ratio: 2.0)
  choose_level(@tab, level)

  // The mouse may have been left over a cloud, which would show its forecast.
  @tab.hover(css("h1"))
  wait(500ms)
  @left = (@tab.bounding_box(css("#cave")).width - F64(rows[0].size) * cell_pixels) / 2.0
}

pub fn Sight.rain(self, cracks: [Int]) {
  for crack in cracks { @tab.press("{crack + 1}") }
  wait(500ms)
}

pub fn Sight.color(self, at: Point, canvas: Str = "#cave") -> TestColor {
  @tab.color_at(css(canvas), @left + at.x * cell_pixels, (at.y + 6.5) * cell_pixels)
}

// G is golden stone, S is plain stone, and a dot is anything else.
pub fn Sight.stone(self, x: Int, y: Int) -> Char {
  color = @color(Point(F64(x) + 0.38, F64(y) + 0.5))
  if color.a < 255 or color.r <= color.b { '.' } else if color.r - color.b > 60 { 'G' } else { 'S' }
}

fn Sight.brightness(self, at: Point) -> F64 {
  color = @color(at)
  F64(color.g * color.a) / 255.0
}

// How far each point of a label stands out from what's beside it, scaled to a length of 1.
fn Sight.ink(self, middle: Point, size: F64) -> List<F64> {
  ground = @brightness(middle.moved(0.0, -0.55 * size))
  contrasts = List.filled_by(63, at => {
    point = middle.moved(0.1 * size * F64(at % 7 - 3), 0.09 * size * F64(at / 7 - 4))
    (@brightness(point) - ground).abs()
  })

  length = max(contrasts.sum(it => it * it).sqrt(), 1.0)
  contrasts.map(it => it / length)
}

// The digit that a label is most like, or none if it's like none of them.
pub fn Sight.digit(self, middle: Point, size: F64) -> Int? {
  seen = @ink(middle, size)
  var best: Int? = none, best_likeness = 0.7
  for at, known in @digits {
    var likeness = 0.0
    for point, value in known { likeness += value * seen[point] }
    if likeness > best_likeness { (best, best_likeness) = (at + 1, likeness) }
  }

  best
}

// The number over a spike that hangs from this cell, with 0 for a tick.
pub fn Sight.tag(self, x: Int, y: Int) -> Int? {
  middle = Point(F64(x) + 0.5, F64(y) + 0.25)
  face = @brightness(middle.moved(0.0, -0.42))
  tick = [(-0.25, 0.02), (-0.07, 0.21), (0.1, 0.0), (0.26, -0.19)]
  is_ticked =
    tick.all(((right, down)) => (@brightness(middle.moved(right, down)) - face).abs() > 120.0)
  if is_ticked { 0 } else { @digit(middle, 0.76) }
}

// Whether the bats' lilac shows on a line through a cell's middle, going across or else down.
pub fn Sight.has_trail(self, cell: Cell, is_across: Bool) -> Bool {
  for step in -4..=4 {
    offset = 0.06 * F64(step)
    color = @color(
      if is_across { center(cell).moved(offset, 0.0) } else { center(cell).moved(0.0, offset) }
    )
    if color.a > 150 and color.b > color.r > color.g and color.b - color.g > 30 { return true }
  }

  false
}

// The red has a green part of 112, and a golden stone's glow, which mixes with it, has 190.
pub fn Sight.is_red(self, cell: Cell) -> Bool {
  color = @color(center(cell))
  color.r > 240 and color.g < 178 and 40 < color.a < 200
}

// Whether the blue of running water, or of a forecast, shows here.
pub fn Sight.is_wet(self, at: Point) -> Bool {
  color = @color(at)
  color.a == 255 and color.b > 180 and color.b > color.g > color.r
}

// How many separate grains lie along a row of the picture.
pub fn Sight.count_grains(self, y: F64, from: F64, to: F64) -> Int {
  var count = 0, was_white = false, x = from
  while x < to {
    color = @color(Point(x, y))
    is_white = color.a == 255 and color.r > 225 and color.b > 245
    if is_white and not was_white { count += 1 }
    was_white = is_white
    x += 0.05
  }

  count
}
