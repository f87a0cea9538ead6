// Reads any cave back from its pixels.
import test_tabs { BrowserTab, TestColor, css, wait }
import ./caves/catalog { Level, levels }
import ./caves/model { Model }
import ./driver { choose_level, open_page }
import ./rules/cave { Cell }
import ./shapes/geometry { Point, center }

// `origin` is the pixel where the cave's first cell begins, and `scale` is a cell's size in pixels.
// `digits` has the look of 1 to 5 in this browser, if the tab came from `open_still`.
pub type Pixels {
  pub readonly tab: BrowserTab,
  canvas: Text,
  origin: Point,
  scale: F64,
  digits: List<List<F64>> = [],
}

// Reads the cave on a canvas, until the window is resized. A cave is centered, with 2.6 rows of
// river below it and at least 6.5 of sky above.
pub fn Pixels.new(tab: BrowserTab, level: Level = levels[0], canvas: Str = "#cave") -> Pixels {
  box = tab.bounding_box(css(canvas))
  (width, height) = (F64(level.cave.width), F64(level.cave.height) + 2.6)
  scale = min(box.width / width, box.height / (height + 6.5))
  origin = Point((box.width - width * scale) / 2.0, box.height - height * scale)
  Pixels { tab, canvas, origin, scale }
}

// Opens a cave with nothing moving in it, so that a rain is over at once.
pub fn open_still(level: Level) -> Pixels {
  tab = open_page()
  tab.set_reduced_motion(true)

  // The last cave's five cracks are numbered in order, which shows what each digit looks like.
  last = levels[levels.size - 1]
  (numbered, model) = (enter(tab, last), Model(last.id))
  digits = "12345".bytes.map(digit => {
    numbered.ink(Point(F64(model.find(digit).0) + 0.5, -0.85), 0.8)
  })

  Pixels { ..enter(tab, level), digits }
}

// At this height a cell is just 20 pixels. They are doubled, so that small digits can be read.
fn enter(tab: BrowserTab, level: Level) -> Pixels {
  tab.resize(1280, level.cave.height * 20 + 182, pixel_ratio: 2.0)
  choose_level(tab, level)

  // The mouse may have been left over a cloud, which would show its forecast.
  tab.hover(css("h1"))
  wait(500ms)
  Pixels(tab, level)
}

pub fn Pixels.rain(self, cracks: [Int]) {
  for crack in cracks { @tab.press("{crack + 1}") }
  wait(500ms)
}

pub fn Pixels.color(self, at: Point) -> TestColor {
  @tab.color_at(css(@canvas), @origin.x + at.x * @scale, @origin.y + at.y * @scale)
}

// Reads down some cells, with G for golden stone, S for plain stone and a dot for anything else. It
// looks a little to one side of where the drops fall.
pub fn Pixels.stone(self, x: Int, top: Int, height: Int) -> Text {
  var seen = ""
  for y in top..top + height {
    color = @color(Point(F64(x) + 0.38, F64(y) + 0.5))
    is_stone = color.a == 255 and color.r > color.b
    seen.add(if not is_stone { "." } else if color.r - color.b > 60 { "G" } else { "S" })
  }

  seen
}

fn Pixels.brightness(self, at: Point) -> F64 {
  color = @color(at)
  F64(color.g * color.a) / 255.0
}

// How far each point of a label stands out from what's beside it, scaled to a length of 1.
fn Pixels.ink(self, middle: Point, size: F64) -> List<F64> {
  ground = @brightness(middle.moved(0.0, -0.55 * size))
  contrasts = List.filled_by(63, at => {
    point = middle.moved(0.1 * size * F64(at % 7 - 3), 0.09 * size * F64(at / 7 - 4))
    (@brightness(point) - ground).abs()
  })

  length = max(contrasts.sum(it => it * it).sqrt(), 1.0)
  contrasts.map(it => it / length)
}

// The digit that a label is most like, or none if it's like none of them.
pub fn Pixels.digit(self, middle: Point, size: F64) -> Int? {
  seen = @ink(middle, size)
  var best: Int? = none, best_likeness = 0.7
  for at, known in @digits {
    var likeness = 0.0
    for point, value in known { likeness += value * seen[point] }
    if likeness > best_likeness { (best, best_likeness) = (at + 1, likeness) }
  }

  best
}

// The number over a spike that hangs from this cell, with 0 for a tick.
pub fn Pixels.tag(self, x: Int, y: Int) -> Int? {
  middle = Point(F64(x) + 0.5, F64(y) + 0.25)
  face = @brightness(middle.moved(0.0, -0.42))
  tick = [(-0.25, 0.02), (-0.07, 0.21), (0.1, 0.0), (0.26, -0.19)]
  is_ticked =
    tick.all(((right, down)) => (@brightness(middle.moved(right, down)) - face).abs() > 120.0)
  if is_ticked { 0 } else { @digit(middle, 0.76) }
}

// A faint trail is too little to show that the bats' line is there, and too much to show it isn't.
pub type Trail = absent | faint | plain

// How the bats' lilac shows on a line through a cell's middle, going across or else down.
pub fn Pixels.trail(self, cell: Cell, is_across: Bool) -> Trail {
  var trail = Trail.absent
  for step in -4..=4 {
    offset = 0.06 * F64(step)
    color = @color(
      if is_across { center(cell).moved(offset, 0.0) } else { center(cell).moved(0.0, offset) }
    )
    if color.a <= 100 or not color.b > color.r > color.g { continue }
    if color.a > 150 and color.b - color.g > 30 { return :plain }
    trail = :faint
  }

  trail
}

// The red has a green part of 112, and a golden stone's glow, which mixes with it, has 190.
pub fn Pixels.is_red(self, cell: Cell) -> Bool {
  color = @color(center(cell))
  color.r > 240 and color.g < 178 and 40 < color.a < 200
}

// Whether the blue of running water, or of a forecast, shows here.
pub fn Pixels.is_wet(self, at: Point) -> Bool {
  color = @color(at)
  color.a == 255 and color.b > 180 and color.b > color.g > color.r
}

// How many separate grains lie along a row of the picture.
pub fn Pixels.count_grains(self, y: F64, from: F64, to: F64) -> Int {
  var count = 0, was_white = false, x = from
  while x < to {
    color = @color(Point(x, y))
    is_white = color.a == 255 and color.r > 225 and color.b > 245
    if is_white and not was_white { count += 1 }
    was_white = is_white
    x += 0.05
  }

  count
}
