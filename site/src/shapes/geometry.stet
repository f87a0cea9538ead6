// Points and curves. The whole picture is measured in cells.
import ../rules/cave { Cell }

pub data Point { x: F64, y: F64 }

pub fn Point.new(x: F64, y: F64) -> Point { Point { x, y } }

pub fn Point.moved(self, right: F64, down: F64) -> Point { Point(@x + right, @y + down) }

pub fn Point.toward(self, other: Point, part: F64) -> Point {
  Point(mix(@x, other.x, part), mix(@y, other.y, part))
}

pub fn Point.distance_to(self, other: Point) -> F64 { (@x - other.x).hypot(@y - other.y) }

pub fn center(cell: Cell) -> Point { Point(F64(cell.x) + 0.5, F64(cell.y) + 0.5) }

pub fn mix(from: F64, to: F64, part: F64) -> F64 { from + (to - from) * part }

// How far `value` has come between two others, from 0 to 1.
pub fn progress(value: F64, from: F64, to: F64) -> F64 {
  ((value - from) / (to - from)).clamp(0.0, 1.0)
}

// The point that's `part` of the way through a line's points.
pub fn along(line: [Point], part: F64) -> Point {
  last = line.size - 1
  position = part.clamp(0.0, 1.0) * F64(last)
  at = position.floor().to_int_clamped(0, last)
  line[at].toward(line[min(at + 1, last)], position - F64(at))
}

// Cuts each corner off a line.
pub fn smoothed(line: [Point]) -> List<Point> {
  var points: List<Point> = [line[0]]
  for at in 1..line.size {
    points.push(line[at - 1].toward(line[at], 0.25))
    points.push(line[at - 1].toward(line[at], 0.75))
  }

  points.push(line[line.size - 1])
  points
}

// A number from 0 to 1 that looks random, but is the same in every frame.
pub fn scatter(seed: Int, salt: Int) -> F64 {
  ((F64(seed) * 12.9898 + F64(salt) * 78.233).sin() * 43758.5453).floor_mod(1.0)
}
