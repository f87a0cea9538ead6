// The clouds, and the grains of mineral that they carry.
import browser
import ../rules/cave { Crack }
import ../shapes/channels { cloud_over, opening }
import ../shapes/geometry { Point }
import ./brush { Pen, draw_disc, draw_glow, draw_label, draw_line, fill_shape }

// The place and the radius of each round part of a cloud.
const billows = [(-1.15, -0.25, 0.72), (-0.15, -0.62, 0.98), (0.95, -0.3, 0.78)]

pub fn draw_cloud(pen: Pen, crack: Crack, is_lit: Bool, seconds: F64) {
  middle = cloud_over(crack).moved(0.0, 0.08 * (seconds * 0.7 + F64(crack.x)).sin())
  if is_lit { draw_glow(pen, middle, 3.6, "170 225 255", 0.5) }
  draw_billows(pen, middle.moved(0.0, -0.13), if is_lit { "#ffffff" } else { "#c5c8ea" })
  draw_billows(pen, middle, if is_lit { "#5f82bd" } else { "#5b6294" })
  for unit in 0..crack.units {
    draw_grain(pen, middle.moved((F64(unit) - F64(crack.units - 1) / 2.0) * 0.68, 0.12))
  }
}

fn draw_billows(pen: Pen, middle: Point, color: Str) {
  draw_line(pen, [middle.moved(-1.5, 0.25), middle.moved(1.5, 0.25)], color, 1.25)
  for (x, y, radius) in billows { draw_disc(pen, middle.moved(x, y), radius, color) }
}

// One unit of mineral.
pub fn draw_grain(pen: Pen, at: Point) {
  draw_glow(pen, at, 0.8, "170 235 255", 0.55)
  pen.fill_style = "#effcff"
  fill_shape(pen, [
    at.moved(0.0, -0.36), at.moved(0.25, 0.0), at.moved(0.0, 0.36), at.moved(-0.25, 0.0),
  ])
}

// The split in the ground, with the crack's number beside it.
pub fn draw_opening(pen: Pen, crack: Crack, number: Int, size: F64) {
  at = opening(crack)
  pen.fill_style = "#16141e"
  fill_shape(pen, [at.moved(-0.6, -0.22), at.moved(0.6, -0.22), at.moved(0.0, 0.9)])
  draw_label(pen, "{number}", at.moved(0.0, -0.85 * size), 0.8 * size, "#fff3df")
}
