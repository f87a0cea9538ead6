// The dusk above the cave.
import browser
import ../rules/cave { Cave }
import ../shapes/frame { Frame }
import ../shapes/geometry { Point, mix, scatter }
import ./brush { Pen, draw_disc, draw_glow, fill_shape, use_blend }

pub fn draw_landscape(pen: Pen, cave: Cave, frame: Frame) {
  use_blend(pen, Point(0.0, frame.top), Point(0.0, 0.0), [
    "#151a3c", "#33336a", "#8a5a86", "#f0a377",
  ])
  pen.fill_rect(frame.left, frame.top, frame.width, -frame.top)
  draw_stars(pen, frame)
  moon = Point(F64(cave.mouth.x) + 1.0, mix(-4.0, frame.top, 0.4))
  draw_glow(pen, moon, 3.2, "255 240 205", 0.4)
  draw_disc(pen, moon, 0.75, "#fdf1d2")
  pen.fill_style = "#69486f"
  fill_below(pen, frame, -1.4, 0.6, 3)
  pen.fill_style = "#3c3157"
  fill_below(pen, frame, -0.75, 0.4, 8)
  draw_pines(pen, cave, frame)
}

// Fills all that's under a line across the frame, which rolls by `swell` on each side of row `y`.
pub fn fill_below(pen: Pen, frame: Frame, y: F64, swell: F64, seed: Int) {
  phase = scatter(seed, 1) * 20.0
  var edge = List.filled_by(121, at => {
    x = frame.left + frame.width * F64(at) / 120.0
    Point(x, y + swell * (0.7 * (x * 0.21 + phase).sin() + 0.3 * (x * 0.63 - phase).sin()))
  })

  bottom = frame.top + frame.height
  edge.extend([Point(frame.left + frame.width, bottom), Point(frame.left, bottom)])
  fill_shape(pen, edge)
}

fn draw_stars(pen: Pen, frame: Frame) {
  for star in 0..90 {
    at = Point(
      frame.left + frame.width * scatter(star, 2),
      mix(frame.top, -2.6, scatter(star, 3).powi(2)),
    )
    draw_disc(pen, at, mix(0.02, 0.06, scatter(star, 4)), "#fff6e0cc")
  }
}

fn draw_pines(pen: Pen, cave: Cave, frame: Frame) {
  pen.fill_style = "#1d2338"
  for x in frame.left.to_int_clamped()..=(frame.left + frame.width).to_int_clamped() {
    is_clearing = (x - cave.mouth.x).abs() < 3 or cave.cracks.any(crack => (crack.x - x).abs() < 3)
    if is_clearing or scatter(x, 5) < 0.35 { continue }
    height = mix(1.3, 2.7, scatter(x, 6))
    for tier in 1..=4 {
      tip = Point(F64(x) + scatter(x, 7), -height * (1.2 - 0.2 * F64(tier)))
      spread = height * (0.06 + 0.05 * F64(tier))
      fill_shape(pen, [tip, tip.moved(spread, height * 0.38), tip.moved(-spread, height * 0.38)])
    }
  }
}
