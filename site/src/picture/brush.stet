// The strokes that the picture is made of.
import browser
import math { tau }
import ../shapes/frame { Frame }
import ../shapes/geometry { Point }

pub type Pen = CanvasRenderingContext2D

// Wipes a canvas, and gives a pen that measures in cells.
pub fn fresh_pen(canvas: HTMLCanvasElement, frame: Frame) -> Pen? {
  scale = frame.scale * window.device_pixel_ratio
  width = (frame.width * scale).round().to_int_clamped()
  height = (frame.height * scale).round().to_int_clamped()
  if canvas.width != width { canvas.width = width }
  if canvas.height != height { canvas.height = height }
  pen = try canvas.get_context("2d")
  pen.set_transform(scale, 0, 0, scale, -frame.left * scale, -frame.top * scale)
  pen.clear_rect(frame.left, frame.top, frame.width + 1.0, frame.height + 1.0)
  pen.line_cap = :round
  pen.line_join = :round
  pen
}

fn trace(pen: Pen, points: [Point]) {
  pen.begin_path()
  for point in points { pen.line_to(point.x, point.y) }
}

// Fills a shape with the pen's current fill.
pub fn fill_shape(pen: Pen, points: [Point]) {
  trace(pen, points)
  pen.fill()
}

pub fn draw_line(pen: Pen, points: [Point], color: Str, width: F64) {
  trace(pen, points)
  pen.stroke_style = color
  pen.line_width = width
  pen.stroke()
}

// The dashes move along the line as `shift` grows.
pub fn draw_dashes(
  pen: Pen,
  points: [Point],
  color: Str,
  width: F64,
  pattern: [F64],
  shift: F64 = 0.0,
) {
  pen.save()
  pen.set_line_dash(pattern)
  pen.line_dash_offset = -shift
  draw_line(pen, points, color, width)
  pen.restore()
}

pub fn draw_disc(pen: Pen, at: Point, radius: F64, color: Str) {
  pen.begin_path()
  pen.arc(at.x, at.y, radius, 0, tau)
  pen.fill_style = color
  pen.fill()
}

// `rgb` is a color's three numbers, as in "255 200 90".
pub fn draw_glow(pen: Pen, at: Point, radius: F64, rgb: Str, strength: F64) {
  light = pen.create_radial_gradient(at.x, at.y, 0, at.x, at.y, radius)
  light.add_color_stop(0, "rgb({rgb} / {strength})")
  light.add_color_stop(0.5, "rgb({rgb} / {strength * 0.3})")
  light.add_color_stop(1, "rgb({rgb} / 0)")
  pen.fill_style = light
  pen.fill_rect(at.x - radius, at.y - radius, radius * 2.0, radius * 2.0)
}

pub fn draw_label(pen: Pen, text: Str, at: Point, size: F64, color: Str) {
  // Browsers round up a tiny font, so this scales down one of an ordinary size.
  pen.save()
  pen.translate(at.x, at.y)
  pen.scale(size / 20.0, size / 20.0)
  pen.font = "700 20px system-ui, sans-serif"
  pen.text_align = :center
  pen.fill_style = color
  pen.fill_text(text, 0, 7)
  pen.restore()
}

// Sets the pen's fill to a blend of evenly spaced colors.
pub fn use_blend(pen: Pen, from: Point, to: Point, colors: [Str]) {
  blend = pen.create_linear_gradient(from.x, from.y, to.x, to.y)
  for at, color in colors { blend.add_color_stop(F64(at) / F64(colors.size - 1), color) }
  pen.fill_style = blend
}
