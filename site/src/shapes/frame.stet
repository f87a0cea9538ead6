// Fits a cave on a canvas.
import ../rules/cave { Cave }
import ./geometry { Point }

const sky_rows = 6.5
const river_rows = 2.6

// `scale` is a cell's size in pixels. The other fields are the canvas's edges, in cells.
pub data Frame { scale: F64, left: F64, top: F64, width: F64, height: F64 }

// The cave is centered, with its river along the bottom. Any spare height goes to the sky.
pub fn fit(cave: Cave, pixels_wide: F64, pixels_high: F64) -> Frame {
  bottom = F64(cave.height) + river_rows
  scale = max(min(pixels_wide / F64(cave.width), pixels_high / (sky_rows + bottom)), 1.0)
  (width, height) = (pixels_wide / scale, pixels_high / scale)
  Frame { scale, left: (F64(cave.width) - width) / 2.0, top: bottom - height, width, height }
}

pub fn Frame.to_pixels(self, point: Point) -> Point {
  Point((point.x - @left) * @scale, (point.y - @top) * @scale)
}

// Labels are a cell high, unless that would be too small to read.
pub fn Frame.label_size(self) -> F64 { (14.0 / @scale).clamp(1.0, 1.7) }
