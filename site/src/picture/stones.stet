// Spikes, mounds and columns.
import browser
import ../rules/cave { Formation }
import ../shapes/channels { foot, root }
import ../shapes/geometry { Point, mix, progress }
import ../shapes/labels { Disc, tag_of }
import ./brush {
  Pen, draw_dashes, draw_disc, draw_glow, draw_label, draw_line, fill_shape, use_blend,
}

// Each stone is drawn this much past its last cell, so that one which hasn't grown yet still shows.
const nub = 0.4

// Each stone starts this far inside the rock, since the walls are rough.
const footing = 0.15

fn length(stone: Formation, deposit: F64) -> F64 { F64(stone.head_start) + deposit + nub }

pub fn spike_tip(stone: Formation, deposit: F64) -> Point {
  root(stone).moved(0.0, length(stone, deposit))
}

pub fn mound_tip(stone: Formation, deposit: F64) -> Point {
  foot(stone).moved(0.0, -length(stone, deposit))
}

pub fn waist(stone: Formation) -> Point { root(stone).toward(foot(stone), 0.5) }

// `deposit` has a fraction while the stone is seen to grow.
pub fn draw_stone(pen: Pen, stone: Formation, deposit: F64) {
  full = F64(stone.capacity())
  if stone.is_marked {
    draw_glow(
      pen,
      waist(stone),
      F64(stone.half_height) + 0.8,
      "255 190 80",
      mix(0.14, 0.42, deposit / full),
    )
    if deposit < full {
      draw_dashes(pen, column(stone), "#ffce6e99", 0.06, [0.16, 0.22])
    }
  }

  shades: List<Str> = if stone.is_marked {
    ["#a8691f", "#ffe7a3", "#eeb043", "#7c4716"]
  } else {
    ["#8b8279", "#f4ecdd", "#c4b8a6", "#5f5a5c"]
  }

  use_blend(pen, root(stone).moved(-0.6, 0.0), root(stone).moved(0.7, 0.0), shades)
  for part in outlines(stone, deposit) { fill_shape(pen, part) }
  draw_growth_rings(pen, stone, deposit)
}

// The shapes of a spike and its mound, or of the column that they've become.
pub fn outlines(stone: Formation, deposit: F64) -> List<List<Point>> {
  reach = length(stone, deposit)
  if reach - nub > F64(stone.half_height) - 0.01 { return [column(stone)] }
  [
    outline(
      root(stone),
      1.0,
      reach,
      out => girth(stone, out) * progress(out, reach, -footing).pow(0.6),
    ),
    outline(
      foot(stone),
      -1.0,
      reach,
      out => girth(stone, out) * 1.1 * progress(out, reach, reach - 0.7).pow(0.42),
    ),
  ]
}

fn column(stone: Formation) -> List<Point> {
  height = 2.0 * F64(stone.half_height)
  outline(root(stone), 1.0, height + footing, out => girth(stone, min(out, height - out)))
}

// Half of a stone's width, at this distance out from the rock.
fn girth(stone: Formation, out: F64) -> F64 {
  0.5 - 0.035 * out + 0.3 * (-2.6 * out).exp() + 0.03 * (out * 6.0 + F64(stone.x)).sin()
}

fn outline(base: Point, direction: F64, reach: F64, half_width: fn(F64) -> F64) -> List<Point> {
  var left = List<Point>(), right = List<Point>()
  for step in 0..=32 {
    out = mix(-footing, reach, F64(step) / 32.0)
    half = half_width(out)
    left.push(base.moved(-half, out * direction))
    right.push(base.moved(half, out * direction))
  }

  left + right.reversed()
}

fn draw_growth_rings(pen: Pen, stone: Formation, deposit: F64) {
  for ring in 0..stone.head_start + deposit.floor().to_int_clamped() {
    out = F64(ring) + 0.45
    for (at, half) in [(root(stone).moved(0.0, out), 0.2), (foot(stone).moved(0.0, -out), 0.36)] {
      draw_line(
        pen,
        [at.moved(-half, 0.0), at.moved(0.0, 0.06), at.moved(half, 0.0)],
        "#4a2c1030",
        0.06,
      )
    }
  }
}

// The tag over a spike, which counts the drips that it still needs.
pub fn draw_tag(pen: Pen, stone: Formation, needed: Int, size: F64) {
  Disc { middle: at, radius } = tag_of(stone, size)
  (rim, face, ink) = if stone.is_marked {
    ("#3a2408", "#ffce6e", "#2c1a04")
  } else {
    ("#b9ae9c", "#211e29", "#f4ecdd")
  }

  draw_disc(pen, at, radius, rim)
  draw_disc(pen, at, 0.57 * size, face)
  if needed > 0 {
    draw_label(pen, "{needed}", at, 0.76 * size, ink)
  } else {
    tick =
      [(-0.25, 0.02), (-0.07, 0.21), (0.26, -0.19)].map(((x, y)) => at.moved(x * size, y * size))
    draw_line(pen, tick, ink, 0.13 * size)
  }
}
