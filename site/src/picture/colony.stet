// The bats, and their way out.
import browser
import ../rules/bats
import ../rules/cave { Cell }
import ../rules/game { Game }
import ../shapes/geometry { Point, along, center, mix, scatter, smoothed }
import ./brush { Pen, draw_dashes, draw_disc, draw_glow, draw_line, fill_shape }

const fur = "#bda0ec"
const cells_per_second = 4.5

// Bats that are free have a line to fly along, and those that aren't have the cells left to them.
pub type Colony = free(List<Point>) | swarming(List<Point>) | shut_in(List<Cell>)

pub fn colony_in(game: Game) -> Colony {
  passage =
    game.passage() else return :shut_in(bats.steps_from(game.cave.roost, game.open_cells()).keys())
  way = smoothed(smoothed(passage.map(cell => center(cell))))
  if game.columns_left() == 0 { :swarming(way) } else { :free(way) }
}

pub fn draw_colony(pen: Pen, colony: Colony, roost: Cell, seconds: F64) {
  match colony {
    :free(way) => draw_flight(pen, way, 2, seconds)
    :swarming(way) => draw_flight(pen, way, 22, seconds)
    :shut_in(cells) => {
      pen.fill_style = "#ff70602e"
      for cell in cells {
        pen.fill_rect(F64(cell.x) + 0.08, F64(cell.y) + 0.08, 0.84, 0.84)
      }
    }
  }

  draw_glow(pen, center(roost), 2.2, "190 150 255", 0.3)
  for offset in [-0.75, 0.0, 0.75] {
    draw_sleeper(
      pen,
      center(roost).moved(offset, -0.5 - 0.2 * offset.abs()),
      0.05 * (seconds + offset * 3.0).sin(),
    )
  }
}

fn draw_flight(pen: Pen, way: [Point], count: Int, seconds: F64) {
  draw_dashes(pen, way, "#cdb2f5cc", 0.15, [0.01, 0.45], shift: seconds * 0.4)

  // Smoothing twice left four points for each cell. Past the mouth, a bat climbs into the sky.
  underground = F64(way.size) / 4.0
  whole = underground + 14.0
  for bat in 0..count {
    flown = (
      seconds * cells_per_second + whole * (F64(bat) + scatter(bat, 53)) / F64(count)
    ).floor_mod(whole)
    climb = max(flown - underground, 0.0)
    veer = mix(-0.09, 0.09, scatter(bat, 51)) * climb * climb
    at = along(way, flown / underground)
      .moved(veer, 0.15 * (flown * 1.7 + F64(bat)).sin() - 0.5 * climb)
    size = mix(0.65, 1.0, scatter(bat, 52)) * (1.0 - (climb / 14.0).powi(3))
    draw_flier(pen, at, size, (seconds * 15.0 + F64(bat) * 2.0).sin())
  }
}

fn draw_flier(pen: Pen, at: Point, size: F64, flap: F64) {
  half = [
    (0.0, -0.15), (0.12, -0.32), (0.15, -0.08), (0.42, -0.26), (0.85, 0.04), (0.56, 0.02),
    (0.44, 0.18), (0.24, 0.1), (0.0, 0.3),
  ]
  right = half.map(((x, y)) => at.moved(x * size, (y - 0.55 * flap * x * x) * size))
  pen.fill_style = fur
  fill_shape(pen, right + right.reversed().map(point => Point(2.0 * at.x - point.x, point.y)))
}

fn draw_sleeper(pen: Pen, feet: Point, sway: F64) {
  head = feet.moved(sway, 0.9)
  pen.fill_style = "#8f74c4"
  fill_shape(pen, [
    feet,
    head.moved(0.3, -0.42),
    head.moved(0.25, -0.05),
    head.moved(-0.25, -0.05),
    head.moved(-0.3, -0.42),
  ])
  draw_line(pen, [feet, head], "#5d4890", 0.04)
  draw_disc(pen, head, 0.19, fur)
  for side in [-1.0, 1.0] {
    pen.fill_style = fur
    fill_shape(pen, [
      head.moved(0.19 * side, 0.0),
      head.moved(0.19 * side, 0.36),
      head.moved(0.0, 0.1),
    ])
    draw_disc(pen, head.moved(0.075 * side, 0.0), 0.035, "#241a3a")
  }
}
