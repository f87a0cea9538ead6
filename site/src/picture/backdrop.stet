// The part of the picture that no rain changes, which is painted once for each cave.
import browser
import ../rules/cave { Cave, Cell }
import ../shapes/channels
import ../shapes/frame { Frame }
import ../shapes/geometry { Point, center, mix, scatter }
import ../shapes/walls { trace_walls }
import ./brush { Pen, draw_disc, draw_glow, draw_line, fill_shape, use_blend }
import ./landscape { draw_landscape, fill_below }

const strata: List<Text> = [
  "#74553f", "#674a39", "#70533f", "#5d463b", "#654d42", "#55423f", "#5b4846", "#4b3e44", "#51454d",
  "#423a47", "#474050", "#393545", "#3c394b", "#312f40",
]

pub fn draw_backdrop(pen: Pen, cave: Cave, frame: Frame) {
  draw_landscape(pen, cave, frame)
  draw_rock(pen, cave, frame)
  draw_river(pen, cave, frame)
  for channel in channels.lay_out(cave) {
    draw_line(pen, channel.line, "#00000026", 0.75)
    draw_line(pen, channel.line, "#16141e", 0.4)
  }

  draw_chambers(pen, cave)
}

fn draw_rock(pen: Pen, cave: Cave, frame: Frame) {
  depth = F64(cave.height)
  pen.fill_style = "#55703f"
  fill_below(pen, frame, -0.15, 0.05, 0)
  pen.fill_style = "#3b2b25"
  fill_below(pen, frame, 0.2, 0.1, 1)
  for layer, color in strata {
    pen.fill_style = color
    y = mix(1.1, depth, (F64(layer) + 0.5 * scatter(layer, 0)) / F64(strata.size))
    fill_below(pen, frame, y, 0.55, layer)
  }

  for grit in 0..1400 {
    at = Point(frame.left + frame.width * scatter(grit, 11), mix(0.6, depth, scatter(grit, 12)))
    color = if grit % 2 == 0 { "#ffe9c913" } else { "#00000020" }
    draw_line(
      pen,
      [at, at.moved(scatter(grit, 13).powi(3), 0.0)],
      color,
      mix(0.06, 0.2, scatter(grit, 14)),
    )
    if grit % 110 == 0 and at.y > 2.0 { draw_fossil(pen, at) }
  }
}

fn draw_fossil(pen: Pen, at: Point) {
  spiral = List.filled_by(40, step => {
    (angle, radius) = (F64(step) * 0.4 + at.x, 0.06 * (F64(step) * 0.058).exp())
    at.moved(radius * angle.cos(), radius * angle.sin())
  })

  draw_line(pen, spiral, "#ffe9c926", 0.08)
}

fn draw_river(pen: Pen, cave: Cave, frame: Frame) {
  roof = Point(0.0, F64(cave.height))
  pen.fill_style = "#0b101c"
  fill_below(pen, frame, roof.y - 0.2, 0.25, 21)
  use_blend(pen, roof.moved(0.0, 1.0), roof.moved(0.0, 2.6), ["#246f8c", "#0d2b45"])
  fill_below(pen, frame, channels.river_surface(cave), 0.04, 22)
}

fn draw_chambers(pen: Pen, cave: Cave) {
  outline = wall_path(cave)
  pen.save()
  pen.begin_path()
  pen.rect(0, -0.2, cave.width, cave.height)
  pen.clip()
  stroke_walls(pen, outline, "#0000001f", [1.3, 0.8])
  stroke_walls(pen, outline, "#c2a58166", [0.22])
  use_blend(pen, Point(0.0, -0.2), Point(0.0, 4.5), ["#3c3157", "#101928"])
  pen.fill(outline, :evenodd)
  pen.clip(outline, :evenodd)
  for cell in cave.hollow { draw_far_wall(pen, cave, cell) }
  stroke_walls(pen, outline, "#03060d30", [1.6, 1.0, 0.5])
  pen.restore()
}

fn stroke_walls(pen: Pen, outline: Path2D, color: Str, widths: [F64]) {
  pen.stroke_style = color
  for width in widths {
    pen.line_width = width
    pen.stroke(outline)
  }
}

fn wall_path(cave: Cave) -> Path2D {
  path = Path2D()
  for wall in trace_walls(cave.hollow) {
    start = wall[wall.size - 1].toward(wall[0], 0.5)
    path.move_to(start.x, start.y)
    for at, point in wall {
      end = point.toward(wall[(at + 1) % wall.size], 0.5)
      path.quadratic_curve_to(point.x, point.y, end.x, end.y)
    }
  }

  path
}

// Dim light and distant spikes give a chamber some depth.
fn draw_far_wall(pen: Pen, cave: Cave, cell: Cell) {
  if cell.y < 4 { return }
  chance = scatter(cell.x, cell.y)
  if chance < 0.07 { draw_glow(pen, center(cell), 5.0, "60 130 160", 0.13) }
  for down in [1, -1] {
    if cave.hollow.has(Cell { x: cell.x, y: cell.y - down }) or chance < 0.4 { continue }
    base = center(cell).moved(0.0, -0.9 * F64(down))
    length = F64(down) * mix(1.0, 2.6, scatter(cell.y, cell.x))
    pen.fill_style = "#37507033"
    fill_shape(pen, [base.moved(-0.45, 0.0), base.moved(0.0, length), base.moved(0.45, 0.0)])
  }
}
