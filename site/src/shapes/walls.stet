// Turns a cave's square cells into walls that look worn by water.
import ../rules/cave { Cell }
import ./geometry { Point, scatter }

const roughness = 0.3

// Gives a closed loop for each wall. It has a point near the middle of every side where a hollow
// cell meets rock, so it never strays far from the cells that the rules use.
pub fn trace_walls(hollow: Set<Cell>) -> List<List<Point>> {
  var sides = exposed_sides(hollow), walls = List<List<Point>>()
  for start in sides.keys() {
    var wall = List<Point>(), corner = start
    while sides.swap_remove(corner) is some(next) {
      wall.push(rough_middle(corner, next))
      corner = next
    }

    if not wall.is_empty() { walls.push(wall) }
  }

  walls
}

// Maps each corner on a wall to the next one, going clockwise round the hollow.
fn exposed_sides(hollow: Set<Cell>) -> Map<(Int, Int), (Int, Int)> {
  var sides = Map<(Int, Int), (Int, Int)>()
  for cell in hollow {
    (x, y) = (cell.x, cell.y)
    if not hollow.has(Cell { x, y: y - 1 }) { sides[(x, y)] = (x + 1, y) }
    if not hollow.has(Cell { x: x + 1, y }) { sides[(x + 1, y)] = (x + 1, y + 1) }
    if not hollow.has(Cell { x, y: y + 1 }) { sides[(x + 1, y + 1)] = (x, y + 1) }
    if not hollow.has(Cell { x: x - 1, y }) { sides[(x, y + 1)] = (x, y) }
  }

  sides
}

fn rough_middle(from: (Int, Int), to: (Int, Int)) -> Point {
  (x, y) = (from.0 + to.0, from.1 + to.1)

  // The side across the mouth is lifted above the ground, so that the mouth is drawn open.
  lift = if y == 0 { 2.0 } else { 0.0 }
  Point(F64(x) / 2.0, F64(y) / 2.0 - lift)
    .moved((scatter(x, y) - 0.5) * roughness, (scatter(y, x) - 0.5) * roughness)
}
