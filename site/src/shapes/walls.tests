import ../caves/choices { each_level }
import ./geometry { center }

// A point is inside if a ray from it crosses the walls an odd number of times.
fn is_inside(point: Point, walls: [List<Point>]) -> Bool {
  var crossings = 0
  for wall in walls {
    for at, from in wall {
      to = wall[(at + 1) % wall.size]
      if (from.y < point.y) == (to.y < point.y) { continue }
      if from.toward(to, (point.y - from.y) / (to.y - from.y)).x > point.x { crossings += 1 }
    }
  }

  crossings % 2 == 1
}

test "the walls enclose the middle of every hollow cell, and of no rock" {
  set_time_limit(120s)
  cave = each_level(10).cave
  walls = trace_walls(cave.hollow)
  for y in 0..cave.height {
    for x in 0..cave.width {
      expect is_inside(center(Cell { x, y }), walls) == cave.hollow.has(Cell { x, y })
    }
  }
}
