import ./name { Depth, Name, Number }
import ./samples { rough_cave }

test "rock surrounds the hollow, and each stone spans a chamber that's level beside it" (
  number: Number,
) {
  cave = rough_cave(Name(each(Depth.all), number))
  for cell in cave.hollow {
    expect 0 < cell.x < cave.width - 1 and cell.y < cave.height - 1
  }

  expect cave.hollow.keys().count(cell => cell.y == 0) == 2 and cave.hollow.has(cave.mouth)
  for junction in cave.junctions {
    :formation(stone) = junction.feature else continue
    for y in stone.top - 1..=stone.floor() {
      for x in stone.x - 1..=stone.x + 1 {
        expect cave.hollow.has(Cell { x, y }) == (stone.top <= y < stone.floor())
      }
    }
  }
}

test "cells that touch only at a corner are a pinch" {
  (a, b, joint) = (Cell { x: 1, y: 1 }, Cell { x: each(0, 2), y: 2 }, Cell { x: 1, y: 2 })
  expect has_pinch(Set.of([a, b])) and not has_pinch(Set.of([a, b, joint]))
}
