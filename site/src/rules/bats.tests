fn cells(places: [(Int, Int)]) -> List<Cell> { places.map(((x, y)) => Cell { x, y }) }

// Looks for a way from the first of these open cells to the last.
fn way_through(places: [(Int, Int)]) -> List<Cell>? {
  open = cells(places)
  find_passage(Set.of(open), open[0], open[open.size - 1])
}

test "bats take the shorter way round a pillar" {
  ring = [(0, 0), (1, 0), (2, 0), (2, 1), (2, 2), (0, 1), (0, 2), (1, 2)]
  expect way_through(ring) == cells([(0, 0), (0, 1), (0, 2), (1, 2)])
}

test "cells that touch at a corner aren't a passage" {
  expect way_through([(0, 0), (1, 0), (2, 1), (3, 1)]) is none
  expect way_through([(0, 0), (1, 0), (1, 1), (2, 1), (3, 1)]) is not none
}

test "one closed cell anywhere breaks a passage, even at an end" {
  var open = Set.of(cells([(0, 0), (1, 0), (2, 0)]))
  open.swap_remove(Cell { x: each(0..3), y: 0 })
  expect find_passage(open, Cell { x: 0, y: 0 }, Cell { x: 2, y: 0 }) is none
}
