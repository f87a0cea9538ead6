import ../caves/catalog { levels }
import ../rules/cave { Cell }
import ../rules/samples { sample }

test "each channel runs from what feeds it to what it feeds" {
  ends = lay_out(sample).map(it => (it.source, it.line[0], it.line[segments]))
  expect ends.size == 11
  expect ends[0] == (:crack(0), Point(3.5, 0.0), Point(3.5, 3.0))
  expect ends[4] == (:second(0), Point(5.5, 1.5), Point(7.5, 3.0))
  expect ends[5] == (:first(1), Point(3.0, 5.0), Point(3.5, 9.0))
  expect ends[6] == (:second(1), Point(4.0, 5.0), Point(6.5, 9.0))
  expect ends[10] == (:both(4), Point(6.5, 11.0), Point(6.5, 15.0))
}

test "no channel is drawn through a chamber, and every cave has a drain into the river" {
  cave = levels[each(0..levels.size)].cave
  all = lay_out(cave)
  expect all.any(it => it.to == cave.river() and it.line[segments].y == river_surface(cave))
  for point in all.flat_map(it => it.line[1..segments]) {
    expect not cave.hollow.has(Cell {
      x: point.x.floor().to_int_clamped(),
      y: point.y.floor().to_int_clamped(),
    })
  }
}

// The rock that water enters a junction by, or leaves it by.
fn ends_of(junction: Junction) -> (Point, Point) {
  match junction.feature {
    :formation(stone) => (root(stone), foot(stone))
    :fork(cell) => (center(cell), center(cell))
  }
}

test "in every cave, each channel runs downhill from its source to a junction or into the river" {
  cave = levels[each(0..levels.size)].cave
  for it in lay_out(cave) {
    (first, last) = (it.line[0], it.line[segments])
    source = match it.source {
      :crack(at) => opening(cave.cracks[at])
      :first(at) | :second(at) | :both(at) => ends_of(cave.junctions[at]).1
    }

    expect first.y == source.y and (first.x - source.x).abs() <= 0.5
    expect first.y < last.y and it.line.all(point => 0.0 < point.x < F64(cave.width))
    if cave.junctions.get(it.to) is some(junction) {
      expect last == ends_of(junction).0
    } else {
      expect last.y == river_surface(cave)
    }
  }
}

test "a fork's odd unit goes left, as the page says" {
  cave = levels[each(0..levels.size)].cave
  for it in lay_out(cave) {
    if it.source is :first(at) and cave.junctions[at].feature is :fork(_) {
      expect it.line[segments].x < it.line[0].x
    }
  }
}
