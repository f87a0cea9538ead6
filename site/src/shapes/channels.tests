import ../caves/choices { each_level, each_wild_name }
import ../rules/cave { Cell }
import ../rules/samples { sample }
import ../wild/maker { make }
import ./labels { tag_of }

test "each channel runs from what feeds it to what it feeds" {
  ends = lay_out(sample).map(it => (it.source, it.line[0], it.line[segments]))
  expect ends.size == 11
  expect ends[0] == (:crack(0), Point(3.5, 0.0), Point(3.5, 3.0))
  expect ends[4] == (:second(0), Point(5.5, 1.5), Point(7.5, 3.0))
  expect ends[5] == (:first(1), Point(3.0, 5.0), Point(3.5, 9.0))
  expect ends[6] == (:second(1), Point(4.0, 5.0), Point(6.5, 9.0))
  expect ends[10] == (:both(4), Point(6.5, 11.0), Point(6.5, 15.0))
}

test "no channel is drawn through a chamber, and every cave has a drain into the river" {
  set_time_limit(120s)
  cave = each_level(50).cave
  all = lay_out(cave)
  expect all.any(it => it.to == cave.river() and it.line[segments].y == river_surface(cave))
  for point in all.flat_map(it => it.line[1..segments]) {
    expect not cave.hollow.has(Cell {
      x: point.x.floor().to_int_clamped(),
      y: point.y.floor().to_int_clamped(),
    })
  }
}

// The rock that water enters a junction by, or leaves it by.
fn ends_of(junction: Junction) -> (Point, Point) {
  match junction.feature {
    :formation(stone) => (root(stone), foot(stone))
    :fork(cell) => (center(cell), center(cell))
  }
}

test "in every cave, each channel runs downhill from its source to a junction or into the river" {
  set_time_limit(120s)
  cave = each_level(50).cave
  for it in lay_out(cave) {
    (first, last) = (it.line[0], it.line[segments])
    source = match it.source {
      :crack(at) => opening(cave.cracks[at])
      :first(at) | :second(at) | :both(at) => ends_of(cave.junctions[at]).1
    }

    expect first.y == source.y and (first.x - source.x).abs() <= 0.5
    expect first.y < last.y and it.line.all(point => 0.0 < point.x < F64(cave.width))
    if cave.junctions.get(it.to) is some(junction) {
      expect last == ends_of(junction).0
    } else {
      expect last.y == river_surface(cave)
    }
  }
}

test "a fork's odd unit goes left, as the page says" {
  set_time_limit(120s)
  cave = each_level(50).cave
  for it in lay_out(cave) {
    if it.source is :first(at) and cave.junctions[at].feature is :fork(_) {
      expect it.line[segments].x < it.line[0].x
    }
  }
}

fn turn(a: Point, b: Point, c: Point) -> F64 {
  (b.x - a.x) * (c.y - a.y) - (b.y - a.y) * (c.x - a.x)
}

fn do_cross(one: [Point], other: [Point]) -> Bool {
  for i in 1..one.size {
    for j in 1..other.size {
      (a, b, c, d) = (one[i - 1], one[i], other[j - 1], other[j])
      if turn(a, b, c) * turn(a, b, d) < 0.0 and turn(c, d, a) * turn(c, d, b) < 0.0 { return true }
    }
  }

  false
}

// Labels are at their largest on a phone, where they're 1.7 cells high.
test "in a wild cave, a channel crosses no other, and passes under no tag but its own" {
  set_time_limit(120s)
  cave = make(each_wild_name(50)).cave
  all = lay_out(cave)
  for at, it in all {
    // Those that join may touch as they do, and so may a fork's.
    for other in all[..at].filter(other => other.to != it.to or it.to == cave.river()) {
      expect other.line[0] == it.line[0] or not do_cross(it.line, other.line)
    }

    for (place, stone) in cave.stones() {
      tag = tag_of(stone, 1.7)
      expect place == it.to
        or it.line.all(point => point.distance_to(tag.middle) > tag.radius + 0.2)
    }
  }
}
