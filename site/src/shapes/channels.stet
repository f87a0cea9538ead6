// Lays out the channels that carry water through the rock.
import ../rules/cave { Cave, Crack, Formation, Junction }
import ./geometry { Point, center, mix, scatter }

const segments = 16

// What feeds a channel: a crack, or one or both of a junction's ways on.
pub type Source = crack(Int) | first(Int) | second(Int) | both(Int)

pub data Channel { source: Source, to: Size, line: List<Point> }

pub fn opening(crack: Crack) -> Point { Point(F64(crack.x) + 0.5, 0.0) }

pub fn cloud_over(crack: Crack) -> Point { opening(crack).moved(0.0, -3.7) }

// Where a spike hangs from the roof.
pub fn root(stone: Formation) -> Point { Point(F64(stone.x) + 0.5, F64(stone.top)) }

// Where a mound stands on the floor.
pub fn foot(stone: Formation) -> Point { Point(F64(stone.x) + 0.5, F64(stone.floor())) }

pub fn river_surface(cave: Cave) -> F64 { F64(cave.height) + 1.0 }

// The source and the end of every way that water can take, from the cracks and from the first
// `count` junctions.
pub spec fn ways(cave: Cave, count: Int) -> [(Source, Size)] {
  decreases count

  if not 0 < count <= cave.junctions.size { return ways_in(cave, cave.cracks.size) }
  ways(cave, count - 1) + ways_from(count - 1, cave.junctions[count - 1])
}

pub spec fn ways_in(cave: Cave, count: Int) -> [(Source, Size)] {
  decreases count

  if not 0 < count <= cave.cracks.size { return [] }
  ways_in(cave, count - 1) + [(Source.crack(count - 1), cave.cracks[count - 1].to)]
}

pub spec fn ways_from(at: Size, junction: Junction) -> [(Source, Size)] {
  if junction.first == junction.second { return [(Source.both(at), junction.first)] }
  [(Source.first(at), junction.first), (Source.second(at), junction.second)]
}

pub fn lay_out(cave: Cave) -> List<Channel> {
  claim result.map(it => (it.source, it.to)) == ways(cave, cave.junctions.size)

  var all = List<Channel>()
  for at, crack in cave.cracks {
    invariant all.map(it => (it.source, it.to)) == ways_in(cave, at)

    all.push(channel(cave, :crack(at), opening(crack), crack.to))
  }

  for at in 0..cave.junctions.size {
    invariant all.map(it => (it.source, it.to)) == ways(cave, at)

    all.append(ways_on(cave, at))
  }

  all
}

fn ways_on(cave: Cave, at: Int) -> List<Channel> {
  require 0 <= at < cave.junctions.size
  claim result.map(it => (it.source, it.to)) == ways_from(at, cave.junctions[at])

  junction = cave.junctions[at]
  (start, spread) = match junction.feature {
    :formation(stone) => (foot(stone), 0.5)
    :fork(cell) => (center(cell), 0.0)
  }

  if junction.first == junction.second { return [channel(cave, :both(at), start, junction.first)] }

  // Each way leaves from its own side of the mound, so that the two don't cross.
  side =
    spread * (inlet(cave, junction.first, start).x - inlet(cave, junction.second, start).x).sign()
  [
    channel(cave, :first(at), start.moved(side, 0.0), junction.first),
    channel(cave, :second(at), start.moved(-side, 0.0), junction.second),
  ]
}

// Where water that leaves `from` enters a junction, or the river straight below.
fn inlet(cave: Cave, to: Size, from: Point) -> Point {
  junction = cave.junctions.get(to) else return Point(from.x, river_surface(cave))
  match junction.feature {
    :formation(stone) => root(stone)
    :fork(cell) => center(cell)
  }
}

fn channel(cave: Cave, source: Source, from: Point, to: Size) -> Channel {
  end = inlet(cave, to, from)
  line = List.filled_by(segments + 1, at => {
    wobble = if 0 < at < segments { 0.2 } else { 0.0 }
    bend(from, end, F64(at) / F64(segments))
      .moved((scatter(at, to) - 0.5) * wobble, (scatter(to, at) - 0.5) * wobble)
  })

  Channel { source, to, line }
}

// A point of a cubic curve that leaves and arrives going straight down.
fn bend(from: Point, to: Point, part: F64) -> Point {
  rest = 1.0 - part
  (early, late, last) = (3.0 * rest * rest * part, 3.0 * rest * part * part, part * part * part)
  Point(mix(from.x, to.x, late + last), mix(from.y, to.y, 0.6 * early + 0.4 * late + last))
}
