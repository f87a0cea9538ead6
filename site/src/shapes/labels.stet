// Where the numbers go in the picture. `size` is a label's height in cells.
import ../rules/cave { Cave, Formation }
import ./channels { Channel, root }
import ./geometry { Point, along }

pub data Disc { middle: Point, radius: F64 }

fn Disc.overlap(self, other: Disc) -> F64 {
  max(@radius + other.radius - @middle.distance_to(other.middle), 0.0)
}

// The tag over a spike.
pub fn tag_of(stone: Formation, size: F64) -> Disc {
  Disc { middle: root(stone).moved(0.0, -0.75 * size), radius: 0.64 * size }
}

// A disc for the number of units in each of these channels, clear of the tags and of each other.
pub fn place_loads(cave: Cave, wet: [Channel], size: F64) -> List<Disc> {
  var taken = List<Disc>(), loads = List<Disc>()
  for junction in cave.junctions {
    if junction.feature is :formation(stone) { taken.push(tag_of(stone, size)) }
  }

  for channel in wet {
    load = places_on(channel, 0.46 * size).min_by(place => taken.sum(it => it.overlap(place)))
      else panic("a channel has places")
    taken.push(load)
    loads.push(load)
  }

  loads
}

// The best come first. Those beside the line are for a channel so short that a tag covers it.
fn places_on(channel: Channel, radius: F64) -> List<Disc> {
  best = along(channel.line, 0.35)
  middles = ([best] + channel.line).sorted_by(point => point.distance_to(best))
  var places = List<Disc>()
  for side in [0.0, 0.9, -0.9] {
    for middle in middles {
      places.push(Disc { middle: middle.moved(side * radius, 0.0), radius })
    }
  }

  places
}
