// Where the numbers and the warning go in the picture. `size` is a label's height in cells.
import ../rules/cave { Cave, Crack, Formation }
import ./channels { Channel, cloud_over, root }
import ./frame { Frame }
import ./geometry { Point, along }

pub data Disc { middle: Point, radius: F64 }

fn Disc.overlap(self, other: Disc) -> F64 {
  max(@radius + other.radius - @middle.distance_to(other.middle), 0.0)
}

// The tag over a spike.
pub fn tag_of(stone: Formation, size: F64) -> Disc {
  Disc { middle: root(stone).moved(0.0, -0.75 * size), radius: 0.64 * size }
}

// A disc for the number of units in each of these channels, clear of the tags and of each other.
pub fn place_loads(cave: Cave, wet: [Channel], size: F64) -> List<Disc> {
  var taken = cave.stones().map(((_, stone)) => tag_of(stone, size)), loads = List<Disc>()
  for channel in wet {
    load = places_on(channel, 0.46 * size).min_by(place => taken.sum(it => it.overlap(place)))
      else panic("a channel has places")
    taken.push(load)
    loads.push(load)
  }

  loads
}

// The best come first. Those beside the line are for a channel so short that a tag covers it.
fn places_on(channel: Channel, radius: F64) -> List<Disc> {
  best = along(channel.line, 0.35)
  middles = ([best] + channel.line).sorted_by(point => point.distance_to(best))
  var places = List<Disc>()
  for side in [0.0, 0.9, -0.9] {
    for middle in middles {
      places.push(Disc { middle: middle.moved(side * radius, 0.0), radius })
    }
  }

  places
}

// A line of words, in pixels, with a tail under it that points down at `x`.
pub data Banner { x: F64, top: F64, height: F64, tail: F64 }

// The warning goes over its cloud. In a low sky it shrinks, so that it ends above the grains.
pub fn place_warning(crack: Crack, frame: Frame) -> Banner {
  crown = frame.to_pixels(cloud_over(crack).moved(0.0, -1.6))
  lowest = frame.to_pixels(cloud_over(crack).moved(0.0, -0.4)).y
  height = min(24.0, lowest)
  top = max(crown.y - height - 5.0, 0.0)
  Banner { x: crown.x, top, height, tail: min(6.0, lowest - top - height) }
}
