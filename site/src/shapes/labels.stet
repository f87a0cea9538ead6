// Where the numbers go in the picture. `size` is a label's height in cells.
import ../rules/cave { Cave, Formation }
import ./channels { Channel, root }
import ./geometry { Point, along }

pub data Disc { middle: Point, radius: F64 }

// The tag over a spike.
pub fn tag_of(stone: Formation, size: F64) -> Disc {
  Disc { middle: root(stone).moved(0.0, -0.75 * size), radius: 0.64 * size }
}

// A disc for the number of units in each of these channels.
pub fn place_loads(cave: Cave, wet: [Channel], size: F64) -> List<Disc> {
  wet.map(channel => Disc { middle: along(channel.line, 0.35), radius: 0.46 * size })
}
