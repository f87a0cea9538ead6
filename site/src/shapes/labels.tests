import ../caves/choices { each_level, each_wild_name }
import ../caves/walk { walk_from }
import ../picture/rainfall { Rainfall }
import ../rules/game { Game }
import ../wild/maker { make }
import ./channels { lay_out }
import ./frame { fit }
import ./geometry { smoothed }

// Every set of channels that one rain can run through, as their places in `all`.
fn wet_sets(cave: Cave, all: [Channel]) -> Set<List<Int>> {
  var walk = walk_from(Game(cave)), sets = Set<List<Int>>()
  while walk.next() is some(game) {
    for crack in 0..cave.cracks.size {
      rain = Rainfall(game, crack)
      sets.add(List.filled_by(all.size, at => at).filter(at => rain.load(cave, all[at].source) > 0))
    }

    _ = walk.go_on_from(game)
  }

  sets
}

test "in every cave and at any size, a forecast's numbers touch their channels and no other label" {
  set_time_limit(300s)
  cave = each_level(10).cave
  all = lay_out(cave)
  for set in wet_sets(cave, all) {
    wet = set.map(at => all[at])
    for tenths in 10..=17 {
      size = F64(tenths) / 10.0
      var labels = cave.stones().map(((_, stone)) => tag_of(stone, size))
      loads = place_loads(cave, wet, size)
      expect loads.size == wet.size
      for at, load in loads {
        // A long channel's points are further apart than a label is wide, so this looks between
        // them.
        on_line = wet[at].line + smoothed(wet[at].line)
        expect on_line.any(point => point.distance_to(load.middle) < load.radius)
        expect labels.all(it => it.middle.distance_to(load.middle) >= it.radius + load.radius)
        labels.push(load)
      }
    }
  }
}

test "in a wild cave, even the largest tags are clear of each other, the other stones and the sky" {
  set_time_limit(120s)
  stones = make(each_wild_name(50)).cave.stones().map(((_, stone)) => stone)
  for stone in stones {
    tag = tag_of(stone, 1.7)
    expect tag.middle.y > tag.radius
    for other in stones.filter(other => other != stone) {
      // A stone is less than a cell wide on each side of its middle.
      nearest = Point(root(other).x, tag.middle.y.clamp(F64(other.top), F64(other.floor())))
      expect tag.overlap(tag_of(other, 1.7)) == 0.0
      expect tag.overlap(Disc { middle: nearest, radius: 1.0 }) == 0.0
    }
  }
}

test "in every cave, the lowest fifth of a phone's picture is clear of tags, for a headline" {
  set_time_limit(120s)
  cave = each_level(50).cave

  // These are the tallest and the shortest picture for its width on the three phones.
  for (width, height) in [(360.0, 403.2), (390.0, 392.0)] {
    framing = fit(cave, width, height)
    for (_, stone) in cave.stones() {
      tag = tag_of(stone, framing.label_size())
      expect framing.to_pixels(tag.middle.moved(0.0, tag.radius)).y <= 0.8 * height
    }
  }
}
