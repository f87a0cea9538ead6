import ../caves/catalog { levels }
import ../picture/rainfall { Rainfall }
import ../rules/game { Game }
import ./channels { lay_out }

// Every set of channels that one rain can run through, as their places in `all`.
fn wet_sets(cave: Cave, all: [Channel]) -> Set<List<Int>> {
  var games: List<Game> = [Game(cave)], seen = Set<List<Size>>(), sets = Set<List<Int>>()
  while games.pop() is some(game) {
    for crack in 0..cave.cracks.size {
      rain = Rainfall(game, crack)
      sets.add(List.filled_by(all.size, at => at).filter(at => rain.load(cave, all[at].source) > 0))
      var next = copy game
      next.rain(crack)
      if seen.add(next.deposits) { games.push(next) }
    }
  }

  sets
}

test "in every cave and at any size, a forecast's numbers touch their channels and no other label" {
  set_time_limit(300s)
  cave = levels[each(0..levels.size)].cave
  all = lay_out(cave)
  for set in wet_sets(cave, all) {
    wet = set.map(at => all[at])
    for tenths in 10..=17 {
      size = F64(tenths) / 10.0
      var labels = List<Disc>()
      for junction in cave.junctions {
        if junction.feature is :formation(stone) { labels.push(tag_of(stone, size)) }
      }

      loads = place_loads(cave, wet, size)
      expect loads.size == wet.size
      for at, load in loads {
        expect wet[at].line.any(point => point.distance_to(load.middle) < load.radius)
        expect labels.all(it => it.middle.distance_to(load.middle) >= it.radius + load.radius)
        labels.push(load)
      }
    }
  }
}
