// What's kept between visits.
import json { Json }
import ./caves/catalog { Level }

// Caves are named by their ids. `moves` has the rains played in each, and `best` the fewest that
// have won it.
pub data Progress {
  current: Text = "",
  moves: Map<Text, List<Int>> = Map(),
  best: Map<Text, Int> = Map(),
}

pub Progress is Json

// The fewest rains that have won a cave. No play can beat the par, so a saved number that does is
// damage, and isn't a record.
pub fn Progress.record_in(self, level: Level) -> Int? {
  claim if result is some(rains) { rains >= level.par and @best.get(level.id) == rains }
  claim if @best.get(level.id) is some(rains) and rains >= level.par { result == rains }

  rains = try @best.get(level.id)
  if rains < level.par { none } else { rains }
}

pub fn Progress.record_win(edit self, level: Level, rains: Int) {
  claim @best.get(level.id) == min(rains, old @record_in(level) else rains)

  // No record is ever lost or made worse, and no other cave's is invented or changed.
  claim if rains >= level.par and old @record_in(level) is some(before) {
    @record_in(level) is some(now) and now <= before
  }

  claim every other: Text {
    other == level.id or @best.get(other) == (old @best).get(other)
  }

  claim identical(self, Progress { ..old self, best: @best })

  @best[level.id] = min(rains, @record_in(level) else rains)
}
