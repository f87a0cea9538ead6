// What's kept between visits.
import json { Json }
import ./caves/catalog { Level }
import ./wild/name { Depth, Name, names_at }

// Caves are named by their ids. `moves` has the rains played in each, and `best` the fewest that
// have won it.
pub data Progress {
  current: Text = "",
  moves: Map<Text, List<Int>> = Map(),
  best: Map<Text, Int> = Map(),
}

pub Progress is Json

// The fewest rains that have won a cave. No play can beat the par, so a saved number that does is
// damage, and isn't a record.
pub fn Progress.record_for(self, id: Str, par: Int) -> Int? {
  claim if result is some(rains) { rains >= par and @best.get(id) == rains }
  claim if @best.get(id) is some(rains) and rains >= par { result == rains }

  rains = try @best.get(id)
  if rains < par { none } else { rains }
}

pub fn Progress.record_in(self, level: Level) -> Int? {
  claim if result is some(rains) { rains >= level.par and @best.get(level.id) == rains }
  claim if @best.get(level.id) is some(rains) and rains >= level.par { result == rains }

  @record_for(level.id, level.par)
}

pub fn Progress.record_win(edit self, level: Level, rains: Int) {
  claim @best.get(level.id) == min(rains, old @record_in(level) else rains)

  // No record is ever lost or made worse, and no other cave's is invented or changed.
  claim if rains >= level.par and old @record_in(level) is some(before) {
    @record_in(level) is some(now) and now <= before
  }

  claim every other: Text {
    other == level.id or @best.get(other) == (old @best).get(other)
  }

  claim identical(self, Progress { ..old self, best: @best })

  @best[level.id] = min(rains, @record_in(level) else rains)
}

// Whether a wild cave has been won, or has rains in it.
pub fn Progress.has_tried(self, name: Name) -> Bool {
  claim result
    == ((@best.get(name.id()) is some(best) and best >= name.par())
      or (@moves.get(name.id()) is some(moves) and moves.size > 0))

  @record_for(name.id(), name.par()) is not none or @moves.get(name.id())?.is_empty() == false
}

// The wild caves that Caves lists, by depth and then number.
pub fn Progress.tried_caves(self) -> List<Name> {
  claim every name: Name { result.has(name) == @has_tried(name) }

  (names_at(:shallow) + names_at(:deep) + names_at(:abyss)).filter(name => @has_tried(name))
}

// The caves that Surprise me picks from.
pub fn Progress.surprises(self, depth: Depth) -> List<Name> {
  claim not result.is_empty() and (every name in result { name.depth == depth })
  claim if any name in names_at(depth) { not @has_tried(name) } {
    every name in result { not @has_tried(name) }
  }

  untried = names_at(depth).filter(name => not @has_tried(name))
  if untried.is_empty() { names_at(depth) } else { untried }
}
