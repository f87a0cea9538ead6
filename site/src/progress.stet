// What's kept between visits.
import json { Json }

// Caves are named by their ids. `moves` has the rains played in each, and `best` the fewest that
// have won it.
pub data Progress {
  current: Text = "",
  moves: Map<Text, List<Int>> = Map(),
  best: Map<Text, Int> = Map(),
}

pub Progress is Json

pub fn Progress.record_win(edit self, id: Str, rains: Int) {
  claim @best.get(id) == min(rains, (old @best).get(id) else rains)

  // No record is ever lost or made worse.
  claim every other, before in old @best { @best.get(other) is some(now) and now <= before }

  @best[id] = min(rains, @best.get(id) else rains)
}
