import json
import ./caves/catalog { levels }

test "whatever numbers were saved, any cave opens, and the same game comes back through JSON" (
  presses: List<u8>,
  damage: List<Int>,
  best: Int,
) {
  level = levels[each(0..levels.size)]
  var progress = Progress {}
  progress.moves[level.id] = presses.map(press => Int(press) % level.cave.cracks.size) + damage
  progress.best[level.id] = best
  attempt = Attempt(progress, level)
  attempt.save_in(edit progress)
  loaded = json.decode<Progress>(json.encode(progress))
  expect loaded == progress
  expect Attempt(loaded, level).game.moves == attempt.moves()
}
