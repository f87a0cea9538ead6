import json

test "whatever numbers were saved, any cave opens, and the same game comes back through JSON" (
  presses: List<u8>,
  damage: List<Int>,
  best: Int,
) {
  number = each(0..levels.size)
  level = levels[number]
  var progress = Progress {}
  progress.moves[level.id] = presses.map(press => Int(press) % level.cave.cracks.size) + damage
  progress.best[level.id] = best
  attempt = Attempt(progress, number)
  attempt.save_in(edit progress)
  loaded = json.decode<Progress>(json.encode(progress))
  expect loaded == progress
  expect Attempt(loaded, number).game.moves == attempt.moves()
}
