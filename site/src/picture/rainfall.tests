import ../rules/game { replay }
import ../rules/samples { sample }

test "each channel is shown with the units that it carries" {
  rain = Rainfall(replay(sample, [0]), 1)
  loads = channels.lay_out(sample).map(channel => rain.load(sample, channel.source))

  // These are the three cracks, the two ways of Y, A and B, and the drains under C and D.
  expect loads == [0, 5, 0, 3, 2, 0, 3, 1, 0, 0, 2]
}
