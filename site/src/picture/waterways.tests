import ../rules/game { replay }
import ../rules/samples { sample }

// The fork's two ways, and then A's overflow and its diversion.
fn courses(game: Game) -> List<Course> {
  [Source.first(0), :second(0), :first(1), :second(1)].map(source => course(game, source))
}

test "a column dries up its overflow and opens its other channel, and a fork always uses both" {
  expect courses(Game(sample)) == [:in_use, :in_use, :in_use, :awaiting_column]
  expect courses(replay(sample, [0])) == [:in_use, :in_use, :abandoned, :in_use]
}
