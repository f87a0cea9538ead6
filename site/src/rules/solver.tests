import ../wild/maker { make }
import ../wild/name { Name }
import ./game { replay }
import ./samples { sample, sample_survey }
import ./survey

test "the solver gives just the rains that are still to come" {
  expect solve(Game(sample)) == [0, 0]
  expect solve(replay(sample, [0])) == [0]
  expect solve(replay(sample, [0, 0]))?.size == 0
}

test "a game can be hopeless while the bats still have their way" {
  // Here only the fork reaches D, and its other branch finishes C across the last way out.
  rerouted = sample_survey.replace("3 on A", "3 on B").replace("C then river", "C then C")
  game = replay(survey.read_cave(rerouted), [1])
  expect game.outcome() == :growing and solve(game) is none
}

test "a hint goes back just to the last rain before the game was lost" {
  expect advise(replay(sample, [0, 1])) == :go_back(1)
  expect advise(replay(sample, [0])) == :rain_on(0, 1)
  expect advise(replay(sample, [0, 0])) is none
}

test "a hint is quick even after a thousand rains that grew nothing" {
  cave = make(Name(:abyss, 65)).cave
  game = replay(cave, List.filled(1000, 0))
  some(:go_back(rains)) = advise(game) else panic("it can still be won")
  expect game.moves.size == 1000
  expect solve(replay(cave, game.moves[rains..])) is not none
  expect solve(replay(cave, game.moves[rains - 1..])) is none
}
