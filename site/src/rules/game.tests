import ./samples { sample }

test "a column diverts the next rain, and not the one that finished it" {
  first = replay(sample, [0])
  expect first.deposits == [0, 1, 0, 1, 0] and first.outcome() == :growing
  second = replay(sample, [0, 0])
  expect second.deposits == [0, 1, 0, 1, 1] and second.outcome() == :won
  expect (second.rained, second.drained) == (6, 3)
}

test "a drip closes a cell at the spike and a cell at the mound" {
  open = replay(sample, [0]).open_cells()
  expect [9, 10, 11, 12].map(y => open.has(Cell { x: 3, y })) == [false, true, true, false]
}

test "columns across both ways shut the bats in" {
  expect replay(sample, [1]).outcome() == :growing
  expect replay(sample, [0, 1]).outcome() == :bats_shut_in
}

test "finishing the marked columns doesn't win if the same rain shuts the bats in" {
  game = replay(sample, [0, 1])
  expect game.columns_left() == 0 and game.passage() is none and game.outcome() != :won
}

test "a replay stops at a crack that isn't there, or at the end of the game" {
  expect replay(sample, [2, each(-1, 3), 0]).moves == [2]
  expect replay(sample, [0, 0, 1]).moves == [0, 0]
}
