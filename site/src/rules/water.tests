import ./samples { sample }

// What Y, A, B, C and D each keep, and then what the river gets.
fn outcome(deposits: [Size], crack: Int) -> List<Int> {
  flow = trace_flow(sample, deposits, sample.cracks[crack])
  flow.shares.map(share => Int(share.kept)) + [Int(flow.drained)]
}

test "each drip keeps a unit, and the rest overflows to the river" {
  expect outcome([0, 0, 0, 0, 0], 0) == [0, 1, 0, 1, 0, 1]
}

test "a column keeps nothing and sends the water the other way" {
  expect outcome([0, 1, 0, 0, 0], 0) == [0, 0, 0, 0, 1, 2]
}

test "a small rain is spent before it reaches the lower chamber" {
  expect outcome([0, 0, 0, 0, 0], 2) == [0, 0, 1, 0, 0, 0]
}

test "a fork sends the odd unit left, and streams that meet make one drip" {
  flow = trace_flow(sample, [0, 0, 0, 0, 0], sample.cracks[1])
  expect flow.shares.map(share => share.received()) == [5, 3, 2, 3, 0]
  expect outcome([0, 0, 0, 0, 0], 1) == [0, 1, 1, 1, 0, 2]
}

test "when all are columns, the river gets everything" {
  expect outcome([0, 1, 1, 2, 1], 1) == [0, 0, 0, 0, 0, 5]
}
