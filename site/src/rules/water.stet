// Where one rain's mineral goes. Nothing here changes the cave, so all of a rain's water meets the
// cave as it stood when the rain began.
import ./cave { Cave, Crack, Junction }
import ./laws

pub data Stream { to: Size, units: Size }

// What one junction did with the mineral that reached it.
pub data Share { kept: Size, first: Stream, second: Stream }

pub fn Share.received(self) -> Int { @kept + @first.units + @second.units }

// `shares` has an item for each junction, and `drained` is what reached the river.
pub data Flow { shares: List<Share>, drained: Size }

// The rule at a junction where earlier rains have left `deposit`.
pub spec fn is_divided(share: Share, junction: Junction, deposit: Size) -> Bool {
  is_fair = match junction.feature {
    // A fork halves the water, and an odd unit takes the first way.
    :fork(_) => share.kept == 0 and 0 <= share.first.units - share.second.units <= 1
    // A drip keeps a unit if there is one, and the rest overflows.
    :formation(_) if deposit < junction.capacity() =>
      share.kept == min(share.received(), 1) and share.second.units == 0
    // A column diverts everything.
    :formation(_) => share.kept == 0 and share.first.units == 0
  }

  is_fair and share.first.to == junction.first and share.second.to == junction.second
}

fn divide(junction: Junction, deposit: Size, units: Size) -> Share {
  claim result.received() == units and is_divided(result, junction, deposit)

  is_dripping = deposit < junction.capacity()
  kept = if is_dripping and units > 0 { 1 } else { 0 }
  diverted = if junction.feature is :fork(_) { units / 2 } else if is_dripping { 0 } else { units }
  Share {
    kept,
    first: Stream { to: junction.first, units: units - kept - diverted },
    second: Stream { to: junction.second, units: diverted },
  }
}

spec fn carried_to(place: Int, stream: Stream) -> Int {
  if stream.to == place { stream.units } else { 0 }
}

// All that the crack and these junctions send to a junction or to the river.
spec fn inflow(place: Int, crack: Crack, shares: [Share]) -> Int {
  (if crack.to == place { crack.units } else { 0 })
    + shares.sum(share => carried_to(place, share.first) + carried_to(place, share.second))
}

pub fn trace_flow(cave: Cave, deposits: [Size], crack: Crack) -> Flow {
  require deposits.size == cave.junctions.size and crack.to <= cave.river()
  claim result.shares.size == cave.junctions.size

  // Every unit is deposited or leaves by the river.
  claim result.shares.sum(share => share.kept) + result.drained == crack.units

  // Each junction divides just what was sent to it, by the state that it was in before this rain.
  claim every at in 0..cave.junctions.size {
    result.shares[at].received() == inflow(at, crack, result.shares)
  }

  claim every at in 0..cave.junctions.size {
    is_divided(result.shares[at], cave.junctions[at], deposits[at])
  }

  claim result.drained == inflow(cave.river(), crack, result.shares)
  claim every at in 0..cave.junctions.size {
    result.shares[at].received() == laws.sent_to(at, at, cave, deposits, crack)
  }

  claim result.drained == laws.sent_to(cave.river(), cave.river(), cave, deposits, crack)

  var waiting = List.filled(cave.river() + 1, 0), shares = List<Share>()
  waiting[crack.to] = crack.units
  for at, junction in cave.junctions {
    invariant shares.sum(done => done.kept) + waiting.sum() == crack.units
    invariant every done in 0..at {
      waiting[done] == 0 and shares[done].received() == inflow(done, crack, shares)
    }

    invariant every later in at..=cave.river() { waiting[later] == inflow(later, crack, shares) }
    invariant every later in at..=cave.river() {
      waiting[later] == laws.sent_to(later, at, cave, deposits, crack)
    }

    share = divide(junction, deposits[at], waiting[at])
    waiting[at] = 0
    waiting[share.first.to] += share.first.units
    waiting[share.second.to] += share.second.units
    shares.push(share)
  }

  Flow { shares, drained: waiting[cave.river()] }
}
