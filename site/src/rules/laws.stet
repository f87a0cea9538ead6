// The rules of the game, as its claims state them. Nothing here runs. A cave's state is its
// `deposits`, which are the units that have been left at each junction.
import ./bats
import ./cave { Cave, Cell, Crack, Junction }

pub spec fn is_stone(cell: Cell, cave: Cave, deposits: [Int]) -> Bool {
  any at in 0..min(cave.junctions.size, deposits.size) {
    cave.junctions[at].feature is :formation(stone) and stone.has_reached(cell, deposits[at])
  }
}

pub spec fn is_open(cell: Cell, cave: Cave, deposits: [Int]) -> Bool {
  cave.hollow.has(cell) and not is_stone(cell, cave, deposits)
}

pub spec fn is_way_out(route: [Cell], cave: Cave, deposits: [Int]) -> Bool {
  bats.is_unbroken(route, cave.roost, cave.mouth)
    and (every at in 0..route.size { is_open(route[at], cave, deposits) })
}

pub spec fn can_leave(cave: Cave, deposits: [Int]) -> Bool {
  any route: List<Cell> { is_way_out(route, cave, deposits) }
}

pub spec fn has_every_marked_column(cave: Cave, deposits: [Int]) -> Bool {
  every at in 0..min(cave.junctions.size, deposits.size) {
    if cave.junctions[at].feature is :formation(stone) and stone.is_marked {
      stone.head_start + deposits[at] == stone.half_height
    }
  }
}

pub spec fn is_won(cave: Cave, deposits: [Int]) -> Bool {
  can_leave(cave, deposits) and has_every_marked_column(cave, deposits)
}

pub spec fn has_no_less_stone(later: [Int], earlier: [Int]) -> Bool {
  later.size == earlier.size and (every at in 0..later.size { later[at] >= earlier[at] })
}

// How many of the units that reach a junction stay there.
pub spec fn kept(units: Int, junction: Junction, deposit: Int) -> Int {
  if units > 0 and deposit < junction.capacity() { 1 } else { 0 }
}

// How many of them it sends on to `place`.
spec fn passed_on(place: Int, units: Int, junction: Junction, deposit: Int) -> Int {
  (first, second) = match junction.feature {
    :fork(_) => ((units + 1) / 2, units / 2)
    :formation(_) if deposit < junction.capacity() => (units - kept(units, junction, deposit), 0)
    :formation(_) => (0, units)
  }

  (if junction.first == place { first } else { 0 })
    + (if junction.second == place { second } else { 0 })
}

// The units that a crack and the first `count` junctions send to a junction or to the river.
pub spec fn sent_to(place: Int, count: Int, cave: Cave, deposits: [Int], crack: Crack) -> Int {
  decreases count

  last = count - 1
  if not 0 <= last < min(cave.junctions.size, deposits.size) {
    return if crack.to == place { crack.units } else { 0 }
  }

  units = sent_to(last, last, cave, deposits, crack)
  sent_to(place, last, cave, deposits, crack)
    + passed_on(place, units, cave.junctions[last], deposits[last])
}

pub spec fn after_rain(cave: Cave, deposits: [Int], crack: Int) -> [Int] {
  claim has_no_less_stone(result, deposits)

  if not 0 <= crack < cave.cracks.size or deposits.size != cave.junctions.size { return deposits }
  range_list(0, deposits.size).map(at => {
    units = sent_to(at, at, cave, deposits, cave.cracks[crack])
    deposits[at] + kept(units, cave.junctions[at], deposits[at])
  })
}

pub spec fn after_rains(cave: Cave, deposits: [Int], moves: [Int]) -> [Int] {
  last = moves.last() else return deposits
  after_rain(cave, after_rains(cave, deposits, moves[..moves.size - 1]), last)
}

pub spec fn units_down(cave: Cave, crack: Int) -> Int { cave.cracks.get(crack)?.units else 0 }

pub spec fn untouched(cave: Cave) -> [Int] { range_list(0, cave.junctions.size).map(_ => 0) }

// A rain needs a crack to go down, and a game that hasn't ended.
pub spec fn may_rain(cave: Cave, deposits: [Int], crack: Int) -> Bool {
  0 <= crack < cave.cracks.size
    and can_leave(cave, deposits)
    and not has_every_marked_column(cave, deposits)
}

// Whether a player could make all of these moves in turn.
pub spec fn may_play(cave: Cave, deposits: [Int], moves: [Int]) -> Bool {
  last = moves.last() else return true
  earlier = moves[..moves.size - 1]
  may_play(cave, deposits, earlier) and may_rain(cave, after_rains(cave, deposits, earlier), last)
}

pub spec fn wins(cave: Cave, deposits: [Int], moves: [Int]) -> Bool {
  may_play(cave, deposits, moves) and is_won(cave, after_rains(cave, deposits, moves))
}

pub spec fn can_win(cave: Cave, deposits: [Int]) -> Bool {
  any moves: List<Int> { wins(cave, deposits, moves) }
}

pub spec fn needs_at_least(rains: Int, cave: Cave, deposits: [Int]) -> Bool {
  every moves: List<Int> {
    if wins(cave, deposits, moves) { moves.size >= rains }
  }
}

// Open cells only ever close, so bats that can leave now could leave all along.
pub proof fn cells_only_close(cave: Cave, earlier: [Int], later: [Int]) {
  require has_no_less_stone(later, earlier)
  claim every cell: Cell {
    if is_open(cell, cave, later) { is_open(cell, cave, earlier) }
  }

  claim if can_leave(cave, later) { can_leave(cave, earlier) }
}
