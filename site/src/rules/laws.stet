// The rules of the game, as its claims state them. Nothing here runs. A cave's state is its
// `deposits`, which are the units that have been left at each junction.
import ./bats
import ./cave { Cave, Cell }

pub spec fn is_stone(cell: Cell, cave: Cave, deposits: [Int]) -> Bool {
  any at in 0..min(cave.junctions.size, deposits.size) {
    cave.junctions[at].feature is :formation(stone) and stone.has_reached(cell, deposits[at])
  }
}

pub spec fn is_open(cell: Cell, cave: Cave, deposits: [Int]) -> Bool {
  cave.hollow.has(cell) and not is_stone(cell, cave, deposits)
}

pub spec fn is_way_out(route: [Cell], cave: Cave, deposits: [Int]) -> Bool {
  bats.is_unbroken(route, cave.roost, cave.mouth)
    and (every at in 0..route.size { is_open(route[at], cave, deposits) })
}

pub spec fn can_leave(cave: Cave, deposits: [Int]) -> Bool {
  any route: List<Cell> { is_way_out(route, cave, deposits) }
}

pub spec fn has_every_marked_column(cave: Cave, deposits: [Int]) -> Bool {
  every at in 0..min(cave.junctions.size, deposits.size) {
    if cave.junctions[at].feature is :formation(stone) and stone.is_marked {
      stone.head_start + deposits[at] == stone.half_height
    }
  }
}

pub spec fn is_won(cave: Cave, deposits: [Int]) -> Bool {
  can_leave(cave, deposits) and has_every_marked_column(cave, deposits)
}

pub spec fn has_no_less_stone(later: [Int], earlier: [Int]) -> Bool {
  later.size == earlier.size and (every at in 0..later.size { later[at] >= earlier[at] })
}

// Open cells only ever close, so bats that can leave now could leave all along.
pub proof fn cells_only_close(cave: Cave, earlier: [Int], later: [Int]) {
  require has_no_less_stone(later, earlier)
  claim every cell: Cell {
    if is_open(cell, cave, later) { is_open(cell, cave, earlier) }
  }

  claim if can_leave(cave, later) { can_leave(cave, earlier) }
}
