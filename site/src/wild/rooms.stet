// Where bats can fly in a carved cave, for whichever of its stones are columns. This is far quicker
// than looking for their passage cell by cell.
import ../rules/bats
import ../rules/cave { Cave, Cell }

// A set of junctions or of rooms, with a bit for each.
pub type Bits = u32

pub fn bit(at: Int) -> Bits { u32(1) << at }

// Until this junction is a column, bats can pass between the two rooms beside it.
data Door { junction: Bits, sides: Bits }

// A room is a part of the hollow that the stones would close off if they were all columns.
pub type Rooms { of_cell: Map<Cell, Bits>, doors: List<Door>, at_mouth: Bits }

pub fn Rooms.new(cave: Cave) -> Rooms {
  var unsorted = copy cave.hollow
  for junction in cave.junctions {
    :formation(stone) = junction.feature else continue
    for y in stone.top..stone.floor() { _ = unsorted.swap_remove(Cell { x: stone.x, y }) }
  }

  var rooms = Rooms { of_cell: Map(), doors: [], at_mouth: 0 }, count = 0
  for start in unsorted {
    if rooms.of_cell.has(start) { continue }
    for cell, _ in bats.steps_from(start, unsorted) { rooms.of_cell[cell] = bit(count) }
    count += 1
  }

  for at, junction in cave.junctions {
    :formation(stone) = junction.feature else continue
    (left, right) = (Cell { x: stone.x - 1, y: stone.top }, Cell { x: stone.x + 1, y: stone.top })
    rooms.doors.push(Door { junction: bit(at), sides: rooms.around(left) | rooms.around(right) })
  }

  rooms.at_mouth = rooms.around(cave.mouth)
  rooms
}

pub fn Rooms.around(self, cell: Cell) -> Bits {
  @of_cell.get(cell) else panic("that cell is in no room")
}

// The rooms that have a way out, when just these junctions are columns.
pub fn Rooms.free(self, columns: Bits) -> Bits {
  var free = @at_mouth
  loop {
    before = free
    for door in @doors {
      if (columns & door.junction) == 0 and (free & door.sides) != 0 { free |= door.sides }
    }

    if free == before { return free }
  }
}
