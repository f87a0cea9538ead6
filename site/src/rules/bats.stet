// Finds a way for the bats through a set of open cells.
import ./cave { Cell }

// Cells that touch only at a corner don't count.
spec fn share_a_side(a: Cell, b: Cell) -> Bool { (a.x - b.x).abs() + (a.y - b.y).abs() == 1 }

pub spec fn is_unbroken(route: [Cell], from: Cell, to: Cell) -> Bool {
  route.size > 0
    and route[0] == from
    and route[route.size - 1] == to
    and (every at in 1..route.size { share_a_side(route[at - 1], route[at]) })
}

// Whether open cells connect `from` to `to` all along this route.
pub spec fn is_passage(route: [Cell], open: Set<Cell>, from: Cell, to: Cell) -> Bool {
  is_unbroken(route, from, to) and (every at in 0..route.size { open.has(route[at]) })
}

fn neighbors(cell: Cell) -> List<Cell> {
  claim every other: Cell { result.has(other) == share_a_side(cell, other) }

  (x, y) = (cell.x, cell.y)
  [Cell { x, y: y - 1 }, Cell { x: x - 1, y }, Cell { x: x + 1, y }, Cell { x, y: y + 1 }]
}

// Gives the number of steps from `start` to each cell that can be reached from it.
pub fn steps_from(start: Cell, open: Set<Cell>) -> Map<Cell, Size> {
  claim result.has(start) == open.has(start)
  claim leads_back(result, start, open)
  claim every cell, _ in result { is_explored(cell, result, open) }

  var steps = Map<Cell, Size>()
  if not open.has(start) { return steps }
  steps[start] = 0
  var queue: List<Cell> = [start], done = 0
  while done < queue.size {
    invariant every other: Cell { steps.has(other) == queue.has(other) }
    invariant every at in 0..done { is_explored(queue[at], steps, open) }

    cell = queue[done]
    queue.append(explore(cell, edit steps, open, start))
    done += 1
  }

  steps
}

// Adds the open neighbors that hadn't been reached yet, and returns them.
fn explore(cell: Cell, edit steps: Map<Cell, Size>, open: Set<Cell>, start: Cell) -> List<Cell> {
  proved require steps.has(cell) and leads_back(steps, start, open)
  claim leads_back(steps, start, open) and is_explored(cell, steps, open)
  claim every other: Cell {
    steps.has(other) == ((old steps).has(other) or result.has(other))
  }

  count = steps.get(cell) else panic("only a cell that's been reached is explored")
  around = neighbors(cell)
  var found = List<Cell>()
  for at, next in around {
    invariant steps.get(cell) == count and leads_back(steps, start, open)
    invariant every other: Cell {
      steps.has(other) == ((old steps).has(other) or found.has(other))
    }

    invariant every other in around[..at] { steps.has(other) or not open.has(other) }

    if open.has(next) and not steps.has(next) {
      steps[next] = count + 1
      found.push(next)
    }
  }

  found
}

// Each reached cell is open, and is either the start or beside a cell that's nearer to it.
spec fn leads_back(steps: Map<Cell, Size>, start: Cell, open: Set<Cell>) -> Bool {
  every cell, count in steps {
    open.has(cell)
      and (cell == start
        or (any other, fewer in steps { fewer < count and share_a_side(cell, other) }))
  }
}

spec fn is_explored(cell: Cell, steps: Map<Cell, Size>, open: Set<Cell>) -> Bool {
  every other in open {
    if share_a_side(cell, other) { steps.has(other) }
  }
}

// Gives a shortest passage, or none if there isn't any.
pub fn find_passage(open: Set<Cell>, from: Cell, to: Cell) -> List<Cell>? {
  claim if result is some(route) { is_passage(route, open, from, to) }
  claim if result is none {
    every route: List<Cell> { not is_passage(route, open, from, to) }
  }

  steps = steps_from(to, open)
  if not steps.has(from) {
    prove every route: List<Cell> { not is_passage(route, open, from, to) } by {
      passages_are_reached(route, 0, steps, open, from, to)
    }

    return none
  }

  var cells: List<Cell> = [from], cell = from
  while cell != to {
    invariant steps.has(cell) and is_passage(cells, open, from, cell)

    cell = step_nearer(cell, steps)
    cells.push(cell)
  }

  cells
}

fn step_nearer(cell: Cell, steps: Map<Cell, Size>) -> Cell {
  proved require steps.get(cell) is some(count)
    and (any other, fewer in steps { fewer < count and share_a_side(cell, other) })
  claim steps.has(result) and share_a_side(cell, result)

  here = steps.get(cell) else never
  for next in neighbors(cell) {
    if steps.get(next) is some(there) and there < here { return next }
  }

  // One of the neighbors is nearer, so the loop has returned.
  prove false
  never
}

// The search reaches every cell of any passage, by induction from the passage's far end.
proof fn passages_are_reached(
  route: [Cell],
  at: Int,
  steps: Map<Cell, Size>,
  open: Set<Cell>,
  from: Cell,
  to: Cell,
) {
  require steps.has(to) == open.has(to)
  require every cell, _ in steps { is_explored(cell, steps, open) }
  claim if is_passage(route, open, from, to) and 0 <= at < route.size { steps.has(route[at]) }

  if at + 1 < route.size { passages_are_reached(route, at + 1, steps, open, from, to) }
}
