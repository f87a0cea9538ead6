// Makes a puzzle of a carved cave, by tuning its water and choosing its golden spikes and the bats'
// roost.
import ../rules/cave { Cave, Cell, Formation }
import ./dice { Dice }
import ./futures { Position, list_positions }
import ./name { Name }
import ./rooms { Bits, Rooms, bit }
import ./tuning { tune }

// This bounds the work of a hint. The Cathedral has more.
const most_positions = 6000

const tunings_to_try = 12

// Chances are in millionths, so that no device rounds them its own way.
const certain = 1_000_000

// `roosts` has the rooms where the bats could be.
data Goal { golden: Bits, roosts: Bits }

// A set of columns, the fewest rains that make just those, and the rooms that then have a way out.
data Milestone { columns: Bits, rains: Int, free: Bits }

// It gives none if it finds no good puzzle with this name's par.
pub fn set_puzzle(carved: Cave, name: Name, edit dice: Dice) -> Cave? {
  (rooms, roosts, par) = (Rooms(carved), places_to_roost(carved), name.par())
  var roost_rooms: Bits = 0
  for roost in roosts { roost_rooms |= rooms.around(roost) }
  goldens = ways_to_gild(carved, dice.between(name.depth.golden.0, name.depth.golden.1))
  var cracks = copy carved.cracks, junctions = copy carved.junctions
  for _ in 0..tunings_to_try {
    tune(edit cracks, edit junctions, edit dice)
    positions = list_positions(cracks, junctions, most_positions) else continue
    goals = find_goals(goldens, roost_rooms, milestones(positions, rooms, par), par)
    for goal in dice.sample(goals, 4) {
      roost = dice.pick(roosts.filter(cell => (rooms.around(cell) & goal.roosts) != 0))
      wins = positions.map(
        it => has_all(it.columns, goal.golden)
          and (rooms.free(it.columns) & rooms.around(roost)) != 0
      )
      if one_crack_wins(positions, wins) or chance_at_random(positions, wins) > certain / 5 {
        continue
      }

      for at in 0..junctions.size {
        if edit junctions[at].feature is :formation(stone) {
          stone.is_marked = has_all(goal.golden, bit(at))
        }
      }

      return Cave { ..carved, roost, cracks, junctions }
    }
  }

  none
}

fn has_all(set: Bits, wanted: Bits) -> Bool { (set & wanted) == wanted }

// The sleepers need three cells of level roof, clear of the stones, in the lowest tier.
fn places_to_roost(cave: Cave) -> List<Cell> {
  var stones = List<Formation>()
  for junction in cave.junctions {
    if junction.feature is :formation(stone) and junction.first == cave.river() {
      stones.push(stone)
    }
  }

  cave.hollow.keys().filter(cell => {
    stones.any(stone => cell.y >= stone.top)
      and stones.all(stone => (stone.x - cell.x).abs() >= 2)
      and [cell.x - 1, cell.x, cell.x + 1].all(x => {
        cave.hollow.has(Cell { x, y: cell.y }) and not cave.hollow.has(Cell { x, y: cell.y - 1 })
      })
  })
}

// Every set of `count` stones.
fn ways_to_gild(cave: Cave, count: Int) -> List<Bits> {
  var sets: List<Bits> = [0]
  for _ in 0..count {
    var larger = List<Bits>()
    for at, junction in cave.junctions {
      if junction.feature is :fork(_) { continue }
      for set in sets {
        if set < bit(at) { larger.push(set | bit(at)) }
      }
    }

    sets = larger
  }

  sets
}

fn milestones(positions: [Position], rooms: Rooms, par: Int) -> List<Milestone> {
  var seen = Set<Bits>(), all = List<Milestone>()
  for position in positions {
    if position.rains <= par and seen.add(position.columns) {
      all.push(Milestone {
        columns: position.columns,
        rains: position.rains,
        free: rooms.free(position.columns),
      })
    }
  }

  all
}

// The goals that are won in just the par, though their columns could be finished sooner. Stone
// never shrinks, so bats that are free at the end were free all along.
fn find_goals(goldens: [Bits], roosts: Bits, all: [Milestone], par: Int) -> List<Goal> {
  (sooner, at_par) = (all.filter(it => it.rains < par), all.filter(it => it.rains == par))
  var goals = List<Goal>()
  for golden in goldens {
    var good: Bits = 0
    for it in at_par {
      if has_all(it.columns, golden) { good |= it.free & roosts }
    }

    var has_shortcut = false
    for it in sooner {
      if good == 0 { break }
      if not has_all(it.columns, golden) { continue }
      has_shortcut = true
      good &= ~it.free
    }

    if has_shortcut and good != 0 { goals.push(Goal { golden, roosts: good }) }
  }

  goals
}

fn one_crack_wins(positions: [Position], wins: [Bool]) -> Bool {
  for crack in 0..positions[0].next.size {
    var at = 0
    while positions[at].next[crack] != at {
      at = positions[at].next[crack]
      if wins[at] { return true }
    }
  }

  false
}

// The chance that pressing clouds at random wins, rounded up. A rain that changes anything leaves
// fewer drips needed, so this works back from the positions that need the fewest.
fn chance_at_random(positions: [Position], wins: [Bool]) -> Int {
  var chances = List.filled(positions.size, 0)
  for at in List.filled_by(positions.size, at => at).sorted_by(at => positions[at].drips_needed) {
    onward = positions[at].next.filter(next => next != at)
    if wins[at] {
      chances[at] = certain
    } else if not onward.is_empty() {
      chances[at] = onward.sum(next => chances[next]).ceil_div(onward.size)
    }
  }

  chances[0]
}
