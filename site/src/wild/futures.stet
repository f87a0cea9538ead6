// Every position that rains can bring a cave to. That doesn't depend on which spikes are golden or
// where the bats roost, so one search serves to try many puzzles.
//
// A cave may take hundreds of these searches, so this has its own quick form of the water's rules.
import ../rules/cave { Crack, Junction }
import ./rooms { Bits, bit }

// `rains` is the fewest that lead here, and `next` has the position after each crack's rain.
pub data Position { rains: Int, drips_needed: Int, columns: Bits, next: List<Int> }

// The drips that each stone still needs, in two bits apiece. Forks have none, and come first.
type Needs = u32

data Pipe { is_fork: Bool, one_drip: Needs, mask: Needs, first: Size, second: Size }

// The positions come in order of `rains`. It gives none if there are more than `most`.
pub fn list_positions(cracks: [Crack], junctions: [Junction], most: Int) -> List<Position>? {
  var pipes = List<Pipe>(), start: Needs = 0, stones = 0
  for junction in junctions {
    is_fork = junction.feature is :fork(_)
    one_drip = if is_fork { 0 } else { bit(2 * stones) }
    pipes.push(Pipe {
      is_fork,
      one_drip,
      mask: 3 * one_drip,
      first: junction.first,
      second: junction.second,
    })

    start += one_drip * u32(junction.capacity())
    if not is_fork { stones += 1 }
  }

  var found: List<(Needs, Int)> = [(start, 0)], places = Map<Needs, Int>()
  var positions = List<Position>(), waiting = List.filled(pipes.size + 1, 0)
  places[start] = 0
  while positions.size < found.size {
    if found.size > most { return none }
    (needs, rains) = copy found[positions.size]
    var next = List<Int>()
    for crack in cracks {
      after = after_rain(needs, crack, pipes, edit waiting)
      place = places.get_or_insert(after, found.size)
      if place == found.size { found.push((after, rains + 1)) }
      next.push(place)
    }

    var columns: Bits = 0, drips_needed = 0
    for at, pipe in pipes {
      if pipe.is_fork { continue }
      drips_needed += Int((needs & pipe.mask) / pipe.one_drip)
      if (needs & pipe.mask) == 0 { columns |= bit(at) }
    }

    positions.push(Position { rains, drips_needed, columns, next })
  }

  positions
}

// `waiting` is room to work in, with a zero for each junction and then a place for the river.
fn after_rain(needs: Needs, crack: Crack, pipes: [Pipe], edit waiting: List<Int>) -> Needs {
  var after = needs
  waiting[crack.to] = crack.units
  for at in crack.to..pipes.size {
    units = waiting[at]
    if units == 0 { continue }
    waiting[at] = 0
    pipe = pipes[at]
    if pipe.is_fork {
      waiting[pipe.first] += units - units / 2
      waiting[pipe.second] += units / 2
    } else if (needs & pipe.mask) == 0 {
      waiting[pipe.second] += units
    } else {
      after -= pipe.one_drip
      waiting[pipe.first] += units - 1
    }
  }

  after
}
