// A cave that's small enough to work through by hand.
import ./cave { Cave }
import ./game { Game }
import ./survey { read_cave }

pub const sample_survey = """
  #@#1#2##3#
  #.###Y####
  #.#A###B##
  #......v.#
  #........#
  #.####...#
  #.####.^.#
  #.######.#
  #.#C##D#.#
  #...*....#
  #........#
  #....#####
  #....#####
  ##########

  1 rains 3 on A
  2 rains 5 on Y
  3 rains 1 on B
  Y forks to A and B
  A drips to C then D
  B drips to C then river
  C drips to river then river
  D drips to river then river marked
  """

pub const sample: Cave = read_cave(sample_survey)

// The fewest rains that shut the bats in.
pub fn find_burial(start: Game) -> Game {
  var queue = Deque<Game>(), seen = Set.of([start.deposits])
  queue.push_back(start)
  while queue.pop_front() is some(game) {
    if game.outcome() == :bats_shut_in { return game }
    if game.outcome() == :won { continue }
    for crack in 0..game.cave.cracks.size {
      var next = copy game
      next.rain(crack)
      if seen.add(next.deposits) { queue.push_back(next) }
    }
  }

  panic("no rains shut the bats in")
}
