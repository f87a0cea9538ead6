// Looks ahead, for hints and to check each cave's par.
import ./game { Game, replay }

// Gives the fewest further rains that win, or none if no rains do.
pub fn solve(start: Game) -> List<Int>? {
  var queue = Deque<Game>(), seen = Set.of([start.deposits])
  queue.push_back(start)
  while queue.pop_front() is some(game) {
    // Stone never shrinks, so bats that can leave at the end could leave all along. That saves
    // looking for their passage after every rain.
    if game.columns_left() == 0 {
      if game.outcome() == :won { return game.moves[start.moves.size..] }
      continue
    }

    for crack in 0..game.cave.cracks.size {
      var next = copy game
      next.rain(crack)
      if seen.add(next.deposits) { queue.push_back(next) }
    }
  }

  none
}

pub type Hint = rain_on(crack: Int, rains_to_go: Int) | go_back(rains: Int)

// Gives the next rain of a quickest win, or else how far back a win was last possible.
pub fn advise(game: Game) -> Hint? {
  if solve(game) is some(moves) { return :rain_on(try moves.first(), moves.size) }

  // Every cave can be won from its start, so that long search is left out.
  var kept = game.moves.size - 1
  while kept > 0 and solve(replay(copy game.cave, game.moves[..kept])) is none { kept -= 1 }

  :go_back(game.moves.size - kept)
}
