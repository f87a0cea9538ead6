// Looks ahead, for hints and to check each cave's par.
import ./cave { Cave }
import ./game { Game }
import ./laws

part proofs/solver

// Gives the fewest further rains that win, or none if no rains do.
pub fn solve(start: Game) -> List<Int>? {
  claim if result is some(moves) {
    laws.wins(start.cave, start.deposits, moves)
      and laws.needs_at_least(moves.size, start.cave, start.deposits)
  }

  claim if result is none { not laws.can_win(start.cave, start.deposits) }

  // `layer` has a game for each state that takes just `rains` more rains to reach.
  var layer: List<Game> = [start], seen = Set.of([start.deposits])
  spec var rains = 0
  while not layer.is_empty() {
    invariant rains >= 0 and (every game in layer { is_reached(game, start, rains) })
    invariant has_all_within(rains, seen, start)
    invariant laws.needs_at_least(rains, start.cave, start.deposits)

    // Only this layer's states are still to be explored, so once it's empty, no win is left.
    invariant every state in seen { is_explored(state, start.cave, seen) or is_in(state, layer) }

    spec earlier = seen
    var deeper = List<Game>()
    for at, game in layer {
      // What's found from this layer is the next one.
      invariant every next in deeper { is_reached(next, start, rains + 1) }
      invariant every state in earlier {
        seen.has(state) and (is_explored(state, start.cave, seen) or is_in(state, layer[at..]))
      }

      invariant every state in seen { earlier.has(state) or is_in(state, deeper) }

      // Stone never shrinks, so bats that can leave at the end could leave all along. That saves
      // looking for their passage after every rain.
      if game.columns_left() == 0 {
        if game.outcome() == :won { return game.moves[start.moves.size..] }
        continue
      }

      found = explore(game, edit seen)
      prove every next in found { is_reached(next, start, rains + 1) } by {
        one_more_rain(start, game, next, rains)
      }

      deeper.append(found)
    }

    proof layer_is_done(start, earlier, seen, rains)
    layer = deeper
    spec rains += 1
  }

  prove every moves: List<Int> { not laws.wins(start.cave, start.deposits, moves) } by {
    nothing_escapes(start, seen, moves)
  }

  none
}

// Tries a rain down each crack, and gives the games whose states hadn't been seen yet.
fn explore(game: Game, edit seen: Set<List<Size>>) -> List<Game> {
  claim every next in result { follows(next, game) }
  claim every state in old seen { seen.has(state) }
  claim every state in seen { (old seen).has(state) or is_in(state, result) }
  claim every crack in 0..game.cave.cracks.size {
    has_seen(seen, laws.after_rain(game.cave, game.deposits, crack))
  }

  var found = List<Game>()
  for crack in 0..game.cave.cracks.size {
    var next = copy game
    next.rain(crack)
    if seen.add(next.deposits) { found.push(next) }
  }

  found
}

pub type Hint = rain_on(crack: Int, rains_to_go: Int) | go_back(rains: Int)

// Gives the next rain of a quickest win, or else how far back a win was last possible.
pub fn advise(game: Game) -> Hint? {
  proved require game.is_fair()
  claim (result is none) == laws.is_won(game.cave, game.deposits)
  claim if result is some(:rain_on(crack, to_go)) {
    laws.needs_at_least(to_go, game.cave, game.deposits)
      and (any moves: List<Int> {
        laws.wins(game.cave, game.deposits, moves)
          and moves.size == to_go
          and moves.first() == crack
      })
  }

  // Nobody is told to give up a game that could be won, or to undo more than they have to.
  claim if result is some(:go_back(rains)) {
    rains >= 1 and (every undone in 0..rains { not can_win_after_undoing(undone, game) })
  }

  claim if result is some(:go_back(rains)) and laws.can_win(game.cave, laws.untouched(game.cave)) {
    can_win_after_undoing(rains, game)
  }

  if solve(game) is some(moves) { return :rain_on(try moves.first(), moves.size) }

  // Every cave can be won from its start, so that long search is left out. So is the search before
  // a rain that grew nothing, since there's no limit to those.
  past = history(game)
  var kept = game.moves.size - 1
  while kept > 0 and (past[kept].deposits == past[kept + 1].deposits or solve(past[kept]) is none) {
    // No shorter way back would do.
    invariant kept < game.moves.size
      and (every undone in 0..game.moves.size - kept { not can_win_after_undoing(undone, game) })

    kept -= 1
  }

  :go_back(game.moves.size - kept)
}

// The game as it was after each number of its rains, from none to all.
fn history(game: Game) -> List<Game> {
  claim result.size == game.moves.size + 1
  claim every count, past in result {
    identical(past.cave.value, game.cave.value) and past.moves == game.moves[..count]
  }

  var all: List<Game> = [Game(copy game.cave)]
  for at, crack in game.moves {
    var next = copy all[at]
    next.rain(crack)
    all.push(next)
  }

  all
}

spec fn can_win_after_undoing(rains: Int, game: Game) -> Bool {
  0 <= rains <= game.moves.size
    and laws.can_win(
      game.cave,
      laws.after_rains(game.cave, laws.untouched(game.cave), game.moves[..game.moves.size - rains]),
    )
}
