// Why the solver's search misses no win, and finds a quickest one.
part of solver

spec fn is_in(state: [Int], games: [Game]) -> Bool {
  any game in games { game.deposits == state }
}

spec fn has_seen(seen: Set<List<Size>>, deposits: [Int]) -> Bool {
  any state in seen { state == deposits }
}

spec fn follows(next: Game, game: Game) -> Bool {
  identical(next.cave, game.cave)
    and next.moves.last() is some(crack)
    and next.moves == game.moves + [crack]
    and next.deposits == laws.after_rain(game.cave, game.deposits, crack)
}

// The game is that many rains on from the start, and a player could have made them unless the bats
// are now shut in.
spec fn is_reached(game: Game, start: Game, rains: Int) -> Bool {
  if rains < 0 or game.moves.size != start.moves.size + rains { return false }
  moves = game.moves[start.moves.size..]
  identical(game.cave, start.cave)
    and game.deposits == laws.after_rains(start.cave, start.deposits, moves)
    and (laws.may_play(start.cave, start.deposits, moves)
      or not laws.can_leave(start.cave, game.deposits))
}

// The state isn't a win, and every rain from it leads to one that's been seen.
spec fn is_explored(state: [Int], cave: Cave, seen: Set<List<Size>>) -> Bool {
  not laws.is_won(cave, state)
    and (every crack in 0..cave.cracks.size {
      if laws.may_rain(cave, state, crack) { has_seen(seen, laws.after_rain(cave, state, crack)) }
    })
}

spec fn has_all_within(rains: Int, seen: Set<List<Size>>, start: Game) -> Bool {
  every moves: List<Int> {
    if moves.size <= rains and laws.may_play(start.cave, start.deposits, moves) {
      has_seen(seen, laws.after_rains(start.cave, start.deposits, moves))
    }
  }
}

proof fn one_more_rain(start: Game, game: Game, next: Game, rains: Int) {
  require is_reached(game, start, rains) and follows(next, game)
  require not laws.has_every_marked_column(game.cave, game.deposits)
  claim is_reached(next, start, rains + 1)

  laws.cells_only_close(start.cave, game.deposits, next.deposits)
}

proof fn layer_is_done(start: Game, earlier: Set<List<Size>>, seen: Set<List<Size>>, rains: Int) {
  require rains >= 0 and has_all_within(rains, earlier, start)
  require every state in earlier { seen.has(state) and is_explored(state, start.cave, seen) }
  claim has_all_within(rains + 1, seen, start)
  claim laws.needs_at_least(rains + 1, start.cave, start.deposits)
}

proof fn nothing_escapes(start: Game, seen: Set<List<Size>>, moves: [Int]) {
  require has_seen(seen, start.deposits)
  require every state in seen { is_explored(state, start.cave, seen) }
  claim if laws.may_play(start.cave, start.deposits, moves) {
    has_seen(seen, laws.after_rains(start.cave, start.deposits, moves))
  }

  if moves.size > 0 { nothing_escapes(start, seen, moves[..moves.size - 1]) }
}
