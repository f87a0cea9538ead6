// A visit to one cave: the rains that have ended there, and any that's still falling.
import ./caves/catalog { Level }
import ./link { read_rains, write_rains }
import ./progress { Progress }
import ./rules/game { Game, replay }
import ./rules/laws

// A game that came by a link stays the link's until the visitor adds a rain. Meanwhile it isn't
// saved, so the cave's saved rains are still the visitor's `own`.
pub type Owner = player | link(own: List<Int>)

// `falling` is the crack that a rain is going down. Until it ends, `game` is the cave as it stood
// when the rain began. `dropped` has the rains that a Restart just took, for Undo to bring back.
pub type Attempt {
  pub readonly level: Level,
  pub readonly game: Game,
  pub readonly falling: Int? = none,
  pub readonly dropped: List<Int> = [],
  pub readonly owner: Owner = :player,
}
  claim identical(@game.cave.value, @level.cave)
  // No rain is ever played after the game's end, so a replay of these rains leaves none out.
  claim @game.is_fair()
  claim if @falling is some(crack) { laws.may_rain(@game.cave, @game.deposits, crack) }
  // Dropped rains are kept only until there's a new one, so they never take the place of any.
  claim @dropped.is_empty() or (@game.moves.is_empty() and @falling is none)
  claim laws.may_play(@game.cave, laws.untouched(@game.cave), @dropped)

// Takes up a cave where its saved rains left it.
pub fn Attempt.new(progress: Progress, level: Level) -> Attempt {
  claim identical(result.level, level) and result.falling is none and result.dropped.is_empty()
  claim result.owner == :player
  claim if progress.moves.get(level.id) is none { result.game.moves.is_empty() }
  claim if progress.moves.get(level.id) is some(saved) {
    result.game.moves.size <= saved.size and result.game.moves == saved[..result.game.moves.size]
  }

  claim if progress.moves.get(level.id) is some(saved)
      and laws.may_play(level.cave, laws.untouched(level.cave), saved) {
    result.game.moves == saved
  }

  // Damaged rains are played up to the first that can't be.
  claim if progress.moves.get(level.id)?.get(result.game.moves.size) is some(next) {
    not laws.may_rain(level.cave, result.game.deposits, next)
  }

  game = replay(copy level.cave, progress.moves.get(level.id) else [])
  Attempt { level: copy level, game }
}

// Takes up a cave, and saves that it's the latest. No cave's rains or record change.
pub fn enter(edit progress: Progress, level: Level) -> Attempt {
  claim identical(progress, Progress { ..old progress, current: level.id })
  claim identical(result, Attempt(old progress, level))

  entered = Attempt(progress, level)
  progress.current = level.id
  entered
}

// The game that a link's rains make, to show in place of the visitor's own. If they can't all be
// played, there's none.
pub fn Attempt.from_link(own: Attempt, rains: Str) -> Attempt? {
  spec cave = own.level.cave
  spec moves = read_rains(rains)
  claim (result is not none)
    == (moves is some(all) and laws.may_play(cave, laws.untouched(cave), all))

  claim if result is some(linked) {
    identical(linked.level, own.level)
      and moves == linked.game.moves
      and linked.falling is none
      and linked.dropped.is_empty()
      and linked.owner == :link(own.saved_moves())
  }

  wanted = try read_rains(rains)
  game = replay(copy own.level.cave, wanted)
  if game.moves.size < wanted.size { return none }
  Attempt { level: copy own.level, game, owner: :link(own.saved_moves()) }
}

// The rains so far, including one that's still falling.
pub fn Attempt.moves(self) -> List<Int> {
  claim laws.may_play(@game.cave, laws.untouched(@game.cave), result)
  claim result.size >= @game.moves.size and result[..@game.moves.size] == @game.moves
  claim result.get(@game.moves.size) == @falling and result.size <= @game.moves.size + 1

  if @falling is some(crack) { @game.moves + [crack] } else { @game.moves }
}

// The player's own rains in this cave, whichever game is shown.
pub fn Attempt.saved_moves(self) -> List<Int> {
  if @owner is :link(own) { own } else { @moves() }
}

// The game as it will be once any falling rain has ended.
fn Attempt.settled(self) -> Game {
  claim identical(result.cave, @game.cave) and result.moves == @moves()

  var game = copy @game
  if @falling is some(crack) { game.rain(crack) }
  game
}

pub fn Attempt.finish_rain(edit self) {
  claim identical(@level, old @level) and @falling is none and @game.moves == old @moves()
  claim @dropped == old @dropped and @owner == old @owner

  if @falling.take() is some(crack) { @game.rain(crack) }
}

// Returns false if the game has ended. Someone who's in a hurry needn't wait for the last rain.
pub fn Attempt.begin_rain(edit self, crack: Int) -> Bool {
  require 0 <= crack < @game.cave.cracks.size
  claim identical(@level, old @level) and @game.moves == old @moves()
  claim result == laws.may_rain(@game.cave, @game.deposits, crack)
  claim if result {
    @falling == crack and @moves() == old @moves() + [crack]
  } else {
    @falling is none
  }

  claim if result { @owner == :player } else { @owner == old @owner }

  @finish_rain()
  if @game.outcome() != :growing { return false }
  @falling = crack
  @dropped = []
  @owner = :player
  true
}

// Takes back a Restart that has just dropped some rains, or else the last rain, even if it's still
// falling.
pub fn Attempt.undo(edit self) {
  spec before = old @moves()
  claim identical(@level, old @level) and @falling is none and @owner == old @owner
  claim @dropped.is_empty()
  claim if (old @dropped).is_empty() {
    @game.moves == before[..max(before.size - 1, 0)]
  } else {
    @game.moves == old @dropped
  }

  moves = @moves()
  kept = if @dropped.is_empty() { moves[..max(moves.size - 1, 0)] } else { @dropped[..] }
  @game = replay(@level.cave, kept)
  @falling = none
  @dropped = []
}

pub fn Attempt.restart(edit self) {
  claim identical(@level, old @level) and @moves().is_empty() and @owner == old @owner
  claim if old @moves().is_empty() { identical(self, old self) } else { @dropped == old @moves() }

  moves = @moves()
  if moves.is_empty() { return }
  @game = Game(@level.cave)
  @falling = none
  @dropped = moves
}

// A rain is saved as it begins, so that leaving in the middle of one loses nothing. A link's
// game is never saved, since it would replace the visitor's own, or earn them a friend's star.
pub fn Attempt.save_in(self, edit progress: Progress) {
  proved require @owner == :player
  spec level = @level
  claim progress.current == level.id and progress.moves.get(level.id) == @moves()
  claim every other: Text {
    other == level.id
      or (progress.moves.get(other) == (old progress).moves.get(other)
        and progress.best.get(other) == (old progress).best.get(other))
  }

  // Only rains that really win set a record.
  claim if laws.wins(level.cave, laws.untouched(level.cave), @moves()) {
    progress.best.get(level.id)
      == min(@moves().size, (old progress).record_in(level) else @moves().size)
  } else {
    identical(progress.best, (old progress).best)
  }

  game = @settled()
  progress.current = @level.id
  progress.moves[@level.id] = game.moves
  if game.outcome() == :won { progress.record_win(@level, game.moves.size) }
}

// Saves the game that a move has made, and gives the one to show. Rains that come back after a
// Restart never replace those that another tab has played since, so then its game is given instead.
pub fn save_move(edit progress: Progress, moved: Attempt, undoes_restart: Bool) -> Attempt {
  proved require moved.owner == :player
  spec latest = Attempt(old progress, moved.level)
  claim if undoes_restart and not latest.game.moves.is_empty() {
    identical(result, latest) and identical(progress, old progress)
  } else {
    identical(result, moved) and progress.moves.get(moved.level.id) == moved.moves()
  }

  if undoes_restart {
    saved = Attempt(progress, moved.level)
    if not saved.game.moves.is_empty() { return saved }
  }

  moved.save_in(edit progress)
  moved
}

// A reload gives back just the game that was saved, whatever else was in storage.
pub fn survives_a_reload(attempt: Attempt, take progress: Progress) -> Bool {
  require attempt.owner == :player
  claim result

  attempt.save_in(edit progress)
  (now, later) = (attempt.settled(), Attempt(progress, attempt.level).game)
  (later.moves, later.deposits, later.rained, later.drained)
    == (now.moves, now.deposits, now.rained, now.drained)
}

// A friend sees just the game that was copied, with a falling rain as ended, whatever they've
// saved.
pub fn survives_a_link(attempt: Attempt, friends: Progress) -> Bool {
  require attempt.level.cave.cracks.size <= 9
  claim result

  own = Attempt(friends, attempt.level)
  linked = Attempt.from_link(own, write_rains(attempt.moves())) else return false
  (sent, seen) = (attempt.settled(), linked.game)
  (seen.moves, seen.deposits, seen.rained, seen.drained)
    == (sent.moves, sent.deposits, sent.rained, sent.drained)
}

// A slip on Restart costs nothing, even if it's pressed twice.
pub fn survives_a_restart(take attempt: Attempt, take progress: Progress, is_twice: Bool) -> Bool {
  require not attempt.moves().is_empty() and attempt.owner == :player
  claim result

  before = attempt.settled()
  attempt.restart()
  if is_twice { attempt.restart() }
  attempt.save_in(edit progress)
  attempt.undo()
  after = save_move(edit progress, attempt, true).settled()
  (after.moves, after.deposits, after.rained, after.drained)
    == (before.moves, before.deposits, before.rained, before.drained)
}
