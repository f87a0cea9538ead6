// The game in progress, and all that the player can do to it.
import storage
import ./caves/catalog { levels }
import ./motion
import ./progress { Progress }
import ./rules/game { Game, replay }
import ./rules/solver { Hint }
import ./sound

const rows_per_second = 10.0

live saved = storage.slot("progress", Progress {})

// These start from what was saved, but don't follow it, so that another tab can't change the cave
// under the player's hand.
pub var level_number: Int = levels.find_where(it => it.id == @saved.value.current) else 0
pub var game = saved_game(@level_number)

// The crack that a rain is going down, and the row that it has reached. Until it ends, `game` is
// the cave as it stood when the rain began.
pub var falling: Int? = none
pub var depth = 0.0

pub var hint: Hint? = none

// The cloud that has the pointer or the focus.
var pointed: Int? = none

pub live level = levels[@level_number]
pub live progress = @saved.value
pub live outcome = @game.outcome()

// The rains so far, including one that's still falling.
pub live moves: List<Int> = if @falling is some(crack) {
  @game.moves + [crack]
} else {
  @game.moves
}

// The crack whose forecast is showing.
pub live aimed = crack_to_forecast()

fn crack_to_forecast() -> Int? {
  if @falling is not none or @outcome != :growing { return none }
  if @pointed is none and @hint is some(:rain_on(crack, _)) { return crack }
  @pointed
}

pub fn point_at(crack: Int) { @pointed = crack }

pub fn point_away_from(crack: Int) {
  if @pointed == crack { @pointed = none }
}

pub fn rain(crack: Int) {
  // Someone who's in a hurry needn't wait for the last rain.
  finish_rain()
  if @outcome != :growing { return }
  @hint = none
  @falling = crack
  @depth = -4.0
  save()
  if motion.is_reduced { finish_rain() }
}

task let_rain_fall {
  run while @falling is not none

  var last_frame = await Window.next_frame()
  loop {
    now = await Window.next_frame()
    deeper = @depth + rows_per_second * (now - last_frame) / 1000.0
    if @falling is some(crack) { sound.accompany(@game, crack, @depth, deeper) }
    @depth = deeper
    last_frame = now
    if @depth > F64(@level.cave.height + 5) { finish_rain() }
  }
}

fn finish_rain() {
  if @falling.take() is some(crack) { @game.rain(crack) }
}

pub fn ask_for_hint() {
  finish_rain()
  @pointed = none
  @hint = solver.advise(@game)
}

pub fn undo() { rewind_to(max(@moves.size - 1, 0)) }

pub fn restart() { rewind_to(0) }

fn rewind_to(rains: Int) { take_up(replay(@level.cave, @moves[..rains])) }

pub fn enter(number: Int) {
  @level_number = number
  @pointed = none
  take_up(saved_game(number))
}

fn take_up(take next: Game) {
  @game = next
  @falling = none
  @hint = none
  save()
}

fn saved_game(number: Int) -> Game {
  replay(levels[number].cave, @saved.value.moves.get(levels[number].id) else [])
}

// A rain is saved as it begins, so that leaving in the middle of one loses nothing.
fn save() {
  played = @level
  settled = replay(@level.cave, @moves)
  @saved.change(it => {
    it.current = played.id
    it.moves[played.id] = settled.moves
    if settled.outcome() == :won { it.record_win(played, settled.moves.size) }
  })
}
