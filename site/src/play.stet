// The game in progress, and all that the player can do to it.
import ./caves/catalog { Level }
import ./motion
import ./session { finish_rain, save_and_show }
import ./sound

const rows_per_second = 10.0

pub live level = session.current.level
pub live game = session.current.game
pub live falling = session.current.falling
pub live moves = session.current.moves()
pub live dropped = session.current.dropped
pub live hint = session.hint
pub live outcome = @game.outcome()

// The row that a falling rain has reached.
pub var depth = 0.0

// The cloud that has the pointer or the focus.
var pointed: Int? = none

// A hint takes the forecast from that cloud, until the hint goes or a cloud is pointed at anew.
var is_hint_newer = false

// Whether the latest press was a finger's. Not every browser's click says so.
var is_by_finger = false

// A hint that wasn't asked for by a finger chooses its cloud only for as long as it stands, so that
// it leaves no forecast behind for a mouse.
type Choice = nothing | by_finger(Int) | by_hint

var choice = Choice.nothing

live hinted = if @hint is some(:rain_on(crack, _)) { some(crack) } else { none }
pub live finger_choice = if @choice is :by_finger(crack) { some(crack) } else { none }

// The cloud that a tap would rain from.
pub live chosen = if @choice == :by_hint { @hinted } else { @finger_choice }

pub live in_hand = if @is_hint_newer and @hint is not none {
  none
} else {
  @pointed else @finger_choice
}

// The crack whose forecast is showing.
pub live aimed = crack_to_forecast()

fn crack_to_forecast() -> Int? {
  if @falling is not none or @outcome != :growing { return none }
  @in_hand else @chosen
}

pub fn point_at(crack: Int) {
  @pointed = crack
  @is_hint_newer = false
}

pub fn point_away_from(crack: Int) {
  if @pointed == crack { @pointed = none }
}

pub fn begin_press(is_by_finger: Bool) { @is_by_finger = is_by_finger }

// A finger can't point, so its first tap only chooses.
pub fn press_cloud(crack: Int) {
  if not @is_by_finger { return rain(crack) }
  was_chosen = @chosen == crack
  @choice = :by_finger(crack)
  @is_hint_newer = false

  // A tap may focus its cloud too, but this forecast lasts only as long as the choice.
  @pointed = none
  if was_chosen { rain(crack) }
}

pub fn choose_no_cloud() { @choice = :nothing }

pub fn rain(crack: Int) {
  finish_rain()
  var next = copy session.current
  if not next.begin_rain(crack) { return }
  save_and_show(next)
  @depth = -4.0
  if motion.is_reduced {
    sound.play_chord(@game, crack)
    finish_rain()
  }
}

task let_rain_fall {
  run while @falling is not none

  var last_frame = await Window.next_frame()
  loop {
    now = await Window.next_frame()
    deeper = @depth + rows_per_second * (now - last_frame) / 1000.0
    if @falling is some(crack) { sound.accompany(@game, crack, @depth, deeper) }
    @depth = deeper
    last_frame = now
    if @depth > F64(@level.cave.height + 5) { finish_rain() }
  }
}

pub fn ask_for_hint() {
  @is_hint_newer = true
  session.ask_for_hint()
  @choice = if @is_by_finger and @hinted is some(crack) { :by_finger(crack) } else { :by_hint }
}

pub fn undo() {
  var next = copy session.current
  next.undo()
  save_and_show(next, undoes_restart: not @dropped.is_empty())
}

pub fn restart() {
  if @moves.is_empty() { return }
  var next = copy session.current
  next.restart()
  save_and_show(next)
}

pub fn enter(level: Level) {
  @pointed = none
  choose_no_cloud()
  session.enter(level)
}
