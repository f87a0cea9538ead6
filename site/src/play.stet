// The player's moves.
import ./aim
import ./rain_clock
import ./session { save_and_show }

// Whether the latest press was a finger's. Not every browser's click says so.
var is_by_finger = false

pub fn begin_press(is_by_finger: Bool) { @is_by_finger = is_by_finger }

// A finger can't point, so its first tap only chooses.
pub fn press_cloud(crack: Int) {
  if @is_by_finger and not aim.tap(crack) { return }
  rain(crack)
}

pub fn rain(crack: Int) {
  session.finish_rain()
  var next = copy session.current
  if not next.begin_rain(crack) { return }
  save_and_show(next)
  rain_clock.start(crack)
}

pub fn undo() {
  var next = copy session.current
  next.undo()
  save_and_show(next, undoes_restart: not session.dropped.is_empty())
}

pub fn restart() {
  if session.moves.is_empty() { return }
  var next = copy session.current
  next.restart()
  save_and_show(next)
}

pub fn ask_for_hint() {
  session.ask_for_hint()
  aim.follow_hint(@is_by_finger)
}
