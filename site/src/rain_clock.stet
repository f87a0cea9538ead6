// How far a falling rain has come, and when it ends.
import ./motion
import ./session
import ./sound

const rows_per_second = 10.0

// The row that a falling rain has reached.
pub var depth = 0.0

// Times the rain that has just begun down this crack. With reduced motion, it's over at once.
pub fn start(crack: Int) {
  @depth = -4.0
  if motion.is_reduced {
    sound.play_chord(session.game, crack)
    session.finish_rain()
  }
}

task let_rain_fall {
  run while session.falling is not none

  var last_frame = await Window.next_frame()
  loop {
    now = await Window.next_frame()
    deeper = @depth + rows_per_second * (now - last_frame) / 1000.0
    if session.falling is some(crack) { sound.accompany(session.game, crack, @depth, deeper) }
    @depth = deeper
    last_frame = now
    if @depth > F64(session.level.cave.height + 5) { session.finish_rain() }
  }
}
