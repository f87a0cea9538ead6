// The attempt that's on the page, its hint, and the saved progress. No other file can change them.
import storage
import ./attempt { Attempt }
import ./caves/catalog { Level, levels }
import ./progress { Progress }
import ./rules/solver { Hint }

live saved = storage.slot("progress", Progress {}, on.outside_change: catch_up())

pub live progress = @saved.value

// Each tab stays in its own cave, wherever another one goes.
pub var current =
  Attempt(@progress, levels.first_where(it => it.id == @progress.current) else levels[0])

pub var hint: Hint? = none

// What became of a link's rains. A link's game isn't saved until it's rained on, so the visitor's
// `own` rains are still the saved ones.
pub type Arrival = plain | linked(own: List<Int>) | refused

pub var arrival = Arrival.plain

pub live own_moves = if @arrival is :linked(own) { own } else { @current.moves() }

// Unless it came by a link, the game on the page is the replay of its saved rains, whichever tab
// saved them. If it did, those are as the visitor left them.
tested claim Attempt(@progress, @current.level).game.moves == @own_moves
tested claim (@arrival is :linked(_)) == @current.is_borrowed

fn show(next: Attempt) {
  @current = next
  @hint = none
  if not next.is_borrowed { @arrival = :plain }
}

pub fn take_up(next: Attempt) {
  show(next)
  if not next.is_borrowed { @saved.change(it => next.save_in(edit it)) }
}

// These two go by the newest saved progress, since another tab's save may not have been heard yet.
pub fn enter(level: Level) { show(@saved.change(it => attempt.enter(edit it, level))) }

pub fn undo_restart() {
  restarted = copy @current
  if restarted.is_borrowed {
    var next = copy restarted
    next.bring_back()
    return show(next)
  }

  show(@saved.change(it => {
    var next = copy restarted
    next.undo_restart(edit it)
    next
  }))
}

// Shows a link's game in the cave that has just been entered. Entering a cave mustn't change its
// rains or its record, so this saves nothing.
pub fn show_link(rains: Str) {
  claim never uses Storage

  if Attempt.from_link(@current.level, rains) is some(linked) {
    own = @current.moves()
    show(linked)
    @arrival = :linked(own)
  } else {
    @arrival = :refused
  }
}

// Shows what another tab has played in this cave, so that a move here adds to it.
fn catch_up() {
  latest = Attempt(@progress, @current.level)
  if latest.game.moves != @own_moves { show(latest) }
}

// A tab that's out of sight may be frozen, and miss what the others save.
task read_on_waking {
  loop {
    await Window.wait_for(["visibilitychange"])
    @saved.read_again()
  }
}

// The rain was saved as it began.
pub fn finish_rain() { @current.finish_rain() }

pub fn ask_for_hint() {
  finish_rain()
  @hint = solver.advise(@current.game)
}
