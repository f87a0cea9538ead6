// The attempt that's on the page, its hint, and the saved progress. No other file can change them.
import storage
import ./arrival
import ./attempt { Attempt, save_move }
import ./caves/catalog { Level, levels }
import ./progress { Progress }
import ./rules/solver { Hint }

live saved = storage.slot("progress", Progress {}, on.outside_change: catch_up())

pub live progress = @saved.value

// Each tab stays in its own cave, wherever another one goes.
pub var current =
  Attempt(@progress, levels.first_where(it => it.id == @progress.current) else levels[0])

// A view that reads one of these, and not `current`, is drawn again only when that part changes.
pub live level = @current.level
pub live game = @current.game
pub live falling = @current.falling
pub live moves = @current.moves()
pub live dropped = @current.dropped
pub live owner = @current.owner
pub live outcome = @game.outcome()

pub var hint: Hint? = none

// The player's own game is the replay of its saved rains, whichever tab saved them. Behind a link's
// game, those are as the visitor left them.
tested claim Attempt(@progress, @current.level).game.moves == @current.saved_moves()

fn show_without_saving(next: Attempt) {
  @current = next
  @hint = none
  arrival.note_game_changed()
}

// Shows the game that a move has made, and saves it unless it's a link's. This and `enter` go by
// the newest saved progress, since another tab's save may not have been heard yet.
pub fn save_and_show(moved: Attempt, undoes_restart: Bool = false) {
  if moved.owner != :player { return show_without_saving(moved) }
  show_without_saving(@saved.change(it => save_move(edit it, moved, undoes_restart)))
}

pub fn enter(level: Level) {
  show_without_saving(@saved.change(it => attempt.enter(edit it, level)))
}

// Shows a link's game, if one was waiting for the cave that has just been entered. Entering a cave
// mustn't change its rains or its record, so this saves nothing.
pub fn show_link() {
  claim never uses Storage

  if arrival.play_rains(@current) is some(linked) { show_without_saving(linked) }
}

// Shows what another tab has played in this cave, so that a move here adds to it.
fn catch_up() {
  latest = Attempt(@progress, @current.level)
  if latest.game.moves != @current.saved_moves() { show_without_saving(latest) }
}

// A tab that's out of sight may be frozen, and miss what the others save.
task read_on_waking {
  loop {
    await Window.wait_for(["visibilitychange"])
    @saved.read_again()
  }
}

// The rain was saved as it began.
pub fn finish_rain() { @current.finish_rain() }

pub fn ask_for_hint() {
  finish_rain()
  @hint = solver.advise(@current.game)
}
