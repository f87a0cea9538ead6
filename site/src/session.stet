// The attempt that's on the page, and the saved progress. No other file can change either.
import storage
import ./attempt { Attempt }
import ./caves/catalog { levels }
import ./progress { Progress }

// Whether another tab has saved since this one did.
var is_overtaken = false

live saved = storage.slot("progress", Progress {}, on.outside_change: @is_overtaken = true)

pub live progress = @saved.value

// This starts from what was saved, but doesn't follow it, so that another tab can't change the cave
// under the player's hand.
pub var current = Attempt(@progress, levels.find_where(it => it.id == @progress.current) else 0)

// The game on the page is the replay of its saved rains, whichever tab saved them.
tested claim Attempt(@progress, @current.level_number).game.moves == @current.moves()

pub fn take_up(next: Attempt) {
  @current = next
  @is_overtaken = false
  @saved.change(it => next.save_in(edit it))
}

// The rain was saved as it began.
pub fn finish_rain() { @current.finish_rain() }
