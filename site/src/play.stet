// The game in progress, and all that the player can do to it.
import ./caves/catalog { levels }
import ./rules/game { Game, replay }

pub var level_number = 0
pub var game = Game(levels[0].cave)

pub live level = levels[@level_number]
pub live outcome = @game.outcome()

pub fn rain(crack: Int) {
  if @outcome != :growing { return }
  @game.rain(crack)
}

pub fn undo() { rewind_to(max(@game.moves.size - 1, 0)) }

pub fn restart() { rewind_to(0) }

fn rewind_to(rains: Int) { @game = replay(@level.cave, @game.moves[..rains]) }
