// The game in progress, and all that the player can do to it.
import ./caves/catalog { levels }
import ./rules/game { Game }

pub var level_number = 0
pub var game = Game(levels[0].cave)

pub live level = levels[@level_number]
