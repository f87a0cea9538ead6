// The part of the picture that changes, which is painted over the backdrop in every frame.
import browser
import ../rules/game { Game }
import ../shapes/channels { Channel }
import ../shapes/frame { Frame }
import ./brush { Pen }
import ./stones
import ./waterways
import ./weather

// A game, with what's too slow to work out again for each frame.
pub data Scene { game: Game, channels: List<Channel> }

pub fn Scene.new(game: Game) -> Scene { Scene { game, channels: channels.lay_out(game.cave) } }

pub fn draw_scene(pen: Pen, scene: Scene, frame: Frame, seconds: F64) {
  game = scene.game
  waterways.draw_current(pen, game.cave, frame, seconds)
  for at, crack in game.cave.cracks {
    weather.draw_opening(pen, crack, at + 1, frame.label_size())
    weather.draw_cloud(pen, crack, false, seconds)
  }

  for channel in scene.channels { waterways.draw_channel(pen, channel, game, seconds) }
  for at, junction in game.cave.junctions {
    :formation(stone) = junction.feature else continue
    stones.draw_stone(pen, stone, F64(game.deposits[at]))
    stones.draw_tag(pen, stone, game.units_needed(at), frame.label_size())
  }
}
