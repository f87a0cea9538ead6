// The part of the picture that changes, which is painted over the backdrop in every frame.
import browser
import ../rules/cave { Formation }
import ../rules/game { Game }
import ../shapes/channels { Channel }
import ../shapes/frame { Frame }
import ./brush { Pen }
import ./colony { Colony, colony_in, draw_colony }
import ./forecast { draw_forecast, draw_loads }
import ./rainfall { Rainfall }
import ./stones
import ./waterways
import ./weather

// A game, with what's too slow to work out again for each frame.
pub data Scene { game: Game, channels: List<Channel>, colony: Colony }

pub fn Scene.new(game: Game) -> Scene {
  Scene { game, channels: channels.lay_out(game.cave), colony: colony_in(game) }
}

// What differs from one frame to the next. The `aimed` cloud shines, as a raining one does.
pub data Instant { seconds: F64, rain: Rainfall? = none, aimed: Int? = none, forecast: Int? = none }

pub fn draw_scene(pen: Pen, scene: Scene, frame: Frame, now: Instant) {
  draw_sky(pen, scene, frame, now)
  draw_water(pen, scene, frame, now)
  foreseen = now.forecast.map(crack => Rainfall(scene.game, crack))
  if foreseen is some(rain) { draw_forecast(pen, scene.game, scene.channels, rain) }
  draw_stones(pen, scene, now)

  // Numbers come after the stones, so that no stone hides one.
  if foreseen is some(rain) {
    draw_loads(pen, scene.game, scene.channels, rain, frame.label_size())
  }

  draw_tags(pen, scene, frame, now)
  draw_colony(pen, scene.colony, scene.game.cave.roost, now.seconds)
}

fn draw_sky(pen: Pen, scene: Scene, frame: Frame, now: Instant) {
  for at, crack in scene.game.cave.cracks {
    weather.draw_opening(pen, crack, at + 1, frame.label_size())
    weather.draw_cloud(pen, crack, now.rain?.crack == at or now.aimed == at, now.seconds)
  }

  if now.rain is some(rain) { rainfall.draw_downpour(pen, scene.game.cave, rain) }
}

fn draw_water(pen: Pen, scene: Scene, frame: Frame, now: Instant) {
  waterways.draw_current(pen, scene.game.cave, frame, now.seconds)
  for channel in scene.channels {
    waterways.draw_channel(pen, channel, scene.game, now.seconds)
  }

  rain = now.rain else return
  for channel in scene.channels { rainfall.draw_stream(pen, scene.game.cave, channel, rain) }
}

fn shown_deposit(scene: Scene, now: Instant, at: Int, stone: Formation) -> F64 {
  F64(scene.game.deposits[at]) + (now.rain?.growth(at, stone) else 0.0)
}

fn draw_stones(pen: Pen, scene: Scene, now: Instant) {
  for (at, stone) in scene.game.cave.stones() {
    deposit = shown_deposit(scene, now, at, stone)
    stones.draw_stone(pen, stone, deposit)
    if now.rain is some(rain) { rainfall.draw_drip(pen, stone, at, deposit, rain) }
  }
}

fn draw_tags(pen: Pen, scene: Scene, frame: Frame, now: Instant) {
  for (at, stone) in scene.game.cave.stones() {
    deposit = shown_deposit(scene, now, at, stone).floor().to_int_clamped()
    stones.draw_tag(pen, stone, stone.capacity() - deposit, frame.label_size())
  }
}
