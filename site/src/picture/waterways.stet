// The channels as they stand, and the river that they drain into.
import browser
import ../rules/cave { Cave }
import ../rules/game { Game }
import ../shapes/channels { Channel, Source }
import ../shapes/frame { Frame }
import ../shapes/geometry { Point, mix, scatter }
import ./brush { Pen, draw_dashes, draw_line }

type Course = in_use | awaiting_column | abandoned

fn course(game: Game, source: Source) -> Course {
  match source {
    :first(at) if game.cave.junctions[at].feature is :formation(_) and game.units_needed(at) == 0 =>
      :abandoned
    :second(at) if game.units_needed(at) > 0 => :awaiting_column
    else => :in_use
  }
}

pub fn draw_channel(pen: Pen, channel: Channel, game: Game, seconds: F64) {
  match course(game, channel.source) {
    :in_use => {
      draw_line(pen, channel.line, "#3d9cc4", 0.19)
      draw_dashes(pen, channel.line, "#9fe2f7", 0.12, [0.2, 1.6], shift: seconds * 0.9)
    }
    :awaiting_column => draw_dashes(pen, channel.line, "#dcc9a8", 0.11, [0.25, 0.36])
    :abandoned => {}
  }
}

pub fn draw_current(pen: Pen, cave: Cave, frame: Frame, seconds: F64) {
  for ripple in 0..26 {
    drift = frame.width * scatter(ripple, 31) + seconds * mix(0.4, 1.0, scatter(ripple, 32))
    at = Point(
      frame.left - 2.0 + drift.floor_mod(frame.width + 2.0),
      F64(cave.height) + mix(1.2, 2.4, scatter(ripple, 33)),
    )
    draw_line(pen, [at, at.moved(mix(0.5, 1.8, scatter(ripple, 34)), 0.0)], "#9fe2f738", 0.07)
  }
}
