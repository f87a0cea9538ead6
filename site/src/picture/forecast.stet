// What a rain would do, for the cloud that the player is pointing at.
import browser
import ../rules/game { Game }
import ../shapes/channels { Channel, foot, root }
import ../shapes/labels
import ./brush { Pen, draw_dashes, draw_disc, draw_label, draw_line, fill_shape }
import ./rainfall { Rainfall }
import ./stones

pub fn draw_forecast(pen: Pen, game: Game, ways: [Channel], rain: Rainfall) {
  for (at, stone) in game.cave.stones() {
    if rain.flow.shares[at].kept == 0 { continue }
    draw_dashes(pen, [root(stone), foot(stone)], "#9fe2f7", 0.1, [0.1, 0.5])
    pen.fill_style = "#8fdcf799"
    for part in stones.outlines(stone, F64(game.deposits[at] + 1)) { fill_shape(pen, part) }
  }

  for channel in ways {
    units = rain.load(game.cave, channel.source)
    if units == 0 { continue }
    draw_line(pen, channel.line, "#6cc8ea40", 0.7)
    draw_line(pen, channel.line, "#b5ecff", 0.28)
  }
}

// The number of units that each channel would carry.
pub fn draw_loads(pen: Pen, game: Game, ways: [Channel], rain: Rainfall, label_size: F64) {
  wet = ways.filter(channel => rain.load(game.cave, channel.source) > 0)
  for at, disc in labels.place_loads(game.cave, wet, label_size) {
    units = rain.load(game.cave, wet[at].source)
    draw_disc(pen, disc.middle, disc.radius, "#b5ecff")
    draw_label(pen, "{units}", disc.middle, 0.64 * label_size, "#0b2a3c")
  }
}
