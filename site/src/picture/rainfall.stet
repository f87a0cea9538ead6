// A rain on its way down through the cave.
import browser
import ../rules/cave { Cave, Formation }
import ../rules/game { Game }
import ../rules/laws
import ../rules/water { Flow }
import ../shapes/channels { Channel, Source, cloud_over, foot, opening, river_surface, root }
import ../shapes/geometry { Point, along, mix, progress, scatter }
import ./brush { Pen, draw_dashes, draw_glow, draw_line }
import ./stones { mound_tip, spike_tip, waist }
import ./weather { draw_grain }

part proofs/rainfall

// All of a rain's water is shown descending together, and `depth` is the row that it has reached.
pub data Rainfall { crack: Int, flow: Flow, depth: F64 }

pub fn Rainfall.new(game: Game, crack: Int, depth: F64 = 0.0) -> Rainfall {
  Rainfall { crack, flow: game.forecast(crack), depth }
}

// How many units this rain sends along a channel.
pub fn Rainfall.load(self, cave: Cave, source: Source) -> Int {
  claim result == @carries(cave, source)

  match source {
    :crack(at) => if at == @crack { cave.cracks[at].units } else { 0 }
    :first(at) => @flow.shares[at].first.units
    :second(at) => @flow.shares[at].second.units
    :both(at) => @flow.shares[at].first.units + @flow.shares[at].second.units
  }
}

// All of a rain that isn't deposited is shown in a channel that leads to the river.
pub fn is_seen_to_drain(game: Game, crack: Int) -> Bool {
  require 0 <= crack < game.cave.cracks.size
  claim result

  rain = Rainfall(game, crack)
  all = channels.lay_out(game.cave)
  var shown = 0
  for at, channel in all {
    invariant shown
      == all[..at].map(it => (it.source, it.to)).sum(way => rain.drains_by(way, game.cave))

    if channel.to == game.cave.river() { shown += rain.load(game.cave, channel.source) }
  }

  proof junctions_drain(game, rain, game.cave.river())
  shown + rain.flow.shares.sum(share => Int(share.kept)) == game.cave.cracks[crack].units
}

// How much of its new unit a stone has gained so far.
pub fn Rainfall.growth(self, at: Int, stone: Formation) -> F64 {
  F64(@flow.shares[at].kept) * progress(@depth, root(stone).y, foot(stone).y)
}

pub fn draw_downpour(pen: Pen, cave: Cave, rain: Rainfall) {
  crack = cave.cracks[rain.crack]
  (cloud, ground) = (cloud_over(crack).moved(0.0, 0.9), opening(crack))
  color = "rgb(200 235 255 / {0.75 * progress(rain.depth, 14.0, 6.0)})"
  for streak in 0..26 {
    fallen = (rain.depth * 0.25 + scatter(streak, 41)).floor_mod(1.0)
    at = cloud.toward(ground, fallen * 0.8).moved(mix(-1.7, 1.7, scatter(streak, 42)), 0.0)
    draw_line(pen, [at, at.moved(-0.06, 0.5)], color, 0.06)
  }

  draw_grains(pen, [cloud, ground], crack.units, rain.depth)
}

pub fn draw_stream(pen: Pen, cave: Cave, channel: Channel, rain: Rainfall) {
  units = rain.load(cave, channel.source)
  end = along(channel.line, 1.0)
  part = progress(rain.depth, channel.line[0].y, end.y)
  if units == 0 or part == 0.0 { return }

  wet = List.filled_by(25, step => along(channel.line, part * F64(step) / 24.0))
  draw_line(pen, wet, "#6cc8ea40", 0.7)
  draw_line(pen, wet, "#9fe2f7", 0.3)
  draw_grains(pen, channel.line, units, rain.depth)
  if channel.to == cave.river() and part == 1.0 {
    drift = (rain.depth - river_surface(cave)) * 0.25
    for unit in 0..units { draw_grain(pen, end.moved(drift + F64(unit) * 0.6, 0.6)) }
  }
}

// The water that drips from a spike, or runs down a column.
pub fn draw_drip(pen: Pen, stone: Formation, at: Int, deposit: F64, rain: Rainfall) {
  share = rain.flow.shares[at]
  if share.kept > 0 and root(stone).y < rain.depth < foot(stone).y {
    gap = [spike_tip(stone, deposit), mound_tip(stone, deposit)]
    draw_dashes(pen, gap, "#bfefff", 0.13, [0.12, 0.55], shift: rain.depth)
    for tip in gap { draw_glow(pen, tip, 1.2, "190 240 255", 0.7) }
  }

  flash = progress(rain.depth, foot(stone).y, foot(stone).y + 6.0)
  has_met = share.kept > 0 and deposit >= F64(stone.capacity())
  if has_met {
    draw_glow(pen, waist(stone), mix(1.5, 6.0, flash), "255 240 200", 0.9 * (1.0 - flash))
  }

  draw_grains(pen, [root(stone), foot(stone)], share.received() - share.kept, rain.depth)
}

// Draws a grain for each unit, while the rain is somewhere on this line.
fn draw_grains(pen: Pen, line: [Point], units: Int, depth: F64) {
  part = progress(depth, line[0].y, along(line, 1.0).y)
  if not 0.0 < part < 1.0 { return }
  for unit in 0..units {
    draw_grain(pen, along(line, part + (F64(unit) - F64(units - 1) / 2.0) * 0.13))
  }
}
