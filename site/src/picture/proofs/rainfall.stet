// Why the channels into the river carry just what a rain drains.
part of rainfall

spec fn Rainfall.carries(self, cave: Cave, source: Source) -> Int {
  match source {
    :crack(at) => if at == @crack { laws.units_down(cave, at) } else { 0 }
    :first(at) => @flow.shares.get(at)?.first.units else 0
    :second(at) => @flow.shares.get(at)?.second.units else 0
    :both(at) =>
      (@flow.shares.get(at)?.first.units else 0) + (@flow.shares.get(at)?.second.units else 0)
  }
}

spec fn Rainfall.drains_by(self, way: (Source, Size), cave: Cave) -> Int {
  if way.1 == cave.river() { @carries(cave, way.0) } else { 0 }
}

proof fn cracks_drain(cave: Cave, rain: Rainfall, count: Int) {
  require 0 <= rain.crack < cave.cracks.size and 0 <= count <= cave.cracks.size

  spec crack = cave.cracks[rain.crack]
  claim channels.ways_in(cave, count).sum(way => rain.drains_by(way, cave))
    == if rain.crack < count and crack.to == cave.river() { crack.units } else { 0 }

  if count > 0 { cracks_drain(cave, rain, count - 1) }
}

proof fn junctions_drain(game: Game, rain: Rainfall, count: Int) {
  require 0 <= rain.crack < game.cave.cracks.size and 0 <= count <= game.cave.river()

  spec crack = game.cave.cracks[rain.crack]

  require rain.flow.shares.size == game.deposits.size
  require every at, share in rain.flow.shares {
    share.received() == laws.sent_to(at, at, game.cave, game.deposits, crack)
      and water.is_divided(share, game.cave.junctions[at], game.deposits[at])
  }

  claim channels.ways(game.cave, count).sum(way => rain.drains_by(way, game.cave))
    == laws.sent_to(game.cave.river(), count, game.cave, game.deposits, crack)

  if count == 0 {
    cracks_drain(game.cave, rain, game.cave.cracks.size)
  } else {
    junctions_drain(game, rain, count - 1)
  }
}
