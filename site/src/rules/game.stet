// A cave in play. A rain is the only thing that changes one.
import ./bats
import ./cave { Cave, Cell }
import ./laws
import ./water { Flow }

pub type Outcome = growing | won | bats_shut_in

// `deposits` has the units that have been left at each junction, and `moves` the crack that each
// rain went down. `rained` and `drained` count all the units that have come in and gone out.
pub type Game {
  pub readonly cave: Frozen<Cave>,
  pub readonly deposits: List<Size>,
  pub readonly moves: List<Int> = [],
  pub readonly rained: Int = 0,
  pub readonly drained: Int = 0,
}
  claim @deposits.size == @cave.junctions.size
  // Every unit that has ever fallen is in the stone or has left by the river.
  claim @rained == @deposits.sum() + @drained
  // A spike never grows through its mound.
  claim every at in 0..@deposits.size { @deposits[at] <= @cave.junctions[at].capacity() }
  // The stones are just what the rains in `moves` make of the untouched cave.
  claim @deposits == laws.after_rains(@cave, laws.untouched(@cave), @moves)
  claim every crack in @moves { 0 <= crack < @cave.cracks.size }
  claim @rained == @moves.sum(crack => laws.units_down(@cave, crack))

// Whether no rain has fallen after the game's end. The solver looks further than that.
pub spec fn Game.is_fair(self) -> Bool { laws.may_play(@cave, laws.untouched(@cave), @moves) }

pub fn Game.new(take cave: Cave) -> Game {
  claim identical(result.cave.value, cave) and result.moves.is_empty()
  claim result.rained == 0 and result.drained == 0
  claim every deposit in result.deposits { deposit == 0 }

  deposits = List.filled(cave.junctions.size, Size(0))
  Game { cave: Frozen.of(cave), deposits }
}

// Plays saved moves again. It stops at one that names no crack, or that comes after the game's end.
pub fn replay(take cave: Cave, moves: [Int]) -> Game {
  claim identical(result.cave.value, cave) and result.is_fair()
  claim result.moves.size <= moves.size and result.moves == moves[..result.moves.size]
  claim if moves.get(result.moves.size) is some(next) {
    not laws.may_rain(cave, result.deposits, next)
  }

  // A game that was really played comes back whole.
  claim if laws.may_play(cave, laws.untouched(cave), moves) { result.moves == moves }

  var game = Game(cave)
  for crack in moves {
    if not 0 <= crack < game.cave.cracks.size or game.outcome() != :growing { break }
    game.rain(crack)
  }

  game
}

// Where a rain down this crack would go.
pub fn Game.forecast(self, crack: Int) -> Flow {
  require 0 <= crack < @cave.cracks.size
  claim result.shares.size == @deposits.size
  claim result.shares.sum(share => share.kept) + result.drained == @cave.cracks[crack].units

  // It shows the water that this crack sends through the cave as it stands.
  claim every at, share in result.shares {
    share.received() == laws.sent_to(at, at, @cave, @deposits, @cave.cracks[crack])
      and water.is_divided(share, @cave.junctions[at], @deposits[at])
  }

  claim result.drained
    == laws.sent_to(@cave.river(), @cave.river(), @cave, @deposits, @cave.cracks[crack])

  // The stones that it shows growing are the ones that would grow.
  claim every at, share in result.shares {
    @deposits[at] + share.kept == laws.after_rain(@cave, @deposits, crack)[at]
  }

  water.trace_flow(@cave, @deposits, @cave.cracks[crack])
}

pub fn Game.rain(edit self, crack: Int) {
  require 0 <= crack < @cave.cracks.size
  spec foreseen = water.trace_flow(old @cave, old @deposits, (old @cave).cracks[crack])
  claim identical(@cave, old @cave) and @moves == old @moves + [crack]
  claim @rained == old @rained + @cave.cracks[crack].units

  // The rain does just what the water does in the cave as it stood.
  claim @drained == old @drained + foreseen.drained
  claim every at in 0..@deposits.size {
    @deposits[at] == (old @deposits)[at] + foreseen.shares[at].kept
  }

  claim @deposits == laws.after_rain(@cave, old @deposits, crack)

  // Stone never shrinks, and one rain adds no more than a unit to any of it.
  claim every at in 0..@deposits.size { 0 <= @deposits[at] - (old @deposits)[at] <= 1 }

  // So a rain never opens a cell.
  claim every cell: Cell {
    if laws.is_open(cell, @cave, @deposits) { laws.is_open(cell, @cave, old @deposits) }
  }

  // The rain that finishes a column isn't diverted by it.
  claim every at in 0..@deposits.size {
    if @deposits[at] != (old @deposits)[at] { foreseen.shares[at].second.units == 0 }
  }

  flow = @forecast(crack)
  for at, share in flow.shares { @deposits[at] += share.kept }
  @rained += @cave.cracks[crack].units
  @drained += flow.drained
  @moves.push(crack)
}

// How many more units it takes to make a column here.
pub fn Game.units_needed(self, junction: Int) -> Int {
  @cave.junctions[junction].capacity() - @deposits[junction]
}

// How many marked formations aren't columns yet.
pub fn Game.columns_left(self) -> Int {
  claim (result == 0) == laws.has_every_marked_column(@cave, @deposits)

  var left = 0
  for at, junction in @cave.junctions {
    if junction.is_marked() and @units_needed(at) > 0 { left += 1 }
  }

  left
}

pub fn Game.open_cells(self) -> Set<Cell> {
  claim every cell: Cell { result.has(cell) == laws.is_open(cell, @cave, @deposits) }

  var open = copy @cave.hollow
  open.retain(cell => not @is_stone(cell))
  open
}

fn Game.is_stone(self, cell: Cell) -> Bool {
  claim result == laws.is_stone(cell, @cave, @deposits)

  for at, junction in @cave.junctions {
    if junction.feature is :formation(stone) and stone.fills(cell, @deposits[at]) { return true }
  }

  false
}

// The bats' way from their roost to the cave's mouth.
pub fn Game.passage(self) -> List<Cell>? {
  claim if result is some(route) { laws.is_way_out(route, @cave, @deposits) }
  claim (result is none) == not laws.can_leave(@cave, @deposits)

  bats.find_passage(@open_cells(), @cave.roost, @cave.mouth)
}

// The stones that a way out passes between spike and mound, in the order that it comes to them.
pub fn Game.stones_passed(self, route: [Cell]) -> List<Int> {
  claim every at: Int {
    result.has(at) == (any cell in route { @cave.junctions.get(at)?.spans(cell) == true })
  }

  // However the other stones grow, they can't shut the bats in.
  claim every later: List<Int> {
    if laws.is_way_out(route, @cave, @deposits)
        and later.size == @deposits.size
        and (every at in result { later.get(at) == @deposits.get(at) }) {
      laws.can_leave(@cave, later)
    }
  }

  var passed = List<Int>()
  for cell in route {
    for at, junction in @cave.junctions {
      if junction.spans(cell) and not passed.has(at) { passed.push(at) }
    }
  }

  passed
}

pub fn Game.outcome(self) -> Outcome {
  claim (result == :bats_shut_in) == not laws.can_leave(@cave, @deposits)
  claim (result == :won) == laws.is_won(@cave, @deposits)

  if @passage() is none { :bats_shut_in } else if @columns_left() == 0 { :won } else { :growing }
}

// Whether a forecast has to warn about the bats.
pub fn Game.would_shut_bats_in(self, crack: Int) -> Bool {
  require 0 <= crack < @cave.cracks.size
  claim result == not laws.can_leave(@cave, laws.after_rain(@cave, @deposits, crack))

  var after = copy self
  after.rain(crack)
  after.outcome() == :bats_shut_in
}
