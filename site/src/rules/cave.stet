// The parts of a cave that never change: its rock, and the ways that water can take through it.

// Row 0 is just under the ground, and rows count downward.
pub data Cell { x: Int, y: Int }

// Each rain down this crack brings `units` of mineral to the junction numbered `to`.
pub data Crack { x: Int, units: Size, to: Size }

// A spike and the mound beneath it. Together they have `2 * half_height` cells to fill, from row
// `top` down. Each of them is `head_start` cells long before any rain.
pub data Formation { x: Int, top: Int, half_height: Size, head_start: Size, is_marked: Bool }
  where head_start < half_height

// The first row of rock under the mound.
pub fn Formation.floor(self) -> Int {
  claim result - @top == 2 * @half_height

  @top + 2 * @half_height
}

// How many units it takes to make a column.
pub fn Formation.capacity(self) -> Int {
  claim @head_start + result == @half_height

  @half_height - @head_start
}

// A spike and its mound grow toward each other, so each cell between the roof and the floor turns
// to stone when they're longer than its distance from the nearer of those.
pub spec fn Formation.has_reached(self, cell: Cell, deposit: Int) -> Bool {
  from_roof = cell.y - @top
  from_floor = 2 * @half_height - 1 - from_roof
  cell.x == @x and 0 <= min(from_roof, from_floor) < @head_start + deposit
}

// Whether the stone fills a cell, once `deposit` units have been left here. A unit adds one cell to
// the spike and one to the mound.
pub fn Formation.fills(self, cell: Cell, deposit: Size) -> Bool {
  claim if @head_start + deposit <= @half_height { result == @has_reached(cell, deposit) }

  // A column has no gap for a bat to slip through, and any other stone has one at its waist.
  claim if cell.x == @x and cell.y == @top + @half_height {
    result == (@head_start + deposit >= @half_height)
  }

  claim if @head_start + deposit == @half_height {
    result == (cell.x == @x and @top <= cell.y < @top + 2 * @half_height)
  }

  length = @head_start + deposit
  cell.x == @x and (@top <= cell.y < @top + length or @floor() - length <= cell.y < @floor())
}

pub type Feature = formation(Formation) | fork(Cell)

// A place where water has two ways on. A formation overflows to `first`, until it's a column and
// diverts to `second`. A fork uses both.
pub data Junction { name: Text, feature: Feature, first: Size, second: Size }

// How many units can be left here in all.
pub fn Junction.capacity(self) -> Int {
  // That many units bring a spike and its mound just to touch.
  claim if @feature is :formation(stone) {
    stone.head_start + result == 2 * stone.half_height - stone.head_start - result
  }

  claim if @feature is :fork(_) { result == 0 }

  match @feature {
    :formation(formation) => formation.capacity()
    :fork(_) => 0
  }
}

pub fn Junction.is_marked(self) -> Bool {
  @feature is :formation(formation) and formation.is_marked
}

// Whether a cell is in line with this spike and its mound, between the roof and the floor.
pub fn Junction.spans(self, cell: Cell) -> Bool {
  @feature is :formation(stone) and cell.x == stone.x and stone.top <= cell.y < stone.floor()
}

// `hollow` has every cell that isn't bedrock. Junctions are numbered by their place in the list,
// and the number after the last stands for the river, which is the cave's drain.
pub data Cave {
  width: Size,
  height: Size,
  hollow: Set<Cell>,
  roost: Cell,
  mouth: Cell,
  cracks: List<Crack>,
  junctions: List<Junction>,
} where runs_downhill(cracks, junctions)

pub fn Cave.river(self) -> Size { @junctions.size }

// Each spike and its mound, in order, with its junction's number.
pub fn Cave.stones(self) -> List<(Int, Formation)> {
  claim every (at, stone) in result { @junctions.get(at)?.feature == :formation(stone) }
  claim every at, junction in @junctions {
    if junction.feature is :formation(stone) { result.has((at, stone)) }
  }

  var stones = List<(Int, Formation)>()
  for at, junction in @junctions {
    if junction.feature is :formation(stone) { stones.push((at, stone)) }
  }

  stones
}

// Whether every way leads to a later junction or to the river, so that water can't go in circles.
pub fn runs_downhill(cracks: [Crack], junctions: [Junction]) -> Bool {
  river = junctions.size
  (cracks.all(crack => crack.to <= river))
    and (every at in 0..river {
      at < junctions[at].first <= river and at < junctions[at].second <= river
    })
}
