// Plans a wild cave's stones and cracks, and the channels between them.
//
// Each stone stands between two neighbors of the tier below, and leads to both. No two stand
// between the same pair, so channels never cross.
import ../rules/cave { Cell, Crack, Formation, Junction }
import ./dice { Dice }
import ./name { Depth }

// These distances are in cells. The gaps keep tags and clouds apart at their largest.
const stone_gap = 4
const crack_gap = 5
const side_margin = 7
const widest = 42
const rows_of_rock = 4

// The columns that the channels from one crack or stone pass through.
pub data Span { left: Int, right: Int }

// `stones` go from left to right, and each has its waist at row `middle` or the next. `feeds` are
// the channels in the rock above them.
pub data Tier { middle: Int, stones: List<Formation>, feeds: List<Span> = [] }

// This has only what the rock's shape depends on. tuning.stet settles how the water behaves.
pub data Plan {
  width: Size,
  height: Size,
  tiers: List<Tier>,
  cracks: List<Crack>,
  junctions: List<Junction>,
}

// A stone's column, and the places in the tier below of the stones that it leads to.
data Site { x: Int, first: Int = 0, second: Int = 0 }

// A crack, and the places in the top tier of the stones that it feeds. They differ at a fork.
data Inlet { x: Int, left: Int, right: Int }

fn Inlet.is_fork(self) -> Bool { @left != @right }

pub fn draw_plan(depth: Depth, edit dice: Dice) -> Plan {
  // These are drawn just once, or whichever fits more often would be favored.
  (crack_count, has_fork) = (dice.between(depth.cracks.0, depth.cracks.1), dice.one_in(2))
  loop {
    plan = try_plan(depth, crack_count, edit dice) else continue
    if (plan.junctions[0].feature is :fork(_)) == has_fork { return plan }
  }
}

fn try_plan(depth: Depth, crack_count: Int, edit dice: Dice) -> Plan? {
  lowest = lowest_sites(depth.tiers + dice.between(2, 3), edit dice)
  width = lowest[lowest.size - 1].x + 1 + side_margin
  if width > widest { return none }
  var sites: List<List<Site>> = [lowest]
  while sites.size < depth.tiers { sites.insert(0, try sites_above(sites[0], edit dice)) }

  // Two tiers leave room for taller stones than three do.
  tallest = 6 - depth.tiers
  tier_rows = rows_of_rock + 2 * tallest + 1
  var tiers = List<Tier>()
  for at, row in sites {
    middle = at * tier_rows + rows_of_rock + tallest
    tiers.push(Tier { middle, stones: row.map(it => draw_stone(it.x, middle, tallest, edit dice)) })
  }

  for at in 1..tiers.size {
    if tiers[at - 1].stones.any(upper => tiers[at].stones.any(lower => crowds(upper, lower))) {
      return none
    }
  }

  inlets = try draw_inlets(crack_count, tiers[0].stones, edit dice)
  tiers[0].feeds =
    inlets.map(it => span([it.x - 1, it.x + 1, sites[0][it.left].x, sites[0][it.right].x]))
  for at in 1..tiers.size {
    tiers[at].feeds =
      sites[at - 1].map(it => span([it.x, sites[at][it.first].x, sites[at][it.second].x]))
  }

  (cracks, junctions) = join_up(inlets, sites, tiers)
  Plan { width, height: depth.tiers * tier_rows + 2, tiers, cracks, junctions }
}

// Whether a stone's channels would have no room to part above the tag of one that's under it.
fn crowds(upper: Formation, lower: Formation) -> Bool {
  upper.x == lower.x and lower.top - upper.floor() <= rows_of_rock
}

fn span(columns: [Int]) -> Span {
  in_order = columns.sorted()
  Span { left: in_order[0], right: in_order[in_order.size - 1] }
}

fn lowest_sites(count: Int, edit dice: Dice) -> List<Site> {
  var sites: List<Site> = [Site { x: side_margin }]
  for at in 1..count {
    sites.push(Site { x: sites[at - 1].x + dice.between(stone_gap, 8) })
  }

  sites
}

fn sites_above(below: [Site], edit dice: Dice) -> List<Site>? {
  // A pair with no stone over it leaves the rock there free for a shaft.
  skipped = if below.size > 3 and dice.one_in(3) { dice.between(1, below.size - 3) } else { -1 }
  var sites = List<Site>()
  for left in 0..below.size - 1 {
    if left == skipped { continue }
    x = dice.between(below[left].x, below[left + 1].x)
    if sites.last() is some(last) and x - last.x < stone_gap { return none }
    sites.push(Site { x, first: left, second: left + 1 })
  }

  sites
}

fn draw_stone(x: Int, middle: Int, tallest: Int, edit dice: Dice) -> Formation {
  half_height = min(dice.pick([2, 3, 3, 3, 3, 4, 4]), tallest)
  top = middle + dice.between(0, 1) - half_height
  Formation { x, top, half_height, head_start: 0, is_marked: false }
}

fn draw_inlets(count: Int, stones: [Formation], edit dice: Dice) -> List<Inlet>? {
  var inlets = List<Inlet>(), x = stones[0].x + dice.between(-3, 3)
  for _ in 0..count {
    inlet = try draw_inlet(x, stones, edit dice)
    if inlets.last() is some(last) and inlet.left < last.right { return none }

    inlets.push(inlet)
    x += dice.between(crack_gap, 9)
  }

  feeds_all = every at in 0..stones.size { inlets.any(it => it.left <= at <= it.right) }
  if feeds_all and inlets.count(it => it.is_fork()) <= 2 { inlets } else { none }
}

fn draw_inlet(x: Int, stones: [Formation], edit dice: Dice) -> Inlet? {
  for right in 1..stones.size {
    pair = stones[right - 1..=right]

    // A fork's three channels each need room for a forecast's number.
    has_room = pair[0].x + 3 <= x <= pair[1].x - 3 and pair.all(it => it.top > rows_of_rock)
    if has_room and pair[1].x - pair[0].x <= 12 and not dice.one_in(3) {
      return Inlet { x, left: right - 1, right }
    }
  }

  nearest = try stones.min_by(stone => (stone.x - x).abs())
  if (nearest.x - x).abs() > 4 { return none }
  at = try stones.find(nearest)
  Inlet { x, left: at, right: at }
}

// Numbers the junctions from upstream to downstream, and names them as the twelve's are named.
fn join_up(inlets: [Inlet], sites: [List<Site>], tiers: [Tier]) -> (List<Crack>, List<Junction>) {
  forks = inlets.count(it => it.is_fork())
  var cracks = List<Crack>(), junctions = List<Junction>()
  for inlet in inlets {
    to = if inlet.is_fork() { junctions.size } else { forks + inlet.left }
    cracks.push(Crack { x: inlet.x, units: 1, to })
    if not inlet.is_fork() { continue }
    junctions.push(Junction {
      name: letter('Y', to),
      feature: :fork(Cell { x: inlet.x, y: 1 }),
      first: forks + inlet.left,
      second: forks + inlet.right,
    })
  }

  // After the lowest tier comes the river, so its sites' ways both lead there.
  for level, tier in tiers {
    below = junctions.size + tier.stones.size
    for at, site in sites[level] {
      junctions.push(Junction {
        name: letter('A', junctions.size - forks),
        feature: :formation(tier.stones[at]),
        first: below + site.first,
        second: below + site.second,
      })
    }
  }

  (cracks, junctions)
}

fn letter(first: u8, later: Int) -> Text { "{Char(first + u8(later))}" }
