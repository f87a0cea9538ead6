// Hollows out chambers round a plan's stones, and shafts where no channel runs.
//
// The roof and the floor are level for a cell on each side of a stone. So bats can pass any stone
// until it's a column, which puzzle.stet relies on.
import ../rules/bats
import ../rules/cave { Cave, Cell, Formation }
import ./dice { Dice }
import ./plan { Plan, Span, Tier }

// Stones that are nearer than this have no room for a wall between them.
const least_for_wall = 7

// The roost is at the mouth until a puzzle is set. It gives none if the hollow came out badly.
pub fn carve(plan: Plan, edit dice: Dice) -> Cave? {
  var hollow = Set<Cell>(), landings = List.filled(plan.tiers.size, List<Int>())
  way_in = try dice.sample(corridors(plan.tiers[0], plan.width), 1).first()
  (mouth_x, landing) = dig_shaft(way_in, 0, plan.tiers[0].middle, edit hollow, edit dice)
  landings[0].push(landing)
  for at in 1..plan.tiers.size {
    (upper, lower) = (plan.tiers[at - 1], plan.tiers[at])
    for corridor in dice.sample(corridors(lower, plan.width), dice.pick([1, 2, 2, 2, 2, 3])) {
      (head, foot) = dig_shaft(corridor, upper.middle + 1, lower.middle, edit hollow, edit dice)
      landings[at - 1].push(head)
      landings[at].push(foot)
    }
  }

  for at, tier in plan.tiers { dig_tier(tier, landings[at], edit hollow, edit dice) }

  mouth = Cell { x: mouth_x, y: 0 }
  if has_pinch(hollow) or bats.steps_from(mouth, hollow).size < hollow.size { return none }
  Cave {
    width: plan.width,
    height: plan.height,
    hollow,
    roost: mouth,
    mouth,
    cracks: plan.cracks,
    junctions: plan.junctions,
  }
}

// The columns where a shaft could come down to a tier: at each side, and between its channels.
fn corridors(tier: Tier, width: Int) -> List<Span> {
  (first, last) = (tier.feeds[0], tier.feeds[tier.feeds.size - 1])
  var all: List<Span> = [Span { left: max(first.left - 6, 1), right: first.left - 3 }]
  for at in 1..tier.feeds.size {
    all.push(Span { left: tier.feeds[at - 1].right + 2, right: tier.feeds[at].left - 2 })
  }

  all.push(Span { left: last.right + 3, right: min(last.right + 6, width - 2) })

  all.filter(it => it.left < it.right)
}

fn dig(x: Int, roof: Int, floor: Int, edit hollow: Set<Cell>) {
  for y in roof..floor { hollow.add(Cell { x, y }) }
}

// A shaft is two cells wide, and winds within its corridor. This gives its left column at each end.
fn dig_shaft(
  corridor: Span,
  top: Int,
  bottom: Int,
  edit hollow: Set<Cell>,
  edit dice: Dice,
) -> (Int, Int) {
  head = dice.between(corridor.left, corridor.right - 1)
  var x = head
  for y in top..=bottom {
    last = x
    if (y - top) % 2 == 1 {
      x = (x + dice.between(-1, 1)).clamp(corridor.left, corridor.right - 1)
    }

    for column in min(x, last)..max(x, last) + 2 { hollow.add(Cell { x: column, y }) }
  }

  (head, x)
}

// `landings` has the left column of each shaft that meets this tier.
fn dig_tier(tier: Tier, landings: [Int], edit hollow: Set<Cell>, edit dice: Dice) {
  for stone in tier.stones { dig(stone.x, stone.top, stone.floor(), edit hollow) }
  for at in 1..tier.stones.size {
    (left, right) = (tier.stones[at - 1], tier.stones[at])
    has_shaft = landings.any(x => left.x < x < right.x)
    if right.x - left.x >= least_for_wall and not has_shaft and dice.one_in(3) {
      dig_end(left, 1, 2, tier, edit hollow)
      dig_end(right, -1, right.x - left.x - 5, tier, edit hollow)
    } else {
      dig_between(left, right, tier, edit hollow, edit dice)
    }
  }

  (first, last) = (tier.stones[0], tier.stones[tier.stones.size - 1])
  to_left = landings.map(x => first.x - x).max() else 0
  to_right = landings.map(x => x + 1 - last.x).max() else 0
  dig_end(first, -1, max(to_left, dice.between(3, 4)), tier, edit hollow)
  dig_end(last, 1, max(to_right, dice.between(3, 4)), tier, edit hollow)
}

// The roof and the floor slope from each stone toward a neck, or stay apart as in a hall.
fn dig_between(
  left: Formation,
  right: Formation,
  tier: Tier,
  edit hollow: Set<Cell>,
  edit dice: Dice,
) {
  is_hall = dice.one_in(4)
  lowest_roof = if is_hall { max(left.top, right.top) } else { tier.middle - dice.pick([0, 0, 1]) }
  highest_floor = if is_hall {
    min(left.floor(), right.floor())
  } else {
    lowest_roof + dice.pick([2, 2, 3])
  }

  (level_roof, level_floor) = (dice.pick([1, 1, 2]), dice.pick([1, 1, 2]))
  for x in left.x + 1..right.x {
    var roof = lowest_roof, floor = highest_floor
    for stone in [left, right] {
      distance = (x - stone.x).abs()
      roof = min(roof, stone.top + max(distance - level_roof, 0))
      floor = max(floor, stone.floor() - max(distance - level_floor, 0))
    }

    // A tall stone's chamber mustn't open out above or beneath a short neighbor.
    for stone in [left, right] {
      slack = 2 * ((x - stone.x).abs() - 1)
      (roof, floor) = (max(roof, stone.top - slack), min(floor, stone.floor() + slack))
    }

    dig(x, roof, floor, edit hollow)
  }
}

// Tapers a chamber to its end, which is `length` columns from the stone in that direction.
fn dig_end(stone: Formation, direction: Int, length: Int, tier: Tier, edit hollow: Set<Cell>) {
  (drop, rise) = (tier.middle - stone.top, stone.floor() - tier.middle - 2)
  steps = length - 1
  for step in 0..length {
    (roof, floor) = (stone.top + drop * step / steps, stone.floor() - rise * step / steps)
    dig(stone.x + direction * (step + 1), roof, floor, edit hollow)
  }
}

// Whether two hollow cells touch only at a corner, where the walls can't be traced.
fn has_pinch(hollow: Set<Cell>) -> Bool {
  hollow.any(cell => {
    [cell.x - 1, cell.x + 1].any(x => {
      hollow.has(Cell { x, y: cell.y + 1 })
        and not hollow.has(Cell { x, y: cell.y })
        and not hollow.has(Cell { x: cell.x, y: cell.y + 1 })
    })
  })
}
