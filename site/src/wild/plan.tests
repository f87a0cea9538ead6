import ../rules/cave { runs_downhill }
import ./name { Name, Number }

test "a plan has its depth's tiers and cracks, with room between them, and feeds every stone" (
  number: Number,
) {
  depth = each(Depth.all)
  var dice = Dice(Name(depth, number))
  plan = draw_plan(depth, edit dice)
  expect plan.tiers.size == depth.tiers and depth.cracks.0 <= plan.cracks.size <= depth.cracks.1
  expect runs_downhill(plan.cracks, plan.junctions)

  // A cloud's button is 4.8 cells wide.
  for at, crack in plan.cracks {
    expect 3 <= crack.x < plan.width - 3
    expect plan.cracks[..at].all(other => crack.x - other.x >= 5)
  }

  for at in 0..plan.junctions.size {
    expect plan.cracks.any(it => it.to == at)
      or plan.junctions.any(it => it.first == at or it.second == at)
  }

  expect Set.of(plan.junctions.map(it => it.name)).size == plan.junctions.size
}
