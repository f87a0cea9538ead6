import ./name { Depth, Name, Number }
import ./plan { draw_plan }

test "tuning keeps a plan's channels and forks, and no two clouds are the same move" (
  number: Number,
) {
  depth = each(Depth.all)
  var dice = Dice(Name(depth, number))
  plan = draw_plan(depth, edit dice)
  var cracks = copy plan.cracks, junctions = copy plan.junctions
  tune(edit cracks, edit junctions, edit dice)
  expect Set.of(cracks.map(it => (it.to, it.units))).size == cracks.size
  for at, junction in junctions {
    planned = plan.junctions[at]
    expect [junction.first, junction.second].sorted() == [planned.first, planned.second]
    expect if junction.feature is :fork(_) {
      junction == planned
    } else {
      1 <= junction.capacity() <= 3
    }
  }
}
