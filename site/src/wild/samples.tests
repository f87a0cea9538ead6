// A carved and tuned cave that isn't a puzzle yet.
import ../rules/cave { Cave }
import ./carve { carve }
import ./dice { Dice }
import ./name { Name }
import ./plan { draw_plan }
import ./tuning { tune }

pub fn rough_cave(name: Name) -> Cave {
  var dice = Dice(name)
  loop {
    carved = carve(draw_plan(name.depth, edit dice), edit dice) else continue
    var cracks = copy carved.cracks, junctions = copy carved.junctions
    tune(edit cracks, edit junctions, edit dice)
    return Cave { ..carved, cracks, junctions }
  }
}
