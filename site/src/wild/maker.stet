// Makes a wild cave from its name. The search only proposes, and the proved solver decides.
//
// Links and saved rains rely on a name always giving the same cave. Almost any change in this
// folder would give others, and maker.tests then fails.
import ../caves/catalog { Level }
import ../rules/game { Game }
import ../rules/laws
import ../rules/solver { solve }
import ./carve { carve }
import ./dice { Dice }
import ./name { Name }
import ./plan { draw_plan }
import ./puzzle { set_puzzle }

pub const lesson = "The quickest way here shuts the bats in. Find a kinder one."

pub fn make(name: Name) -> Level {
  spec start = laws.untouched(result.cave)
  claim result.id == name.id() and result.par == name.par()

  // The bats' way starts open, and there's something left to do.
  claim laws.can_leave(result.cave, start) and not laws.is_won(result.cave, start)

  // It can be won in its par, and in no fewer rains.
  claim any moves: List<Int> {
    laws.wins(result.cave, start, moves) and moves.size == result.par
  }

  claim laws.needs_at_least(result.par, result.cave, start)

  var dice = Dice(name)
  loop {
    carved = carve(draw_plan(name.depth, edit dice), edit dice) else continue
    cave = set_puzzle(carved, name, edit dice) else continue
    game = Game(copy cave)
    if game.outcome() == :growing and solve(game)?.size == name.par() {
      return Level { id: name.id(), title: name.title(), lesson, par: name.par(), cave }
    }
  }
}
