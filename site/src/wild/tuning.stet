// Settles how the water behaves in a carved cave. None of this moves any rock, so one carving can
// be tuned many times.
import ../rules/cave { Cave, Crack, Junction }
import ./dice { Dice }

// futures.stet counts each stone's drips in two bits.
const most_drips = 3

// Draws each cloud's grains, each stone's head start, and which of its channels is the dashed one.
pub fn tune(edit cracks: List<Crack>, edit junctions: List<Junction>, edit dice: Dice) {
  for at in 0..cracks.size {
    is_forked = junctions[cracks[at].to].feature is :fork(_)
    amounts: List<Size> = if is_forked { [3, 4, 5] } else { [1, 1, 2, 2, 3, 3, 4, 4] }

    // Two clouds that feed one spike have to differ, or they'd be the same move.
    taken = cracks[..at].filter(it => it.to == cracks[at].to).map(it => it.units)
    cracks[at].units = dice.pick(amounts.filter(units => not taken.has(units)))
  }

  for edit junction in junctions {
    if edit junction.feature is :formation(stone) {
      drips = dice.pick([1, 2, 2, most_drips, most_drips])
      stone.head_start = max(stone.half_height - drips, 0)
      if dice.one_in(2) {
        (junction.first, junction.second) = (junction.second, junction.first)
      }
    }
  }
}
