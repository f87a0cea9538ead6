// The caves that tests try. A test that calls one of these runs once for each choice.
import ../wild/maker { make }
import ../wild/name { Depth, Name, names_at }
import ./catalog { Level, levels }

// slow/every_wild_cave.sh turns this on, in a copy of the project.
const tries_every_wild_cave = false

// One of the first `count` wild caves of a depth.
pub fn each_wild_name(count: Int) -> Name {
  names_at(each(Depth.all))[each(0..if tries_every_wild_cave { 999 } else { count })]
}

// One of the twelve, or of the first `wild_count` of a depth.
pub fn each_level(wild_count: Int) -> Level {
  if each(false, true) { make(each_wild_name(wild_count)) } else { levels[each(0..levels.size)] }
}
