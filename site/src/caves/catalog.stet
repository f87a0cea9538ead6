// The caves, in the order that they're played. `par` is the fewest rains that win.
import ../rules/cave { Cave }
import ../rules/survey { read_cave }

const first_drip: Str = embed "first-drip.txt"
const turning_water: Str = embed "turning-water.txt"
const night_flight: Str = embed "night-flight.txt"
const parting_ways: Str = embed "parting-ways.txt"
const thin_rain: Str = embed "thin-rain.txt"
const squeeze: Str = embed "squeeze.txt"
const ladder: Str = embed "ladder.txt"
const organ_loft: Str = embed "organ-loft.txt"
const undercroft: Str = embed "undercroft.txt"
const long_gallery: Str = embed "long-gallery.txt"
const labyrinth: Str = embed "labyrinth.txt"
const cathedral: Str = embed "cathedral.txt"

// Progress is saved under `id`, so that caves can be renamed or reordered.
pub data Level { key id: Text, title: Text, lesson: Text, par: Int, cave: Cave }

pub const levels: List<Level> = [
  Level {
    id: "first-drip",
    title: "First Drip",
    lesson: "Press a cloud to send a thousand years of rain down its crack. Keep going until both golden spikes meet their mounds.",
    par: 3,
    cave: read_cave(first_drip),
  },
  Level {
    id: "turning-water",
    title: "Turning Water",
    lesson: "A finished column turns the water into its dashed channel. The rain that finishes it still goes the old way.",
    par: 6,
    cave: read_cave(turning_water),
  },
  Level {
    id: "night-flight",
    title: "Night Flight",
    lesson: "A column is also a wall. The dotted line is the bats' way out, and the quickest answer here would close it.",
    par: 5,
    cave: read_cave(night_flight),
  },
  Level {
    id: "parting-ways",
    title: "Parting Ways",
    lesson: "A fork halves the mineral that reaches it. If there's an odd unit, it goes left.",
    par: 5,
    cave: read_cave(parting_ways),
  },
  Level {
    id: "thin-rain",
    title: "Thin Rain",
    lesson: "Each drip keeps a unit, so a small rain is soon spent. A column keeps nothing, and lets the mineral go deeper.",
    par: 6,
    cave: read_cave(thin_rain),
  },
  Level {
    id: "squeeze",
    title: "The Squeeze",
    lesson: "Bats can't slip between cells that touch only at a corner. Two stones side by side can stop them before either is a column.",
    par: 6,
    cave: read_cave(squeeze),
  },
  Level {
    id: "ladder",
    title: "The Ladder",
    lesson: "The same rains in another order make another cave. Think about which channel you'll need before you turn it.",
    par: 7,
    cave: read_cave(ladder),
  },
  Level {
    id: "organ-loft",
    title: "Organ Loft",
    lesson: "A fork feeds two spikes at once, whether or not you wanted both.",
    par: 8,
    cave: read_cave(organ_loft),
  },
  Level {
    id: "undercroft",
    title: "The Undercroft",
    lesson: "Start from the deepest golden stone, and follow its channels up to the sky.",
    par: 9,
    cave: read_cave(undercroft),
  },
  Level {
    id: "long-gallery",
    title: "The Long Gallery",
    lesson: "Decide where the bats will fly at the end. Then count how many drips each stone on that way can spare.",
    par: 10,
    cave: read_cave(long_gallery),
  },
  Level {
    id: "labyrinth",
    title: "The Labyrinth",
    lesson: "The short way to three columns buries the bats. The kind way takes more than twice as long.",
    par: 11,
    cave: read_cave(labyrinth),
  },
  Level {
    id: "cathedral",
    title: "The Cathedral",
    lesson: "Five cracks, four columns, and all the time in the world.",
    par: 13,
    cave: read_cave(cathedral),
  },
]
