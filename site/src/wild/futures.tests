import ../rules/bats
import ../rules/game { Game }
import ./name { Depth, Name, Number }
import ./rooms { Rooms }
import ./samples { rough_cave }

test "the quick search finds the same columns, and the same ways out, as the real rules" (
  number: Number,
  presses: [u8; 14],
) {
  set_time_limit(120s)
  cave = rough_cave(Name(each(Depth.all), number))
  positions = list_positions(cave.cracks, cave.junctions, 1_000_000) else panic("too many")
  var game = Game(cave), at = 0
  for press in presses {
    crack = Int(press) % cave.cracks.size
    game.rain(crack)
    at = positions[at].next[crack]
    expect positions[at].rains <= game.moves.size
    expect positions[at].drips_needed == positions[0].drips_needed - game.deposits.sum()
    for place, junction in cave.junctions {
      is_column = junction.feature is :formation(_) and game.units_needed(place) == 0
      expect ((positions[at].columns & bit(place)) != 0) == is_column
    }
  }

  rooms = Rooms(cave)
  (free, reached) =
    (rooms.free(positions[at].columns), bats.steps_from(cave.mouth, game.open_cells()))
  for cell in cave.hollow {
    is_in_door =
      cave.junctions.any(it => it.feature is :formation(stone) and stone.fills(cell, it.capacity()))
    if not is_in_door {
      expect ((rooms.around(cell) & free) != 0) == reached.has(cell)
    }
  }
}

test "the search gives up past its limit" {
  cave = rough_cave(Name(:deep, 1))
  count = list_positions(cave.cracks, cave.junctions, 1_000_000)?.size else panic("too many")
  expect list_positions(cave.cracks, cave.junctions, count) is not none
  expect list_positions(cave.cracks, cave.junctions, count - 1) is none
}
