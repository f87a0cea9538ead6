// What makes a wild cave a real puzzle, by the game's own rules and not the maker's quick ones.
import codec
import random
import sha256 { Sha256 }
import ../caves/choices { each_wild_name }
import ../caves/walk { walk_from }
import ../rules/cave { Cave }
import ../rules/game { replay }
import ../rules/survey { read_cave }
import ./drawing { survey_of }
import ./name { Depth, names_at }

// How many stones water meets on its way from this junction to the river.
fn tiers_from(at: Int, cave: Cave) -> Int {
  junction = cave.junctions.get(at) else return 0
  tiers_from(junction.first, cave) + if junction.feature is :fork(_) { 0 } else { 1 }
}

// The fewest rains that finish the golden columns, whatever happens to the bats.
fn rains_ignoring_bats(cave: Cave) -> Int {
  var walk = walk_from(Game(cave))
  while walk.next() is some(game) {
    if game.columns_left() == 0 { return game.moves.size }
    _ = walk.go_on_from(game)
  }

  panic("the columns can't be finished")
}

test "a wild cave fits its depth, the bats matter, and no crack wins alone" {
  set_time_limit(120s)
  name = each_wild_name(50)
  Level { cave, par, .. } = make(name)
  (cracks, golden) = (cave.cracks.size, cave.junctions.count(it => it.is_marked()))
  for crack in cave.cracks {
    shape = (tiers_from(crack.to, cave), cracks, golden, par)
    expect match name.depth {
      :shallow => shape is (2, 3, 2, 4..=6)
      :deep => shape is (3, 4, 3, 7..=9)
      :abyss => shape is (3, 4 | 5, 3 | 4, 10..=14)
    }
  }

  expect rains_ignoring_bats(cave) < par

  // No cave takes as many as 60 drips, so a longer game can't change.
  for crack in 0..cracks {
    expect replay(cave, List.filled(60, crack)).outcome() != :won
  }

  // It could have been drawn as one of the twelve was.
  expect read_cave(survey_of(cave)) == cave
}

fn wins_at_random(cave: Cave, edit rng: random.Rng) -> Bool {
  var game = Game(cave)
  while game.columns_left() > 0 and game.moves.size < 150 { game.rain(rng.below(cave.cracks.size)) }
  game.outcome() == :won
}

test "a depth's first fifty caves all differ, and random presses win at most one game in five" {
  set_time_limit(300s)
  caves = names_at(each(Depth.all))[..50].map(name => make(name).cave)
  for at, cave in caves { expect caves[..at].all(other => other.hollow != cave.hollow) }
  expect Set.of(caves.map(it => it.roost)).size >= 25
    and Set.of(caves.map(it => it.mouth)).size >= 12
  expect Set.of(caves.map(it => it.junctions.map(way => (way.first, way.second)))).size >= 30
  expect 5 <= caves.count(it => it.junctions[0].feature is :fork(_)) <= 45

  var rng = random.new(1), wins = 0
  for cave in caves {
    for _ in 0..40 {
      wins += if wins_at_random(cave, edit rng) { 1 } else { 0 }
    }
  }

  expect wins <= 50 * 40 / 5
}

// If this fails, people's links and saved rains would lead to other caves. Mend the code, and
// leave these digests as they are.
test "every wild cave is just what it has always been" {
  set_time_limit(600s)
  (depth, expected) = each(
    (Depth.shallow, "fe23ec4349ce9182"),
    (:deep, "6d6ab2f835caf1cf"),
    (:abyss, "9e5c33c63671a296"),
  )
  var all = Sha256()
  for name in names_at(depth) { all.add(survey_of(make(name).cave)) }
  expect codec.hex(all.digest()[..8]) == expected
}
