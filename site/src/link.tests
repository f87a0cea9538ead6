// The digits that spell a link's rains.
import ./attempt { Attempt }
import ./caves/model { Model }
import ./progress { Progress }
import ./wild/maker { make }

const shallow_7 = Attempt(Progress {}, make(Name(:shallow, 7)))

test "a link's rains are digits for the cave's cracks, and nothing else" {
  rains = each("14", "10", "0", "1x", "1,2", " 1", "1 ", "+1", "-1", "1.", "１", "١", "1\n")
  expect Attempt.from_link(shallow_7, rains) is none
  expect Attempt.from_link(shallow_7, "13")?.game.moves == [0, 2]
}

// Tries this link, and every longer one of up to six rains. `model` has played its rains.
fn expect_links_from(rains: Str, model: Model) {
  game = Attempt.from_link(shallow_7, rains)?.game else panic("{rains} was refused")
  expect write_rains(game.moves) == rains
  expect (game.deposits.sum(), game.drained, game.outcome())
    == (model.kept, model.drained, model.outcome())
  if rains.size == 6 { return }
  for number in 0..=4 {
    if model.outcome() == :growing and 1 <= number <= model.crack_count() {
      var next = copy model
      next.rain(number - 1)
      expect_links_from("{rains}{number}", next)
    } else {
      expect Attempt.from_link(shallow_7, "{rains}{number}") is none
    }
  }
}

test "a link gives a game just when the plain model can play all its rains, and the same game" {
  expect_links_from("", Model("shallow-7"))
}
