// The spoken description of the picture.
import test_tabs { css }
import ./caves/choices { each_level }
import ./caves/model { Model }
import ./caves/walk { Pair, walk_from }
import ./driver { choose_cave, open_page, rain_on }
import ./picture/scene { Scene }
import ./rules/samples { sample_survey }
import ./rules/survey { read_cave }
import ./shapes/geometry { Point }

test "the description names the river once, and ends with the bats' way out" with test_tabs {
  tab = open_page()
  picture = css("#cave")
  expect tab.name_of(picture).ends_with(". The bats' way out passes E.")
  expect tab.name_of(picture).contains(" Golden C needs 3, and leads to the river. ")
  rain_on(tab, [3, 3])
  expect tab.name_of(picture).ends_with(". The bats' way out passes D, C, A and B.")
  rain_on(tab, [1, 1, 1])
  expect tab.name_of(picture).ends_with(". The bats are shut in.")
}

test "the description tells of every crack, fork and stone" with test_tabs {
  tab = open_page()
  choose_cave(tab, 4)
  rain_on(tab, [3])
  sentences = [
    "A cross section of the cave.",
    "Crack 1 leads to A. Crack 2 leads to B. Crack 3 leads to Y.",
    "Y forks to B and C.",
    "Golden A needs 1, and leads to E, then to D.",
    "B needs 1, and leads to E, then to F.",
    "C needs 1, and leads to G, then to F.",
    "D needs 3, and leads to the river.",
    "E needs 1, and leads to the river.",
    "F needs 2, and leads to the river.",
    "Golden G needs 1, and leads to the river.",
    "The bats' way out passes E and D.",
  ]
  expect tab.name_of(css("#cave")) == sentences.join(" ")
}

test "the description says when the way passes no stone, and joins two with no comma" {
  // The roost is moved along its row, which has C in its fourth cell and D in its seventh.
  (row, passed) = each(("#*.......#", "no stone"), ("#......*.#", "D and C"))
  game = Game(read_cave(sample_survey.replace("#...*....#", row)))
  expect describe(game).ends_with(". The bats' way out passes {passed}.")
}

// The stones whose gaps a line goes through, in order, by the plain model.
fn stones_on(line: [Point], model: Model) -> List<Text> {
  stones = model.legend.filter(words => words[1] == "drips").map(words => {
    (copy words[0], model.find(words[0][0]).0, model.gap(words[0][0]))
  })

  var names = List<Text>()
  for point in line {
    for (name, x, gap) in stones {
      is_in_gap = point.x.floor() == F64(x) and gap.any(y => point.y.floor() == F64(y))
      if is_in_gap and not names.has(name) { names.push(name) }
    }
  }

  names
}

// The stones that the description's last sentence names, or none if it says that there's no way.
fn stones_told(description: Str) -> List<Text>? {
  if description.ends_with(". The bats are shut in.") { return none }
  told = description.cut_text(". The bats' way out passes ").1?.strip_suffix(".")
    else panic("the description leaves out the bats")
  if told == "no stone" { return [] }
  (earlier, last) = told.cut_text(" and ")
  names = earlier.split_text(", ").list().map(name => "{name}")
  expect names.size == 1 or last is not none
  if last is some(name) { names + ["{name}"] } else { names }
}

test "in every position, the description has the way that's drawn, and names no place twice over" {
  set_time_limit(300s)
  var walk = walk_from(Pair(each_level(4)))
  while walk.next() is some(here) {
    Pair { game, model } = here
    description = describe(game)
    told = stones_told(description)
    expect told == match Scene(game).colony {
      :free(line) | :swarming(line) => some(stones_on(line, model))
      :shut_in(_) => none
    }

    for sentence in description.split_text(". ") {
      (before, after) = sentence.cut_text(", then to ")
      if after is some(second) { expect not before.ends_with(" to {second}") }
      expect not sentence.contains("the river and the river")
    }

    if model.outcome() != :growing { continue }
    for next in walk.go_on_from(here) {
      // The bats are never shut in by stones that the player wasn't told of.
      if next.model.outcome() == :bats_shut_in {
        expect (told else []).any(name => next.model.gap(name[0]) != model.gap(name[0]))
      }
    }
  }
}
