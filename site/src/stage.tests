import test_tabs { css, wait }
import ./driver { color_in_cave, open_page, rain_on, stone_at }

with test_tabs

test "the first cave is drawn as it was surveyed" {
  tab = open_page()
  expect stone_at(tab, 9, 4, 8) == "G......G"
  expect stone_at(tab, 14, 16, 6) == "S....S"
  rock = color_in_cave(tab, 1.5, 6.5, canvas: "#backdrop")
  air = color_in_cave(tab, 13.5, 8.5, canvas: "#backdrop")
  expect rock.r > 70 and air.r < 40
}

test "each rain grows the spikes that it reaches and their mounds, until they meet" {
  tab = open_page()
  rain_on(tab, [1])
  expect stone_at(tab, 9, 4, 8) == "GG....GG" and stone_at(tab, 6, 16, 6) == "G....G"
  expect stone_at(tab, 14, 16, 6) == "S....S"
  rain_on(tab, [1, 1])
  expect stone_at(tab, 9, 4, 8) == "GGGGGGGG" and stone_at(tab, 6, 16, 6) == "GGGGGG"
  expect stone_at(tab, 14, 16, 6) == "S....S"
}

test "a column carries the next rain to another spike, in the picture and in its description" {
  tab = open_page()
  rain_on(tab, [2, 2, 2, 2])
  expect stone_at(tab, 18, 5, 8) == "SSSSSSSS"
  expect stone_at(tab, 14, 16, 6) == "SS..SS" and stone_at(tab, 22, 17, 6) == "S....S"
  description = tab.name_of(css("#cave"))
  expect description.contains("Crack 2 leads to B.")
  expect description.contains(
    "Golden A needs 3, and leads to C, then to D. B is a column, and leads to D."
  )
  expect description.contains("D needs 1")
}
