import test_tabs { css, wait }
import ./driver { color_in_cave, open_page, stone_at }

with test_tabs

test "the first cave is drawn as it was surveyed" {
  tab = open_page()
  expect stone_at(tab, 9, 4, 8) == "G......G"
  expect stone_at(tab, 14, 16, 6) == "S....S"
  rock = color_in_cave(tab, 1.5, 6.5, canvas: "#backdrop")
  air = color_in_cave(tab, 13.5, 8.5, canvas: "#backdrop")
  expect rock.r > 70 and air.r < 40
}
