// A rain that's still falling.
import test_tabs { wait }
import ./driver { choose_cave, cloud, figures, open_page }
import ./pixels { Pixels }

with test_tabs

test "a rain reaches the upper stone before the lower, and counts when it ends" {
  tab = open_page()
  pixels = Pixels(tab)
  tab.click(cloud(1))
  wait(2s)
  expect pixels.stone(9, 4, 8) == "GG....GG" and pixels.stone(6, 17, 5) == "....."
  expect figures(tab).ends_with("0 | 0 | 0")
  wait(3s)
  expect figures(tab).ends_with("3 | 2 | 1")
}

test "a rain that was left in a hidden tab ends once" {
  tab = open_page()
  tab.click(cloud(1))
  tab.hide()
  wait(1m)
  tab.show()
  wait(6s)
  expect figures(tab).ends_with("3 | 2 | 1")
}

test "with reduced motion, a rain is over at once" {
  tab = open_page()
  tab.set_reduced_motion(true)
  wait(1s)
  tab.click(cloud(1))
  expect figures(tab).ends_with("3 | 2 | 1")
}

test "a rain that's falling stays in its own cave" {
  tab = open_page()
  tab.click(cloud(3))
  choose_cave(tab, 2)
  wait(6s)
  expect figures(tab) == "0 of 2 | Open | 0 | 6,000 | 0 | 0 | 0"
  choose_cave(tab, 1)
  expect figures(tab) == "0 of 2 | Open | 1,000 | 3,000 | 3 | 2 | 1"
}
