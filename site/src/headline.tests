// A hint, a Restart's offer and the bats' being shut in, on a phone.
import test_tabs { css, wait }
import ./driver { choose_cave, cloud, figures, find_in_sight, open_page }

with test_tabs

const phones = [(360, 640), (375, 667), (390, 664)]

test "on a phone, Hint and Restart answer in sight, and the clouds and buttons stay put" {
  (width, height) = phones[each(0..phones.size)]
  tab = open_page(has_touch_screen: true)
  tab.resize(width, height)
  choose_cave(tab, 4)
  for _ in 0..2 { tab.tap(cloud(3)) }
  wait(6s)
  expect figures(tab).ends_with("| 5 | 4 | 1")
  buttons = tab.bounding_boxes(css("button"))
  answers = [
    ("Hint", "This cave can't be won from here. Undo 1 rain."),
    ("Restart", "Restarted. Undo brings back 1 rain."),
  ]
  for (button, answer) in answers {
    tab.tap(button)
    expect find_in_sight(tab, answer, width, height) is not none
    expect tab.bounding_boxes(css("button")) == buttons
  }
}

test "on a phone, a link's lost game says so in sight" {
  tab = open_page(has_touch_screen: true, address: "/?wild=abyss-999&rains=1444")
  tab.resize(360, 640)
  expect find_in_sight(tab, "The bats are shut in", 360, 640) is not none
}
