// A hint, a Restart's offer and the bats' being shut in, on a phone.
import test_tabs { BoundingBox, BrowserTab, css, wait }
import ./caves/choices { each_level }
import ./caves/walk { find_burial }
import ./driver {
  choose_cave, choose_level, cloud, figures, find_in_sight, is_in_sight, news, open_phone, rain_on,
}
import ./rules/cave { Cave }
import ./shapes/frame { fit }
import ./shapes/labels { tag_of }

with test_tabs

const phones = [(360, 640), (375, 667), (390, 664)]

test "on a phone, Hint and Restart answer in sight, and the clouds and buttons stay put" {
  (width, height) = phones[each(0..phones.size)]
  tab = open_phone()
  tab.resize(width, height)
  choose_cave(tab, 4)
  for _ in 0..2 { tab.tap(cloud(3)) }
  wait(6s)
  expect figures(tab).ends_with("| 5 | 4 | 1")
  buttons = tab.bounding_boxes(css("button"))
  answers = [
    ("Hint", "This cave can't be won from here. Undo 1 rain."),
    ("Restart", "Restarted. Undo brings back 1 rain."),
  ]
  for (button, answer) in answers {
    tab.tap(button)
    expect find_in_sight(tab, answer, width, height) is not none
    expect tab.bounding_boxes(css("button")) == buttons
  }
}

// A box round each spike's number.
fn tags(tab: BrowserTab, cave: Cave) -> List<BoundingBox> {
  picture = tab.bounding_box(css("#cave"))
  framing = fit(cave, picture.width, picture.height)
  cave.stones().map(((_, stone)) => {
    tag = tag_of(stone, framing.label_size())
    corner = framing.to_pixels(tag.middle.moved(-tag.radius, -tag.radius))
    side = 2.0 * tag.radius * framing.scale
    BoundingBox { x: picture.x + corner.x, y: picture.y + corner.y, width: side, height: side }
  })
}

// Presses a key, and looks for the news that it adds, which begins with `opening`.
fn expect_answer(tab: BrowserTab, cave: Cave, window: (Int, Int), key: Str, opening: Str) {
  parts = tab.bounding_boxes(css("button, #cave"))
  tab.press(key)
  wait(250ms)
  said = news(tab)
  from = said.find_bytes(opening) else panic("the news is: {said}")
  answer = if opening == "The bats are shut in" { opening } else { said[from..] }
  box = find_in_sight(tab, answer, window.0, window.1) else panic("out of sight: {answer}")
  expect tab.bounding_boxes(css("button, #cave")) == parts
  expect not (tab.bounding_boxes(css("button")) + tags(tab, cave)).any(it => it.overlaps(box))
  expect tab.texts(css("[role=status], [role=alert]")).count(it => it.contains(answer)) == 1
}

test "in every cave on every phone, the newest answer is in sight, and moves and covers nothing" {
  set_time_limit(300s)
  (level, tab) = (each_level(1), open_phone())
  tab.set_reduced_motion(true)
  choose_level(tab, level)

  // A mouse that's left over a cloud would add its forecast to the news.
  tab.hover(css("h1"))
  burial = find_burial(level.cave).moves.map(crack => "{crack + 1}")
  for key in burial { tab.press(key) }
  for (width, height) in phones {
    tab.resize(width, height)
    tab.scroll_by(css("html"), 0.0, -2000.0)
    wait(250ms)
    hint = tab.bounding_box("Hint")
    to_reach_hint = hint.y + hint.height - F64(height)
    for distance in if to_reach_hint > 0.0 { [0.0, to_reach_hint][..] } else { [0.0][..] } {
      tab.scroll_by(css("html"), 0.0, distance)
      tab.press("u")
      steps = [
        (burial[burial.size - 1][..], "The bats are shut in"),
        ("h", "This cave can't be won"),
        ("r", "Restarted."),
        ("h", "Try crack"),
      ]
      for (key, opening) in steps {
        expect_answer(tab, level.cave, (width, height), key, opening)
      }

      tab.press("u")
    }
  }
}

test "a headline goes with its news, stays through a forecast, and isn't in a wide window" {
  tab = open_phone()
  headline = css(".headline")
  expect not tab.is_visible(headline)
  tab.tap("Hint")
  tab.tap(cloud(2))
  expect tab.texts(headline) == ["Try crack 1. You can win in 3 rains from here."]
  expect tab.attribute(headline, "aria-hidden") == "true"
  tab.resize(1280, 720)
  expect not tab.is_visible(headline)
  tab.resize(360, 640)
  tab.tap(cloud(2))
  expect not tab.is_visible(headline)
}

test "a hint takes the headline from the bats, and the news has both" {
  (tab, headline) = (open_phone(), css(".headline"))
  choose_cave(tab, 6)
  rain_on(tab, [2, 3])
  expect figures(tab).ends_with("| 7 | 4 | 3") and tab.texts(headline) == ["The bats are shut in"]
  tab.click("Hint")
  advice = "This cave can't be won from here. Undo 2 rains."
  expect tab.texts(headline) == [advice] and news(tab) == "The bats are shut in {advice}"
  tab.click("Undo")
  expect figures(tab).ends_with("| 3 | 2 | 1") and not tab.is_visible(headline)
}

test "a hint stays in sight when a notice pushes the picture's foot out of the window" {
  tab = open_phone(address: "/?wild=deep-0")
  tab.resize(390, 640)
  tab.press("h")
  expect not is_in_sight(tab, css("#cave"), 390, 640)
  expect find_in_sight(tab, news(tab), 390, 640) is not none
}
