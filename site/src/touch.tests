// Playing with a finger.
import random
import test_tabs { BrowserTab, css, wait }
import ./caves/catalog { levels }
import ./caves/model { play_model }
import ./driver {
  choose_cave, cloud, figures, figures_after, is_in_sight, news, open_page, open_phone, rain_on,
  warning_in_picture,
}
import ./pixels { Pixels }
import ./shapes/geometry { Point }

with test_tabs

// Taps each of these clouds in turn, and waits for any rain to end.
fn tap_on(tab: BrowserTab, cracks: [Int]) {
  for crack in cracks { tab.tap(cloud(crack)) }
  wait(6s)
}

fn tap_the_rock(tab: BrowserTab) {
  tab.finger_down(css("#cave"), 10.0, 200.0)
  tab.finger_up()
}

test "a first tap forecasts, and each later one on that cloud rains" {
  tab = open_phone()
  tap_on(tab, [1])
  expect figures(tab) == "0 of 2 | Open | 0 | 3,000 | 0 | 0 | 0"
  expect news(tab).contains("Crack 1 brings 3 units: 2 for the stones, and 1 for the river.")
  tap_on(tab, [2])
  expect figures(tab) == "0 of 2 | Open | 0 | 3,000 | 0 | 0 | 0"
  expect news(tab).contains("Crack 2 brings 1 unit: 1 for the stones, and 0 for the river.")
  tap_on(tab, [1, 1, 1, 1])
  expect figures(tab) == "2 of 2 | Open | 3,000 | 3,000 | 9 | 6 | 3"
}

test "a hint chooses its cloud, a tap on the rock leaves none chosen, and a mouse rains at once" {
  tab = open_phone()
  tab.tap("Hint")
  tap_on(tab, [1])
  expect figures(tab).ends_with("1,000 | 3,000 | 3 | 2 | 1")
  tap_the_rock(tab)
  expect news(tab).starts_with("Press a cloud")
  tap_on(tab, [1])
  expect figures(tab).ends_with("1,000 | 3,000 | 3 | 2 | 1")
  rain_on(tab, [2])
  expect figures(tab).ends_with("2,000 | 3,000 | 4 | 3 | 1")
}

test "the warning about the bats is in sight on a phone, before the tap that shuts them in" {
  tab = open_phone()
  tap_on(tab, [3, 3, 3])
  expect figures(tab).ends_with("6 | 4 | 2")
  tap_on(tab, [2])
  expect figures(tab).ends_with("6 | 4 | 2")
  expect tab.is_visible(warning_in_picture()) and is_in_sight(tab, warning_in_picture(), 360, 640)
  tap_on(tab, [1])
  expect not tab.is_visible(warning_in_picture())
  tap_on(tab, [2, 2])
  expect figures(tab) == "0 of 2 | Closed | 3,000 | 3,000 | 7 | 5 | 2"
}

test "a hint that names no cloud leaves none chosen" {
  tab = open_phone()
  tap_on(tab, [3, 3, 3])
  tab.tap("Hint")
  expect news(tab) == "This cave can't be won from here. Undo 1 rain."
  tap_on(tab, [3])
  expect figures(tab).ends_with("2,000 | 3,000 | 6 | 4 | 2")
}

test "no way of looking at a forecast changes the figures, what's saved or a Restart's offer" {
  tab = open_phone()
  for key in each(["3", "3"], ["3", "r"]) { tab.press(key) }
  wait(6s)
  (shown, saved) = (figures(tab), tab.stored(:local, "progress"))
  for crack in 1..=3 {
    tab.hover(cloud(crack))
    tab.focus(cloud(crack))
    tab.tap(cloud(crack))

    // Nor does a touch on the chosen cloud that's broken off.
    tab.finger_down(cloud(crack), 20.0, 20.0)
    tab.cancel_touch()
    wait(6s)
    expect news(tab).contains("Crack {crack} brings")
    expect figures(tab) == shown and tab.stored(:local, "progress") == saved
    expect tab.is_enabled("Undo")
  }
}

test "a hint from a key chooses its cloud too, but leaves no unseen choice behind" {
  tab = open_phone()
  is_undone = each(false, true)
  for key in ["2", "h"] { tab.press(key) }
  if is_undone { tab.press("u") }
  tap_on(tab, [1])
  expect figures(tab).ends_with(if is_undone { "| 0 | 0 | 0" } else { "| 4 | 3 | 1" })
}

test "a mouse takes the forecast from a finger's choice only while it points at a cloud" {
  tab = open_page(has_touch_screen: true)
  tab.tap(cloud(2))
  tab.hover(cloud(3))
  expect news(tab) == "Crack 3 brings 3 units: 2 for the stones, and 1 for the river."
  tab.hover(css("h1"))
  expect news(tab)
    == "Crack 2 brings 1 unit: 1 for the stones, and 0 for the river. Tap cloud 2 again to make it rain."
  tap_on(tab, [2])
  expect figures(tab).ends_with("| 1 | 1 | 0")
}

test "a tap on another cloud during a rain only chooses it, and its forecast follows the rain" {
  tab = open_phone()
  for crack in [1, 1, 2] { tab.tap(cloud(crack)) }
  expect news(tab)
    == "A thousand years of rain run down crack 1… Tap cloud 2 again to make it rain."
  wait(6s)
  expect figures(tab).ends_with("1,000 | 3,000 | 3 | 2 | 1")
  expect news(tab).starts_with("Crack 2 brings 1 unit")
}

test "the picture keeps a chosen cloud's forecast, until the rock is tapped" {
  tab = open_page(has_touch_screen: true)
  pixels = Pixels(tab)
  tap_on(tab, [2])
  expect pixels.color(Point(18.3, 11.5)).b > 200
  tap_the_rock(tab)
  wait(1s)
  expect pixels.color(Point(18.3, 11.5)).a == 0
}

test "the longest news doesn't move the buttons from under a finger" {
  tab = open_page(has_touch_screen: true)
  place = tab.bounding_box("Hint")
  for key in ["1", "1", "r", "h"] { tab.press(key) }
  tab.tap(cloud(3))
  expect news(tab).starts_with("Restarted.") and news(tab).ends_with("to make it rain.")
  expect tab.bounding_box("Hint") == place
}

type Gesture = tap(Int) | click(Int) | key(Int) | enter_on(Int) | hint | rock | undo | enter_cave

fn draw_gesture(edit rng: random.Rng) -> Gesture {
  crack = 1 + rng.below(3)
  others: List<Gesture> = [
    :click(crack),
    :key(crack),
    :enter_on(crack),
    :hint,
    :rock,
    :undo,
    :undo,
    :undo,
    :enter_cave,
  ]
  others.get(rng.below(20)) else :tap(crack)
}

fn make_gesture(tab: BrowserTab, gesture: Gesture) {
  match gesture {
    :tap(crack) => tab.tap(cloud(crack))
    :click(crack) => tab.click(cloud(crack))
    :key(crack) => tab.press("{crack}")
    :enter_on(crack) => tab.press_in(cloud(crack), "enter")
    :hint => if tab.is_enabled("Hint") { tab.tap("Hint") }
    :rock => tap_the_rock(tab)
    :undo => tab.press("u")
    :enter_cave => choose_cave(tab, 1)
  }
}

// The first cave's rains and its chosen cloud, as the rules give them.
type Notebook { moves: List<Int> = [], chosen: Int? = none }

fn Notebook.is_growing(self) -> Bool { play_model("first-drip", @moves).outcome() == :growing }

fn Notebook.rain(edit self, crack: Int) {
  if @is_growing() { @moves.push(crack - 1) }
}

fn Notebook.note(edit self, gesture: Gesture, said: Str) {
  match gesture {
    :tap(crack) => if @chosen == crack { @rain(crack) } else { @chosen = crack }
    :click(crack) | :key(crack) | :enter_on(crack) => @rain(crack)
    :hint => if not said.starts_with("The stones have met") {
      @chosen = [1, 2, 3].first_where(crack => said.starts_with("Try crack {crack}."))
    }
    :rock | :enter_cave => @chosen = none
    :undo => _ = @moves.pop()
  }
}

test "whatever a finger, a mouse and the keys do, a tap rains only on the chosen cloud" {
  set_time_limit(300s)
  tab = open_phone()
  tab.set_reduced_motion(true)
  wait(1s)
  var rng = random.new(each(0..3)), notes = Notebook {}
  for _ in 0..70 {
    gesture = draw_gesture(edit rng)
    make_gesture(tab, gesture)
    wait(500ms)
    notes.note(gesture, news(tab))
    expect figures(tab) == figures_after(levels[0], notes.moves)

    if gesture is :tap(crack) and notes.is_growing() {
      would_shut = play_model("first-drip", notes.moves + [crack - 1]).outcome() == :bats_shut_in
      expect news(tab).contains("Crack {crack} brings")
      expect news(tab).contains("It would shut the bats in!") == would_shut
      expect tab.is_visible(warning_in_picture()) == would_shut
      expect news(tab).ends_with("Tap cloud {crack} again to make it rain.")
    }

    if gesture is :rock { expect not news(tab).contains("Tap cloud") }
  }
}
