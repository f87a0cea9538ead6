// Playing with a finger.
import test_tabs { BrowserTab, wait }
import ./driver { cloud, figures, news, open_page }

with test_tabs

fn open_phone() -> BrowserTab {
  tab = open_page(has_touch_screen: true)
  tab.resize(360, 640)
  tab
}

// Taps each of these clouds in turn, and waits for any rain to end.
fn tap_on(tab: BrowserTab, cracks: [Int]) {
  for crack in cracks { tab.tap(cloud(crack)) }
  wait(6s)
}

test "a first tap forecasts, and each later one on that cloud rains" {
  tab = open_phone()
  tap_on(tab, [1])
  expect figures(tab) == "0 of 2 | Open | 0 | 3,000 | 0 | 0 | 0"
  expect news(tab).contains("Crack 1 brings 3 units: 2 for the stones, and 1 for the river.")
  tap_on(tab, [2])
  expect figures(tab) == "0 of 2 | Open | 0 | 3,000 | 0 | 0 | 0"
  expect news(tab).contains("Crack 2 brings 1 unit: 1 for the stones, and 0 for the river.")
  tap_on(tab, [1, 1, 1, 1])
  expect figures(tab) == "2 of 2 | Open | 3,000 | 3,000 | 9 | 6 | 3"
}
