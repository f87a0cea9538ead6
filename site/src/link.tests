// Opening a link that has rains.
import test_tabs { BrowserTab, css, wait }
import ./driver {
  cloud, copy_by, figures, follow_link, heading, is_in_sight, news, open_page, rain_on, years,
}

with test_tabs

const came_by_link = "This game came by a link."
const bad_rains = "That link's rains can't be played."

fn notices(tab: BrowserTab) -> Text { tab.texts(css("header [role=alert]")).join(" | ") }

fn reload(tab: BrowserTab) {
  tab.reload()
  wait(500ms)
}

test "a link shows its game at once, to play on from, and a reload keeps what was played" {
  set_time_limit(120s)
  tab = open_page(address: "/?wild=deep-42&rains=11112")
  linked = figures(tab)
  expect heading(tab).ends_with("Deep 42") and news(tab).starts_with("Press a cloud")
  expect linked.starts_with("2 of 3 | Open | 5,000 |") and linked.ends_with("| 7 | 7 | 0")
  reload(tab)
  tab.click("Hint")
  expect news(tab) == "Try crack 4. You can win in 3 rains from here."
  tab.hover(cloud(4))
  expect tab.has_text(css(".news"), "Crack 4 brings 2 units")
  expect figures(tab) == linked and notices(tab) == came_by_link
  tab.click(cloud(4))
  expect notices(tab) == "" and tab.address() == "/?wild=deep-42"
  wait(6s)
  played = figures(tab)
  expect years(tab) == "6,000" and played.ends_with("| 9 | 9 | 0")
  reload(tab)
  expect figures(tab) == played and notices(tab) == ""
}

test "on a phone, a lost game is all in sight, and Undo takes back its rains one at a time" {
  set_time_limit(120s)
  tab = open_page(has_touch_screen: true, address: "/?wild=abyss-999&rains=1444")
  tab.resize(360, 640)
  expect tab.is_visible("The bats are shut in") and notices(tab) == came_by_link
  expect figures(tab) == "2 of 4 | Closed | 4,000 | 11,000 | 11 | 9 | 2"
  for target in ["Copy link", "Copy game", css(".linked"), css("#cave")] {
    expect is_in_sight(tab, target, 360, 640)
  }

  picture = tab.bounding_box(css("#cave"))
  expect copy_by(tab, "Copy link") == "/?wild=abyss-999"
  tab.tap("Undo")
  expect figures(tab).ends_with("| Open | 3,000 | 11,000 | 8 | 7 | 1") and notices(tab) == ""
  expect tab.bounding_box(css("#cave")) == picture
  expect copy_by(tab, "Copy game") == "/?wild=abyss-999&rains=144"
  reload(tab)
  expect years(tab) == "3,000"
  tab.tap("Undo")
  expect years(tab) == "2,000"
}

test "if a link's rains can't all be played, none is" {
  set_time_limit(120s)
  tab = open_page()

  // The last three are a rain after a win, a space, and a byte that isn't text.
  for rains in ["14", "10", "1x", "1,2", "221", "111121", "1+1", "1%ff"] {
    follow_link(tab, "/?wild=shallow-7&rains={rains}")
    expect heading(tab).ends_with("Shallow 7") and years(tab) == "0"
    expect notices(tab) == bad_rains and tab.address() == "/?wild=shallow-7"
  }

  rain_on(tab, [1])
  expect notices(tab) == ""
  follow_link(tab, "/?wild=shallow-7&rains=221")
  expect years(tab) == "1,000" and notices(tab) == bad_rains
}

test "a link with an empty list of rains is the plain link" {
  tab = open_page(address: "/?wild=shallow-7&rains=")
  expect years(tab) == "0" and notices(tab) == "" and tab.address() == "/?wild=shallow-7"
  rain_on(tab, [1])
  follow_link(tab, "/?wild=shallow-7&rains=")
  expect years(tab) == "1,000" and notices(tab) == ""
}

test "the rains of a link that names no cave are played in none" {
  set_time_limit(120s)
  tab = open_page()
  rain_on(tab, [1])
  follow_link(tab, "/?wild=deep-0&rains=11")
  expect heading(tab).ends_with("First Drip")
    and figures(tab).ends_with("1,000 | 3,000 | 3 | 2 | 1")
  expect notices(tab) == "That link doesn't lead to a cave."
  follow_link(tab, "/?wild=deep-42")
  follow_link(tab, "/?wild=deep-0&rains=11")
  expect heading(tab).ends_with("Deep 42") and years(tab) == "0"
  expect notices(tab) == "That link doesn't lead to a cave."
  follow_link(tab, "/?rains=11")
  expect heading(tab).ends_with("Deep 42") and years(tab) == "0" and notices(tab) == ""
}

test "a copied game shows the same stones and figures in a new browser" {
  set_time_limit(120s)
  (id, cracks) = each(("shallow-7", "11112"), ("deep-42", "4312"), ("abyss-637", "5153223"))
  tab = open_page(address: "/?wild={id}")
  for crack in cracks.chars { tab.press("{crack}") }
  link = copy_by(tab, "Copy game")
  wait(6s)
  friend = open_page(address: link, browser: "friend")
  expect link == "/?wild={id}&rains={cracks}" and figures(friend) == figures(tab)
  expect friend.attribute(css("#cave"), "aria-label") == tab.attribute(css("#cave"), "aria-label")
}
