// A page test can't refuse the clipboard, so test/wild_caves.py tries that.
import test_tabs { BrowserTab, css, wait }
import ./driver {
  choose_cave, choose_wild, cloud, copy_by, figures, follow_hints, heading, is_in_sight, news,
  open_page, open_phone, rain_on, years,
}

with test_tabs

fn description(tab: BrowserTab) -> Text? { tab.attribute(css("#cave"), "aria-label") }

test "a copied link opens the same cave for a friend, on a phone and on another day" {
  set_time_limit(120s)
  tab = open_page()
  expect not tab.is_visible("Copy link")
  choose_wild(tab, "Abyss", 999)
  (untouched, at_first) = (description(tab), figures(tab))
  cracks = follow_hints(tab, 3)
  tab.click("Copy link")
  link = tab.copied() else panic("nothing was copied")
  expect tab.is_visible("Link copied.")
    and link.starts_with("http")
    and link.ends_with("/?wild=abyss-999")
  (after, played) = (description(tab), figures(tab))
  choose_wild(tab, "Abyss", 1)
  expect not tab.is_visible("Link copied.")
  tab.close()
  wait(50h)

  phone = open_phone(address: "/?{link.cut('?').1 else ""}", browser: "phone")
  expect heading(phone) == "Wild cave | Abyss 999" and years(phone) == "0"
  expect (description(phone), figures(phone)) == (untouched, at_first)
  expect not phone.overflows_horizontally(css("html"))
  for at, crack in cracks {
    // A cloud that's chosen already rains at one tap.
    if at == 0 or cracks[at - 1] != crack { phone.tap(cloud(crack)) }
    phone.tap(cloud(crack))
    wait(6s)
  }

  expect (description(phone), figures(phone)) == (after, played)
}

test "Copy game has the rains so far, with a falling one and without those taken back" {
  tab = open_page(address: "/?wild=deep-42")
  expect tab.is_disabled("Copy game")
  for key in ["1", "1", "2"] { tab.press(key) }
  expect copy_by(tab, "Copy game") == "/?wild=deep-42&rains=112"
  expect tab.is_visible("Game copied.") and news(tab).starts_with("A thousand years")
  wait(6s)
  expect tab.is_visible("Game copied.")
  expect copy_by(tab, "Copy link") == "/?wild=deep-42"
  expect tab.is_visible("Link copied.") and not tab.is_visible("Game copied.")
  tab.click("Undo")
  expect copy_by(tab, "Copy game") == "/?wild=deep-42&rains=11"
  tab.click("Restart")
  expect tab.is_disabled("Copy game") and not tab.is_visible("Game copied.")
  choose_cave(tab, 1)
  rain_on(tab, [1])
  expect not tab.is_visible("Copy link") and not tab.is_visible("Copy game")
}

test "a won game can be copied, but not as the game of a cave that's being made" {
  tab = open_page(address: "/?wild=shallow-7")
  rain_on(tab, [1, 1, 1, 1, 2])
  expect figures(tab) == "2 of 2 | Open | 5,000 | 5,000 | 11 | 9 | 2"
  expect copy_by(tab, "Copy game") == "/?wild=shallow-7&rains=11112"
  tab.click("Next cave")
  expect tab.is_visible("Making Shallow 8…") and tab.is_disabled("Copy game")
  expect copy_by(tab, "Copy link") == "/?wild=shallow-8"
}

test "on a phone, both buttons and the whole picture are in sight, even over a win's bar" {
  tab = open_page(has_touch_screen: each(true, false), address: "/?wild=shallow-7")
  tab.resize(360, 640)
  picture = tab.bounding_box(css("#cave"))
  expect is_in_sight(tab, "Undo", 360, 640)
  for key in ["1", "1", "1", "1", "2"] { tab.press(key) }
  wait(6s)
  tab.click("Copy game")
  for target in ["Copy link", "Copy game", css("small", text: "Game copied."), css("#cave")] {
    expect is_in_sight(tab, target, 360, 640)
  }

  expect tab.bounding_box(css("#cave")) == picture
  expect not picture.overlaps(tab.bounding_box(css(".news.won")))
}

test "a copied game shows the same stones and figures in a new browser" {
  set_time_limit(120s)
  (id, cracks) = each(("shallow-7", "11112"), ("deep-42", "4312"), ("abyss-637", "5153223"))
  tab = open_page(address: "/?wild={id}")
  for crack in cracks.chars { tab.press("{crack}") }
  link = copy_by(tab, "Copy game")
  wait(6s)
  friend = open_page(address: link, browser: "friend")
  expect link == "/?wild={id}&rains={cracks}" and figures(friend) == figures(tab)
  expect friend.attribute(css("#cave"), "aria-label") == tab.attribute(css("#cave"), "aria-label")
}
