// How to play.
import test_tabs { css }
import ./driver { open_page, open_phone }

with test_tabs

test "no rain falls while the rules are open" {
  tab = open_page()
  tab.click("How to play")
  expect tab.is_visible("Rain, stone and bats")
  tab.press("1")
  tab.press("escape")
  expect not tab.is_visible("Rain, stone and bats") and tab.is_disabled("Undo")
}

test "How to play explains the two taps" {
  tab = open_phone()
  tab.tap("How to play")
  expect tab.has_text(
    css(".help"),
    "tap a cloud once to see where its units would go, and tap it again",
  )
}

test "How to play tells of Copy game" {
  tab = open_page()
  tab.click("How to play")
  expect tab.has_text(css("dialog"), "Copy game gives you a link with your rains in it.")
  expect tab.has_text(css("dialog"), "which save nothing. Only a rain makes it their game")
}
