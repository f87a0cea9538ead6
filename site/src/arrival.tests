// Opening the page by a link that's plain, that names no cave, or whose rains aren't played.
import test_tabs { wait }
import ./driver {
  ask_for_wild, bad_rains, choose_cave, figures, follow_link, heading, news, notices, open_page,
  rain_on, reload, saved_by, years,
}
import ./progress { Progress }

with test_tabs

const bad_link = "That link doesn't lead to a cave."

test "a link changes no rains or record, whatever is saved for its cave or any other" {
  set_time_limit(120s)
  tab = open_page()
  tab.store(
    :local,
    "progress",
    `{"current":"ladder","moves":{"deep-42":[0,9,1],"first-drip":[0,0,0],"ladder":[2]},"best":{"deep-42":1,"abyss-1":20}}`,
  )
  before = saved_by(tab)
  for (id, gone_by) in [("deep-42", "1,000"), ("abyss-1", "0"), ("shallow-9", "0")] {
    follow_link(tab, "/?wild={id}")
    expect years(tab) == gone_by and saved_by(tab) == Progress { ..before, current: id }
  }
}

test "a link that names no cave says so, and opens the last cave as it was left" {
  set_time_limit(120s)
  tab = open_page()
  choose_cave(tab, 2)
  rain_on(tab, [1, 1])
  before = saved_by(tab)
  for id in ["deep-0", "deep-1000", "muddy-5", "deep", "", "first-drip"] {
    follow_link(tab, "/?wild={id}")
    expect heading(tab).ends_with("Turning Water")
      and figures(tab).ends_with("2,000 | 6,000 | 6 | 4 | 2")
    expect tab.is_visible(bad_link) and tab.address() == "/" and saved_by(tab) == before
  }

  follow_link(tab, "/?from=a-friend&wild=deep-42")
  expect not tab.is_visible(bad_link) and tab.address() == "/?wild=deep-42"
  follow_link(tab, "/?wild=deep")
  expect heading(tab).ends_with("Deep 42") and tab.is_visible(bad_link)
  expect tab.address() == "/?wild=deep-42"
  choose_cave(tab, 1)
  expect not tab.is_visible(bad_link)
}

test "the rains of a link that names no cave are played in none" {
  set_time_limit(120s)
  tab = open_page()
  rain_on(tab, [1])
  follow_link(tab, "/?wild=deep-0&rains=11")
  expect heading(tab).ends_with("First Drip")
    and figures(tab).ends_with("1,000 | 3,000 | 3 | 2 | 1")
  expect notices(tab) == bad_link
  follow_link(tab, "/?wild=deep-42")
  follow_link(tab, "/?wild=deep-0&rains=11")
  expect heading(tab).ends_with("Deep 42") and years(tab) == "0"
  expect notices(tab) == bad_link
  follow_link(tab, "/?rains=11")
  expect heading(tab).ends_with("Deep 42") and years(tab) == "0" and notices(tab) == ""
}

test "a link with an empty list of rains is the plain link" {
  tab = open_page(address: "/?wild=shallow-7&rains=")
  expect years(tab) == "0" and notices(tab) == "" and tab.address() == "/?wild=shallow-7"
  rain_on(tab, [1])
  follow_link(tab, "/?wild=shallow-7&rains=")
  expect years(tab) == "1,000" and notices(tab) == ""
}

test "if a link's rains can't all be played, none is" {
  set_time_limit(120s)
  tab = open_page()

  // The last three are a rain after a win, a space, and a byte that isn't text.
  for rains in ["14", "10", "1x", "1,2", "221", "111121", "1+1", "1%ff"] {
    follow_link(tab, "/?wild=shallow-7&rains={rains}")
    expect heading(tab).ends_with("Shallow 7") and years(tab) == "0"
    expect notices(tab) == bad_rains and tab.address() == "/?wild=shallow-7"
  }

  rain_on(tab, [1])
  expect notices(tab) == ""
  follow_link(tab, "/?wild=shallow-7&rains=221")
  expect years(tab) == "1,000" and notices(tab) == bad_rains
}

test "the notice of rains that can't be played outlasts a hint, and the game is the visitor's own" {
  tab = open_page(address: "/?wild=shallow-7")
  rain_on(tab, [1, 1])
  follow_link(tab, "/?wild=shallow-7&rains=14")
  tab.click("Hint")
  expect news(tab) == "Try crack 1. You can win in 3 rains from here." and notices(tab) == bad_rains
  tab.click("Restart")
  expect notices(tab) == "" and saved_by(tab).moves.get("shallow-7")?.size == 0
  tab.click("Undo")
  reload(tab)
  expect years(tab) == "2,000" and figures(tab).ends_with("| 4 | 4 | 0")
}

test "a link's rains wait in the address for their cave, and aren't played in a later choice" {
  set_time_limit(120s)
  tab = open_page()
  tab.visit("/?wild=deep-42&rains=11")
  expect tab.is_visible("Making Deep 42…") and tab.is_disabled("Copy game")
  expect tab.address() == "/?wild=deep-42&rains=11"
  ask_for_wild(tab, "Shallow", "7")
  wait(5s)
  expect heading(tab).ends_with("Shallow 7") and years(tab) == "0"
  expect notices(tab) == "" and tab.address() == "/?wild=shallow-7"
}
