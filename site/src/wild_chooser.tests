import json
import test_tabs { css, wait }
import ./driver {
  choose_cave, choose_wild, figures, follow_hints, heading, news, open_page, rain_on, wild_list,
  years,
}
import ./progress { Progress }

with test_tabs

const refusal = "Choose a number from 1 to 999."

test "a typed number opens its cave and plays nothing, and hints win that in its par" {
  set_time_limit(120s)
  tab = open_page()
  expect wild_list(tab).is_empty()
  tab.click("Caves")
  tab.click("Deep")
  for key in ["4", "2", "u", "backspace", "enter"] { tab.press_in("Number", key) }
  wait(500ms)
  expect heading(tab) == "Wild cave | Deep 42" and tab.address() == "/?wild=deep-42"
  expect tab.count(css(".cloud")) == 4 and figures(tab) == "0 of 3 | Open | 0 | 8,000 | 0 | 0 | 0"
  _ = follow_hints(tab, 8)
  expect news(tab).ends_with("It took 8,000 years, and the bats fly free. It can't be done sooner.")
  tab.click("Restart")
  expect wild_list(tab) == ["Deep 42: ★ Perfect in 8 rains"]
  choose_cave(tab, 1)
  expect years(tab) == "0"
}

test "anything but a whole number in range is refused, and no cave is entered" {
  tab = open_page()
  choose_cave(tab, 2)
  tab.click("Caves")
  for typed in ["", "0", "1000", "-3", "4.5", "bat"] {
    tab.type("Number", typed)
    expect not tab.is_visible(refusal)
    tab.click("Enter")
    wait(500ms)
    expect tab.is_visible(refusal) and tab.address() == "/"
  }

  tab.click("Close")
  expect heading(tab).ends_with("Turning Water") and years(tab) == "0"
}

test "the list goes by depth and then number, and a press enters one" {
  set_time_limit(120s)
  tab = open_page()
  for (depth, number) in [("Abyss", 3), ("Shallow", 100), ("Shallow", 20)] {
    choose_wild(tab, depth, number)
    _ = follow_hints(tab, 1)
  }

  expect wild_list(tab)
    == ["Shallow 20: Not won yet", "Shallow 100: Not won yet", "Abyss 3: Not won yet"]
  tab.click("Caves")
  tab.click(css(".wild li:nth-child(3) button"))
  wait(500ms)
  expect heading(tab).ends_with("Abyss 3") and years(tab) == "1,000"
  tab.click("Undo")
  expect wild_list(tab).size == 2
}

test "the list has slower wins, but no damaged record and nothing that isn't a wild cave" {
  tab = open_page()
  tab.store(
    :local,
    "progress",
    `{"moves":{"deep-07":[0],"deep-1000":[0],"ladder":[0]},"best":{"deep-1":12,"deep-2":6}}`,
  )
  expect wild_list(tab) == ["Deep 1: Won in 12 rains"]
}

test "Surprise me picks the one cave that's left, and any once none is" {
  set_time_limit(120s)
  var played = Progress {}
  for number in 1..=999 {
    if number > 900 {
      played.best["shallow-{number}"] = 6
    } else if number != 500 {
      played.moves["shallow-{number}"] = [0]
    }
  }

  tab = open_page()
  tab.store(:local, "progress", json.encode(played))
  tab.click("Caves")
  expect tab.count(css(".wild li")) == 998
  tab.click("Surprise me")
  wait(500ms)
  expect heading(tab).ends_with("Shallow 500")
  rain_on(tab, [1])
  var picked = Set<Text>()
  for _ in 0..3 {
    tab.click("Caves")
    tab.click("Surprise me")
    wait(500ms)
    picked.add(heading(tab))
  }

  expect picked.size == 3 and picked.keys().all(it => it.contains("Shallow"))
}
