import test_tabs { BrowserTab, css, wait }
import ./driver { choose_cave, cloud, figures, news, open_page, rain_on }

with test_tabs

fn first_standings(tab: BrowserTab) -> List<Text> {
  tab.click("Caves")
  standings = tab.texts(css(".caves small"))
  tab.click("Close")
  standings[..2]
}

test "the list keeps each cave's best win" {
  tab = open_page()
  rain_on(tab, [2, 1, 1, 1])
  expect first_standings(tab) == ["Won in 4 rains", "Not won yet"]
  tab.click("Restart")
  rain_on(tab, [1, 1, 1])
  tab.click("Restart")
  rain_on(tab, [2, 2, 1, 1, 1])
  expect first_standings(tab) == ["★ Perfect in 3 rains", "Not won yet"]
  tab.click("Next cave")
  expect tab.texts(css("hgroup h2")) == ["Turning Water"]
  expect figures(tab) == "0 of 2 | Open | 0 | 6,000 | 0 | 0 | 0"
}

test "a rain that's falling stays in its own cave" {
  tab = open_page()
  tab.click(cloud(3))
  choose_cave(tab, 2)
  wait(6s)
  expect figures(tab) == "0 of 2 | Open | 0 | 6,000 | 0 | 0 | 0"
  choose_cave(tab, 1)
  expect figures(tab) == "0 of 2 | Open | 1,000 | 3,000 | 3 | 2 | 1"
}

test "a reload in the middle of a rain keeps the cave, the rain and Undo" {
  tab = open_page()
  choose_cave(tab, 2)
  tab.click(cloud(1))
  tab.reload()
  expect figures(tab) == "0 of 2 | Open | 1,000 | 6,000 | 3 | 2 | 1"
  tab.click("Undo")
  tab.reload()
  expect figures(tab) == "0 of 2 | Open | 0 | 6,000 | 0 | 0 | 0"
}

test "saved progress that makes no sense is played as far as it can be" {
  tab = open_page()
  tab.store(:local, "progress", `{"current":"gone","moves":{"first-drip":[0,7,0]},"best":{}}`)
  tab.reload()
  expect figures(tab) == "0 of 2 | Open | 1,000 | 3,000 | 3 | 2 | 1"
  tab.store(:local, "progress", "rubble")
  tab.reload()
  expect figures(tab) == "0 of 2 | Open | 0 | 3,000 | 0 | 0 | 0"
}

test "a saved record that no play could have set is ignored, and a real win replaces it" {
  tab = open_page()
  best = each("-4", "0", "2")
  tab.store(:local, "progress", `{"best":{"turning-water":6,"first-drip":` + best + "}}")
  tab.reload()
  expect first_standings(tab) == ["Not won yet", "★ Perfect in 6 rains"]
  rain_on(tab, [2, 1, 1, 1])
  expect first_standings(tab) == ["Won in 4 rains", "★ Perfect in 6 rains"]
}

test "the game goes on when nothing can be saved" {
  tab = open_page()
  tab.set_storage_full(true)
  rain_on(tab, [1, 1, 1])
  expect news(tab).starts_with("The stones have met")
}

test "two tabs play two caves at once, and both wins are kept" {
  (one, other) = (open_page(), open_page())
  choose_cave(other, 2)
  for crack in [1, 1, 1] {
    one.click(cloud(crack))
    other.click(cloud(crack))
  }

  rain_on(other, [1, 2, 2])
  expect figures(one) == "2 of 2 | Open | 3,000 | 3,000 | 9 | 6 | 3"
  expect first_standings(one) == ["★ Perfect in 3 rains", "★ Perfect in 6 rains"]
}

test "the last of the twelve says how many are won" {
  tab = open_page()
  choose_cave(tab, 12)
  tab.click("Hint")
  expect news(tab).ends_with("You can win in 13 rains from here.")
  rain_on(tab, [1, 3, 3, 3, 2, 2, 2, 1, 4, 5, 5, 4, 4])
  expect tab.is_visible("You've won 1 of 12.")
}

test "only real records of real caves count toward the total" {
  tab = open_page()
  tab.store(:local, "progress", `{"best":{"first-drip":-4,"ladder":9,"gone":5}}`)
  choose_cave(tab, 12)
  rain_on(tab, [1, 3, 3, 3, 2, 2, 2, 1, 4, 5, 5, 4, 4])
  expect tab.is_visible("You've won 2 of 12.")
}
