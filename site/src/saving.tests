// What's saved and what a reload gives back, even from storage that's damaged or full.
import test_tabs { css, wait }
import ./caves/catalog { levels }
import ./driver {
  choose_cave, choose_wild, cloud, figures, figures_after, first_standings, follow_hints,
  follow_link, heading, news, open_page, rain_on, wild_list, years,
}

with test_tabs

test "a reload in the middle of a rain keeps the cave, the rain and Undo" {
  tab = open_page()
  choose_cave(tab, 2)
  tab.click(cloud(1))
  tab.reload()
  expect figures(tab) == "0 of 2 | Open | 1,000 | 6,000 | 3 | 2 | 1"
  tab.click("Undo")
  tab.reload()
  expect figures(tab) == "0 of 2 | Open | 0 | 6,000 | 0 | 0 | 0"
}

test "progress from before wild caves still opens, and each cave keeps its own rains" {
  set_time_limit(120s)
  tab = open_page()
  tab.store(
    :local,
    "progress",
    `{"current":"turning-water","moves":{"first-drip":[0,0,0],"turning-water":[0,0]},"best":{"first-drip":3}}`,
  )
  follow_link(tab, "/?wild=shallow-7")
  _ = follow_hints(tab, 1)
  tab.reload()
  wait(500ms)
  expect heading(tab).ends_with("Shallow 7") and years(tab) == "1,000"
  follow_link(tab, "/")
  expect heading(tab).ends_with("Shallow 7") and years(tab) == "1,000"
  expect tab.address() == "/?wild=shallow-7"
  choose_wild(tab, "Deep", 7)
  expect heading(tab).ends_with("Deep 7") and years(tab) == "0"
  choose_cave(tab, 2)
  expect figures(tab).ends_with("2,000 | 6,000 | 6 | 4 | 2") and tab.address() == "/"
  expect wild_list(tab) == ["Shallow 7: Not won yet"]
  tab.click("Caves")
  expect tab.texts(css(".caves small"))[0] == "★ Perfect in 3 rains"
}

test "saved progress that makes no sense is played as far as it can be" {
  tab = open_page()
  tab.store(:local, "progress", `{"current":"gone","moves":{"first-drip":[0,7,0]},"best":{}}`)
  tab.reload()
  expect figures(tab) == "0 of 2 | Open | 1,000 | 3,000 | 3 | 2 | 1"
  tab.store(:local, "progress", "rubble")
  tab.reload()
  expect figures(tab) == "0 of 2 | Open | 0 | 3,000 | 0 | 0 | 0"
}

test "a saved record that no play could have set is ignored, and a real win replaces it" {
  tab = open_page()
  best = each("-4", "0", "2")
  tab.store(:local, "progress", `{"best":{"turning-water":6,"first-drip":` + best + "}}")
  tab.reload()
  expect first_standings(tab) == ["Not won yet", "★ Perfect in 6 rains"]
  rain_on(tab, [2, 1, 1, 1])
  expect first_standings(tab) == ["Won in 4 rains", "★ Perfect in 6 rains"]
}

test "only real records of real caves count toward the total" {
  tab = open_page()
  tab.store(:local, "progress", `{"best":{"first-drip":-4,"ladder":9,"gone":5}}`)
  choose_cave(tab, 12)
  rain_on(tab, [1, 3, 3, 3, 2, 2, 2, 1, 4, 5, 5, 4, 4])
  expect tab.is_visible("You've won 2 of 12.")
}

test "the game goes on when nothing can be saved" {
  tab = open_page()
  tab.set_storage_full(true)
  rain_on(tab, [1, 1, 1])
  expect news(tab).starts_with("The stones have met")
}

test "a rain that couldn't be saved is saved with the next one" {
  tab = open_page()
  tab.set_storage_full(true)
  rain_on(tab, [2])
  tab.set_storage_full(false)
  rain_on(tab, [1])
  tab.reload()
  expect figures(tab) == figures_after(levels[0], [1, 0])
}

test "Undo takes back a Restart that couldn't be saved" {
  tab = open_page()
  rain_on(tab, [1])
  tab.set_storage_full(true)
  for key in ["2", "r", "u"] { tab.press(key) }
  expect figures(tab).ends_with("2,000 | 3,000 | 4 | 3 | 1")
}

test "a game that couldn't be saved stays on the page, which says so, when another tab saves" {
  (one, other) = (open_page(), open_page())
  one.set_storage_full(true)
  rain_on(one, [1, 1, 1])
  one.set_storage_full(false)
  one.hide()
  choose_cave(other, 2)
  one.show()
  expect figures(one) == figures_after(levels[0], [0, 0, 0])
  expect one.is_visible("Your changes couldn't be saved on this device.")
}
