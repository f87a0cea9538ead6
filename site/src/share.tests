// A page test can't refuse the clipboard, so test/wild_caves.py tries that.
import test_tabs { BrowserTab, css, wait }
import ./driver { choose_wild, cloud, figures, follow_hints, heading, open_page, years }

with test_tabs

fn description(tab: BrowserTab) -> Text? { tab.attribute(css("#cave"), "aria-label") }

test "a copied link opens the same cave for a friend, on a phone and on another day" {
  set_time_limit(120s)
  tab = open_page()
  expect not tab.is_visible("Copy link")
  choose_wild(tab, "Abyss", 999)
  (untouched, at_first) = (description(tab), figures(tab))
  cracks = follow_hints(tab, 3)
  tab.click("Copy link")
  link = tab.copied() else panic("nothing was copied")
  expect tab.is_visible("Link copied.")
    and link.starts_with("http")
    and link.ends_with("/?wild=abyss-999")
  (after, played) = (description(tab), figures(tab))
  choose_wild(tab, "Abyss", 1)
  expect not tab.is_visible("Link copied.")
  tab.close()
  wait(50h)

  phone =
    open_page(has_touch_screen: true, address: "/?{link.cut('?').1 else ""}", browser: "phone")
  phone.resize(360, 640)
  expect heading(phone) == "Wild cave | Abyss 999" and years(phone) == "0"
  expect (description(phone), figures(phone)) == (untouched, at_first)
  expect not phone.overflows_horizontally(css("html"))
  for at, crack in cracks {
    // A cloud that's chosen already rains at one tap.
    if at == 0 or cracks[at - 1] != crack { phone.tap(cloud(crack)) }
    phone.tap(cloud(crack))
    wait(6s)
  }

  expect (description(phone), figures(phone)) == (after, played)
}
