// Enter going on to the next cave, when a dialog was open.
import test_tabs { BrowserTab, css, wait }
import ./driver { cloud, heading, open_page, rain_on }

with test_tabs

test "Enter goes on after a win that came behind a dialog" {
  tab = open_page()
  for _ in 0..3 { tab.press("1") }
  if each(true, false) { tab.press("c") } else { tab.click("How to play") }
  wait(5s)
  for key in ["escape", "enter"] { tab.press(key) }
  expect heading(tab).ends_with("Turning Water")
}

table Dialog | button: Str   | key: Str {
  caves      | "Caves"       | "c"
  help       | "How to play" | "?"
}

type Opening = by_key | by_key_on_a_cloud | by_click

fn open(tab: BrowserTab, dialog: Dialog, opening: Opening) {
  match opening {
    :by_key => tab.press(dialog.key)
    :by_key_on_a_cloud => tab.press_in(cloud(2), dialog.key)
    :by_click => tab.click(dialog.button)
  }
}

type Closing = by_escape | by_button | by_click_outside

fn close(tab: BrowserTab, closing: Closing) {
  match closing {
    :by_escape => tab.press("escape")
    :by_button => tab.click("Close")
    :by_click_outside => {
      tab.point_at(css("dialog"), -3.0, 100.0)
      tab.pointer_down()
      tab.pointer_up()
    }
  }

  wait(250ms)
  expect tab.count(css("dialog")) == 0
}

test "however a dialog is opened and closed, a win behind it gets the focus then, and moves nothing" {
  set_time_limit(300s)
  (dialog, tab) = (each(Dialog.all), open_page())
  (width, height) = each((360, 640), (1000, 460))
  tab.resize(width, height)
  rain_on(tab, [1, 1])
  for opening in Opening.all {
    for closing in Closing.all {
      tab.scroll_by(css("html"), 0.0, 2000.0)
      is_from_another_tab = (Int(opening) + Int(closing)) % 2 == 1
      if not is_from_another_tab { tab.press("1") }
      open(tab, dialog, opening)
      if is_from_another_tab {
        tab.store(:local, "progress", `{"moves":{"first-drip":[0,0,0]}}`)
      }

      before = tab.bounding_boxes(css("h1, #cave"))
      wait(if is_from_another_tab { 250ms } else { 4s })
      expect tab.count(css(".news.won")) == 1 and tab.count(css("dialog :focus")) == 1
      close(tab, closing)
      expect tab.is_focused("Next cave") and tab.bounding_boxes(css("h1, #cave")) == before
      tab.press("u")
    }
  }
}

test "Enter goes on from a won cave that was made behind a dialog" {
  (dialog, tab) = (each(Dialog.all), open_page())
  tab.visit("/?wild=shallow-7&rains=11112")
  open(tab, dialog, :by_click)
  expect tab.is_visible("Making Shallow 7…")
  wait(500ms)
  for key in ["escape", "enter"] { tab.press(key) }
  expect heading(tab).ends_with("Shallow 8")
}

test "a dialog that no win came behind gives the focus back, even after one that a win did" {
  (dialog, tab) = (each(Dialog.all), open_page())
  for _ in 0..3 { tab.press("1") }
  open(tab, dialog, :by_click)
  wait(5s)
  close(tab, :by_escape)
  for _ in ["won", "undone"] {
    open(tab, dialog, :by_click)
    close(tab, :by_escape)
    expect tab.is_focused(dialog.button)
    tab.press("u")
  }
}
