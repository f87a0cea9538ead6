// Enter going on to the next cave, when a dialog was open.
import test_tabs { wait }
import ./driver { heading, open_page }

with test_tabs

test "Enter goes on after a win that came behind a dialog" {
  tab = open_page()
  for _ in 0..3 { tab.press("1") }
  if each(true, false) { tab.press("c") } else { tab.click("How to play") }
  wait(5s)
  for key in ["escape", "enter"] { tab.press(key) }
  expect heading(tab).ends_with("Turning Water")
}
