import test_tabs
import ./driver { open_page }
import ./rules/samples { sample }

test "each stone that grows sounds once, and a new column rings longer" {
  notes = notes_between(Game(sample), 0, 0.0, 20.0)
  expect notes.map(note => (note.pitch.round(), note.seconds)) == [(294.0, 3.0), (220.0, 0.6)]
  expect notes_between(Game(sample), 0, 0.0, 5.0) + notes_between(Game(sample), 0, 5.0, 20.0)
    == notes
}

test "sound that's turned off stays off" with test_tabs {
  tab = open_page()
  expect tab.attribute("Sound", "aria-pressed") == "true"
  tab.click("Sound")
  tab.reload()
  expect tab.attribute("Sound", "aria-pressed") == "false"
}
