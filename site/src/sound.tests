import test_tabs { wait }
import ./driver { open_page, rain_on }
import ./rules/samples { sample }

test "each stone that grows sounds once, and a new column rings longer" {
  notes = notes_between(Game(sample), 0, 0.0, 20.0)
  expect notes.map(note => (note.pitch.round(), note.seconds)) == [(294.0, 3.0), (220.0, 0.6)]
  expect notes_between(Game(sample), 0, 0.0, 5.0) + notes_between(Game(sample), 0, 5.0, 20.0)
    == notes
}

test "sound that's turned off stays off" with test_tabs {
  tab = open_page()
  expect tab.attribute("Sound", "aria-pressed") == "true"
  tab.click("Sound")
  tab.reload()
  expect tab.attribute("Sound", "aria-pressed") == "false"
}

type Listener {}

Listener is Speaker {
  fn strike(self, _notes: [Note], _loudness: F64) {}
}

// The lengths of the notes in each strike so far.
fn heard() -> List<List<F64>> {
  Speaker.strike.calls.map(call => call.args.notes.map(note => note.seconds))
}

test "a falling rain sounds its stones in turn" with test_tabs, Speaker = Listener {} {
  rain_on(open_page(), [1])
  expect heard() == [[0.6], [0.6]]
}

test "with reduced motion a rain is one chord, unless Sound is off, and Undo is silent"
    with test_tabs, Speaker = Listener {} {
  tab = open_page()
  tab.set_reduced_motion(true)
  is_sound_on = each(true, false)
  if not is_sound_on { tab.click("Sound") }
  wait(1s)
  rain_on(tab, [1, 1, 1])
  tab.click("Undo")
  wait(6s)
  expect heard() == if is_sound_on { [[0.6, 0.6], [0.6, 0.6], [3.0, 3.0]] } else { [] }
}
