import test_tabs { wait }
import ./caves/choices { each_level }
import ./driver { choose_level, cloud, follow_link, open_page, rain_on, years }
import ./rules/samples { sample }
import ./rules/solver { solve }

test "each stone that grows sounds once, and a new column rings longer" {
  notes = notes_between(Game(sample), 0, 0.0, 20.0)
  expect notes.map(note => (note.pitch.round(), note.seconds)) == [(294.0, 3.0), (220.0, 0.6)]
  expect notes_between(Game(sample), 0, 0.0, 5.0) + notes_between(Game(sample), 0, 5.0, 20.0)
    == notes
}

test "sound that's turned off stays off" with test_tabs {
  tab = open_page()
  expect tab.attribute("Sound", "aria-pressed") == "true"
  tab.click("Sound")
  tab.reload()
  expect tab.attribute("Sound", "aria-pressed") == "false"
}

type Listener {}

Listener is Speaker {
  fn strike(self, _notes: [Note], _loudness: F64) {}
}

// The lengths of the notes in each strike so far.
fn heard() -> List<List<F64>> {
  Speaker.strike.calls.map(call => call.args.notes.map(note => note.seconds))
}

test "a falling rain sounds its stones in turn" with test_tabs, Speaker = Listener {} {
  rain_on(open_page(), [1])
  expect heard() == [[0.6], [0.6]]
}

test "with reduced motion a rain is one chord, unless Sound is off, and Undo is silent"
    with test_tabs, Speaker = Listener {} {
  tab = open_page()
  tab.set_reduced_motion(true)
  is_sound_on = each(true, false)
  if not is_sound_on { tab.click("Sound") }
  wait(1s)
  rain_on(tab, [1, 1, 1])
  tab.click("Undo")
  wait(6s)
  expect heard() == if is_sound_on { [[0.6, 0.6], [0.6, 0.6], [3.0, 3.0]] } else { [] }
}

// The notes of these strikes, from the lowest up.
fn notes_struck(from: Int, to: Int) -> List<Note> {
  Speaker.strike.calls[from..to].flat_map(call => call.args.notes).sorted_by(note => note.pitch)
}

test "in every cave, a chord has the falling rain's notes, and no more power than one of them"
    with test_tabs, Speaker = Listener {} {
  set_time_limit(300s)
  level = each_level(1)
  tab = open_page()
  tab.set_frame_rate(1)
  tab.resize(400, 500)
  choose_level(tab, level)
  for crack in solve(Game(level.cave)) else panic("it can't be won") {
    start = Speaker.strike.calls.size
    tab.set_reduced_motion(false)
    wait(1s)
    tab.press("{crack + 1}")
    wait(7s)
    fallen = Speaker.strike.calls.size
    tab.set_reduced_motion(true)
    wait(1s)
    for key in ["u", "{crack + 1}"] { tab.press(key) }
    expect notes_struck(fallen, Speaker.strike.calls.size) == notes_struck(start, fallen)
    expect Speaker.strike.calls.size <= fallen + 1
    for chord in Speaker.strike.calls[fallen..] {
      expect 0.5 < F64(chord.args.notes.size) * chord.args.loudness.powi(2) < 1.001
    }
  }
}

test "only a rain that's played in this tab makes a sound" with test_tabs, Speaker = Listener {} {
  (tab, other) = (open_page(), open_page())
  is_reduced = each(true, false)
  for it in [tab, other] { it.set_reduced_motion(is_reduced) }
  wait(1s)
  for _ in 0..3 { rain_on(tab, [1]) }
  expect heard().flat_map(lengths => lengths) == [0.6, 0.6, 0.6, 0.6, 3.0, 3.0]
  played = heard()

  // The first of these is refused, since the cave is won.
  for key in ["2", "r", "u", "u", "h"] { tab.press(key) }
  tab.tap(cloud(2))
  wait(6s)
  tab.reload()
  wait(6s)
  expect heard() == played
}

test "a link's rains are silent, and the next one isn't" with test_tabs, Speaker = Listener {} {
  tab = open_page()
  tab.set_reduced_motion(each(true, false))
  follow_link(tab, "/?wild=deep-42&rains=11112")
  wait(6s)
  expect years(tab) == "5,000" and heard().is_empty()
  rain_on(tab, [4])
  expect not heard().is_empty()
}
