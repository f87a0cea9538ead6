// The notes that the stones give as a rain reaches them.
import browser
import storage
import ./rules/game { Game }

// These are semitones of a pentatonic scale, so any stones sound well together.
const scale = [0, 2, 4, 7, 9]
const lowest_pitch = 196.0

pub data Note { pitch: F64, seconds: F64 }

// Strikes some notes together. `loudness` is each one's, where 1 is that of a note by itself.
pub port Speaker {
  strike(notes: [Note], loudness: F64)
}

live preference = storage.slot("sound", true)
pub live is_on = @preference.value

// A browser allows sound only after a click or a key press, so this is made for the first note.
var audio: AudioContext? = none

pub fn toggle() { @preference.set(not @is_on) }

// Sounds the stones that a rain grows as it passes from one row to another.
pub fn accompany(game: Game, crack: Int, from: F64, to: F64) {
  if not @is_on { return }
  notes = notes_between(game, crack, from, to)
  if not notes.is_empty() { Speaker.strike(notes, 1.0) }
}

// Sounds a whole rain at once. Its notes share the power of one, so that many aren't harsh.
pub fn play_chord(game: Game, crack: Int) {
  if not @is_on { return }
  notes = notes_between(game, crack, 0.0, F64(game.cave.height))
  if not notes.is_empty() { Speaker.strike(notes, 1.0 / F64(notes.size).sqrt()) }
}

// Deeper stones have lower notes, and one that becomes a column rings on.
fn notes_between(game: Game, crack: Int, from: F64, to: F64) -> List<Note> {
  var notes = List<Note>()
  shares = game.forecast(crack).shares
  for (at, stone) in game.cave.stones() {
    if shares[at].kept == 0 or not from < F64(stone.floor()) <= to { continue }
    degree = game.cave.junctions.size - 1 - at
    semitones = 12 * (degree / scale.size) + scale[degree % scale.size]
    seconds = if game.units_needed(at) == 1 { 3.0 } else { 0.6 }
    notes.push(Note { pitch: lowest_pitch * (F64(semitones) / 12.0).exp2(), seconds })
  }

  notes
}

pub data WebAudio {}

pub WebAudio is Speaker {
  fn strike(self, notes: [Note], loudness: F64) {
    context = open_audio() else return
    now = context.current_time
    for note in notes { ring(context, note, loudness, now) }
  }
}

fn open_audio() -> AudioContext? {
  if @audio is none and window.supports("AudioContext") { @audio = AudioContext() }
  @audio
}

fn ring(context: AudioContext, note: Note, loudness: F64, now: F64) {
  for (overtone, gain) in [(1.0, 0.09), (4.0, 0.015)] {
    tone = OscillatorNode(context, frequency: note.pitch * overtone)
    volume = GainNode(context)
    volume.gain.set_value_at_time(0.0, now)
    volume.gain.linear_ramp_to_value_at_time(gain * loudness, now + 0.008)
    volume.gain.exponential_ramp_to_value_at_time(0.0001, now + note.seconds)
    tone.connect(volume)
    volume.connect(context.destination)
    tone.start(now)
    tone.stop(now + note.seconds)
  }
}
