// Which cloud the player is aiming at. A pointer, a finger and a hint can each have one in mind.
import ./session

pub type Aimer = pointer | finger | hint
pub data Aim { crack: Int, by: Aimer }

// The cloud that has the mouse, a pen or the focus.
var pointed: Int? = none

// The cloud that a tap would rain from. A hint that wasn't asked for by a finger chooses its cloud
// only for as long as it stands, so that it leaves no forecast behind for a mouse.
type Choice = nothing | by_finger(Int) | by_hint

var choice = Choice.nothing

// This is true from a hint until a cloud is pointed at or tapped.
var is_hint_newest = false

pub live current = pick()

// No forecast shows while a rain falls.
pub live forecast = if session.falling is none { @current?.crack } else { none }

// The first of these that applies wins.
fn pick() -> Aim? {
  // 1. During a rain only a finger's choice shows, since its next tap may rain.
  if session.falling is not none { return chosen() }

  // 2. After the game's end there's nothing to aim at.
  if session.outcome != :growing { return none }

  // 3. A hint that's newer than any pointing or tap has its way, even if it names no cloud.
  if @is_hint_newest and session.hint is not none {
    return chosen().map(it => Aim { ..it, by: :hint })
  }

  // 4. A pointer has its cloud, unless that's the finger's too.
  if @pointed is some(crack) and @choice != :by_finger(crack) { return Aim { crack, by: :pointer } }

  // 5. What's left is the latest choice, a finger's or a hint's.
  chosen()
}

fn chosen() -> Aim? {
  match @choice {
    :nothing => none
    :by_finger(crack) => Aim { crack, by: :finger }
    :by_hint => if session.hint is some(:rain_on(crack, _)) {
      Aim { crack, by: :hint }
    } else {
      none
    }
  }
}

pub fn point_at(crack: Int) {
  @pointed = crack
  @is_hint_newest = false
}

pub fn point_away_from(crack: Int) {
  if @pointed == crack { @pointed = none }
}

// Chooses a cloud for a finger, and returns whether it was chosen already.
pub fn tap(crack: Int) -> Bool {
  was_chosen = chosen()?.crack == crack
  @choice = :by_finger(crack)
  @is_hint_newest = false

  // A tap may focus its cloud too, but this forecast lasts only as long as the choice.
  @pointed = none
  was_chosen
}

// Chooses the cloud that a new hint names, or none.
pub fn follow_hint(is_by_finger: Bool) {
  @is_hint_newest = true
  @choice = :by_hint
  if is_by_finger and chosen() is some(hinted) { @choice = :by_finger(hinted.crack) }
}

pub fn choose_no_cloud() { @choice = :nothing }

pub fn forget() {
  @pointed = none
  choose_no_cloud()
}
