// The link that opened the page, and what has become of it.
import router
import ./attempt { Attempt }
import ./wild/name { Name, read_id }

// A link's rains wait here while their cave is made. If they can be played, the link is settled,
// and the rest is in the Attempt that they make.
pub type Arrival = settled | no_such_cave | rains_waiting(Text) | bad_rains

pub var state = first_state()

pub fn linked_cave() -> Name? { read_id(try router.query("wild")) }

fn first_state() -> Arrival {
  if router.query("wild") is none { return :settled }
  if linked_cave() is none { return :no_such_cave }
  rains = router.query("rains") else ""
  if rains.is_empty() { :settled } else { :rains_waiting(rains) }
}

// Plays any rains that were waiting for their cave. `own` is the visitor's game there.
pub fn play_rains(own: Attempt) -> Attempt? {
  :rains_waiting(rains) = @state else return none
  linked = Attempt.from_link(own, rains)
  @state = if linked is none { :bad_rains } else { :settled }
  linked
}

pub fn note_game_changed() {
  if @state == :bad_rains { @state = :settled }
}

pub fn note_cave_chosen() { @state = :settled }
