import random
import test_tabs { BrowserTab, wait }
import ./caves/model { play_model }
import ./driver { choose_cave, figures, figures_after, news, open_page, rain_on, saved_by }

with test_tabs

// These are the first cave and the first that has a fork. Each has three cracks.
table Place    | number: Int {
  first_drip   | 0
  parting_ways | 3
}

type OneToThree = Int where 1 <= it <= 3

type Step =
  | rain(crack: OneToThree, presses: OneToThree)
  | undo
  | restart
  | hint
  | enter(Place)
  | reload
  | wait_a_moment
  | wait_out_the_rain

// The rains that a Restart dropped, which Undo brings back in the tab that did it.
type Offer { tab: Int, rains: List<Int> }

// What a player would note down on paper. `tab` is the one in use.
type Notebook {
  tab: Int = 0,
  place: Place = :first_drip,
  moves: [List<Int>; 2] = [[], []],
  offers: Map<Place, Offer> = Map(),
  best: Map<Text, Int> = Map(),
  is_falling: Bool = false,
}

fn Notebook.offered(self, tab: Int, place: Place) -> List<Int> {
  if @offers.get(place) is some(offer) and offer.tab == tab { offer.rains } else { [] }
}

fn Notebook.note(edit self, step: Step) {
  if step != :wait_a_moment { @is_falling = false }
  (id, tab, offered) = (levels[@place.number].id, @tab, @offered(@tab, @place))
  edit moves = @moves[Int(@place)]
  match step {
    :rain(crack, presses) => for _ in 0..presses {
      @is_falling = play_model(id, moves).outcome() == :growing
      if @is_falling { moves.push(crack - 1) }
      if play_model(id, moves).outcome() == :won {
        @best[id] = min(moves.size, @best.get(id) else moves.size)
      }
    }
    :undo => if moves.pop() is none { moves.extend(offered) }
    :restart => if not moves.is_empty() {
      @offers[@place] = Offer { tab, rains: replace(edit moves, []) }
    }
    :enter(place) => @place = place
    :hint | :reload | :wait_a_moment | :wait_out_the_rain => {}
  }

  if not @moves[Int(@place)].is_empty() { _ = @offers.swap_remove(@place) }
  if step is :enter(_) | :reload { @offers.retain((_, offer) => offer.tab != tab) }
}

fn carry_out(tab: BrowserTab, step: Step) {
  match step {
    :rain(crack, presses) => for _ in 0..presses { tab.press("{crack}") }
    :undo => tab.press("u")
    :restart => tab.press("r")
    :hint => tab.press("h")
    :enter(place) => choose_cave(tab, place.number + 1)
    :reload => tab.reload()
    :wait_a_moment => wait(500ms)
    :wait_out_the_rain => wait(6s)
  }
}

fn expect_saved(tab: BrowserTab, notes: Notebook) {
  stored = saved_by(tab)
  expect stored.best == notes.best
  for place in Place.all {
    expect (stored.moves.get(levels[place.number].id) else []) == notes.moves[Int(place)]
  }
}

fn expect_offer(tab: BrowserTab, offered: [Int], moves: [Int]) {
  expect tab.is_disabled("Undo") == (offered.is_empty() and moves.is_empty())
  expect news(tab).starts_with("Restarted. Undo brings back {offered.size} rain")
    == not offered.is_empty()
}

// Takes each step, and then checks the page's figures and all that's saved against the notebook.
fn follow(steps: [Step]) {
  tab = open_page()

  // Few and small frames make the waits cheap.
  tab.set_frame_rate(2)
  tab.resize(400, 500)
  var notes = Notebook {}
  for step in steps {
    carry_out(tab, step)
    notes.note(step)
    (level, moves) = (levels[notes.place.number], notes.moves[Int(notes.place)])
    ended = if notes.is_falling { moves.size - 1 } else { moves.size }
    expect figures(tab) == figures_after(level, moves[..ended])
    expect_saved(tab, notes)
    expect_offer(tab, notes.offered(0, notes.place), moves)
  }
}

fn draw_step(edit rng: random.Rng) -> Step {
  others: List<Step> = [
    :undo, :restart, :hint, :enter(:first_drip), :enter(:parting_ways), :reload, :wait_a_moment,
    :wait_out_the_rain,
  ]
  others.get(rng.below(14)) else :rain(1 + rng.below(3), 1 + rng.below(3))
}

// A page takes seconds to open, so these are a few long sessions and not many short ones.
test "whatever is pressed and whenever, the page and its saved rains agree with the plain model" {
  set_time_limit(300s)
  var rng = random.new(each(0..4)), steps = List<Step>()
  for _ in 0..60 { steps.push(draw_step(edit rng)) }
  follow(steps)
}

test "any step may come during the rain that ends a game, or just after it" {
  set_time_limit(300s)
  last_rains = Step.rain(each(1, 3), 3)
  pause = each(Step.wait_a_moment, :wait_out_the_rain)
  step = each(Step.rain(2, 1), :undo, :restart, :hint, :enter(:first_drip), :reload)
  follow([last_rains, pause, step, :wait_out_the_rain, :reload, :undo])
}

// The same for two tabs, where each step names the tab that it's taken in.
fn follow_in_two(steps: [(Int, Step)]) {
  tabs = [open_page(), open_page()]
  for tab in tabs {
    tab.set_frame_rate(2)
    tab.resize(400, 500)
    tab.set_reduced_motion(true)
  }

  wait(1s)
  var notes = Notebook {}, places = [Place.first_drip; 2]
  for (used, step) in steps {
    notes.tab = used
    notes.place = places[used]

    // A page opens in the cave that either tab saved last.
    if step == :reload {
      last = saved_by(tabs[used]).current
      notes.place = Place.all.first_where(it => levels[it.number].id == last) else :first_drip
    }

    carry_out(tabs[used], step)
    notes.note(step)
    places[used] = notes.place
    wait(500ms)
    expect_saved(tabs[used], notes)
    for at, place in places {
      expect figures(tabs[at]) == figures_after(levels[place.number], notes.moves[Int(place)])
      expect_offer(tabs[at], notes.offered(at, place), notes.moves[Int(place)])
    }
  }
}

test "whichever of two tabs is used, no rain is lost, and each shows its cave's one game" {
  set_time_limit(300s)
  var rng = random.new(each(0..2)), steps = List<(Int, Step)>()
  for _ in 0..50 { steps.push((rng.below(2), draw_step(edit rng))) }
  follow_in_two(steps)
}

test "any step, in either tab, may come between a Restart and its Undo" {
  set_time_limit(300s)
  used = each(0, 1)
  var steps = List<(Int, Step)>()
  for between in [Step.rain(2, 1), :undo, :restart, :hint, :enter(:first_drip), :reload] {
    steps.extend([(0, :rain(1, 2)), (0, :restart), (used, between), (0, :undo), (0, :undo)])
  }

  follow_in_two(
    steps + [(0, :rain(1, 2)), (0, :restart), (used, :enter(:parting_ways)), (0, :undo)]
  )
}

test "a rain that couldn't be saved is saved with the next one" {
  tab = open_page()
  tab.set_storage_full(true)
  rain_on(tab, [2])
  tab.set_storage_full(false)
  rain_on(tab, [1])
  tab.reload()
  expect figures(tab) == figures_after(levels[0], [1, 0])
}

test "a tab that was left open doesn't erase the rains that were played in another" {
  (one, other) = (open_page(), open_page())
  rain_on(one, [1, 2])
  other.press("3")
  one.reload()
  expect figures(one) == figures_after(levels[0], [0, 1, 2])
}

test "a hint goes when another tab plays its cave, and stays when it plays a different one" {
  (one, other) = (open_page(), open_page())
  one.click("Hint")
  other.press("1")
  expect news(one).starts_with("Press a cloud")
  one.click("Hint")
  choose_cave(other, 2)
  other.press("1")
  expect news(one) == "Try crack 1. You can win in 2 rains from here."
}

test "a falling rain goes on through another cave's save, and ends if another tab undoes it" {
  (one, other) = (open_page(), open_page())
  choose_cave(other, 2)
  one.press("1")
  other.press("1")
  expect news(one).starts_with("A thousand years")
  choose_cave(other, 1)
  other.press("u")
  wait(6s)
  expect figures(one) == figures_after(levels[0], [])
}

test "a game that couldn't be saved stays on the page, which says so, when another tab saves" {
  (one, other) = (open_page(), open_page())
  one.set_storage_full(true)
  rain_on(one, [1, 1, 1])
  one.set_storage_full(false)
  one.hide()
  choose_cave(other, 2)
  one.show()
  expect figures(one) == figures_after(levels[0], [0, 0, 0])
  expect one.is_visible("Your changes couldn't be saved on this device.")
}

test "a tab that slept through another's rains shows them when it wakes" {
  tab = open_page()
  tab.hide()
  tab.store(:local, "progress", `{"moves":{"first-drip":[0,1]}}`, is_heard: false)
  tab.show()
  expect figures(tab) == figures_after(levels[0], [0, 1])
}

test "entering a cave keeps rains that this tab hadn't heard of, and ones that can't be played" {
  tab = open_page()
  rains = `"moves":{"turning-water":[0,0],"night-flight":[1,7,0],"first-drip":[0,0,0]}`
  tab.store(:local, "progress", "\{{rains}}", is_heard: false)
  before = saved_by(tab)
  visits: List<(Int, List<Int>)> = [(1, [0, 0]), (2, [1]), (3, []), (0, [0, 0, 0])]
  for (number, moves) in visits {
    choose_cave(tab, number + 1)
    expect figures(tab) == figures_after(levels[number], moves)
    expect saved_by(tab) == Progress { ..before, current: levels[number].id }
  }
}
