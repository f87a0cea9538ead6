// Long sessions of play, in one tab and in two, checked against a notebook and the plain model.
import random
import test_tabs { BrowserTab, wait }
import ./caves/catalog { levels }
import ./caves/model { play_model }
import ./driver { choose_cave, figures, figures_after, news, open_page, saved_by }

with test_tabs

// These are the first cave and the first that has a fork. Each has three cracks.
table TestCave | number: Int {
  first_drip   | 0
  parting_ways | 3
}

type OneToThree = Int where 1 <= it <= 3

type Step =
  | rain(crack: OneToThree, presses: OneToThree)
  | undo
  | restart
  | hint
  | enter(TestCave)
  | reload
  | wait_a_moment
  | wait_out_the_rain

// The rains that a Restart dropped, which Undo brings back in the tab that did it.
type Offer { tab: Int, rains: List<Int> }

// What a player would note down on paper. `tab` is the one in use.
type Notebook {
  tab: Int = 0,
  cave: TestCave = :first_drip,
  moves: [List<Int>; 2] = [[], []],
  offers: Map<TestCave, Offer> = Map(),
  best: Map<Text, Int> = Map(),
  is_falling: Bool = false,
}

fn Notebook.offered(self, tab: Int, cave: TestCave) -> List<Int> {
  if @offers.get(cave) is some(offer) and offer.tab == tab { offer.rains } else { [] }
}

fn Notebook.note(edit self, step: Step) {
  if step != :wait_a_moment { @is_falling = false }
  (id, tab, offered) = (levels[@cave.number].id, @tab, @offered(@tab, @cave))
  edit rains = @moves[Int(@cave)]
  match step {
    :rain(crack, presses) => for _ in 0..presses {
      @is_falling = play_model(id, rains).outcome() == :growing
      if @is_falling { rains.push(crack - 1) }
      if play_model(id, rains).outcome() == :won {
        @best[id] = min(rains.size, @best.get(id) else rains.size)
      }
    }
    :undo => if rains.pop() is none { rains.extend(offered) }
    :restart => if not rains.is_empty() {
      @offers[@cave] = Offer { tab, rains: replace(edit rains, []) }
    }
    :enter(cave) => @cave = cave
    :hint | :reload | :wait_a_moment | :wait_out_the_rain => {}
  }

  if not @moves[Int(@cave)].is_empty() { _ = @offers.swap_remove(@cave) }
  if step is :enter(_) | :reload { @offers.retain((_, offer) => offer.tab != tab) }
}

fn carry_out(tab: BrowserTab, step: Step) {
  match step {
    :rain(crack, presses) => for _ in 0..presses { tab.press("{crack}") }
    :undo => tab.press("u")
    :restart => tab.press("r")
    :hint => tab.press("h")
    :enter(cave) => choose_cave(tab, cave.number + 1)
    :reload => tab.reload()
    :wait_a_moment => wait(500ms)
    :wait_out_the_rain => wait(6s)
  }
}

fn expect_saved(tab: BrowserTab, notes: Notebook) {
  stored = saved_by(tab)
  expect stored.best == notes.best
  for cave in TestCave.all {
    expect (stored.moves.get(levels[cave.number].id) else []) == notes.moves[Int(cave)]
  }
}

fn expect_offer(tab: BrowserTab, offered: [Int], rains: [Int]) {
  expect tab.is_disabled("Undo") == (offered.is_empty() and rains.is_empty())
  expect news(tab).starts_with("Restarted. Undo brings back {offered.size} rain")
    == not offered.is_empty()
}

// Takes each step, and then checks the page's figures and all that's saved against the notebook.
fn follow(steps: [Step]) {
  tab = open_page()

  // Few and small frames make the waits cheap.
  tab.set_frame_rate(2)
  tab.resize(400, 500)
  var notes = Notebook {}
  for step in steps {
    carry_out(tab, step)
    notes.note(step)
    rains = notes.moves[Int(notes.cave)]
    ended = if notes.is_falling { rains.size - 1 } else { rains.size }
    expect figures(tab) == figures_after(levels[notes.cave.number], rains[..ended])
    expect_saved(tab, notes)
    expect_offer(tab, notes.offered(0, notes.cave), rains)
  }
}

fn draw_step(edit rng: random.Rng) -> Step {
  others: List<Step> = [
    :undo, :restart, :hint, :enter(:first_drip), :enter(:parting_ways), :reload, :wait_a_moment,
    :wait_out_the_rain,
  ]
  others.get(rng.below(14)) else :rain(1 + rng.below(3), 1 + rng.below(3))
}

// A page takes seconds to open, so these are a few long sessions and not many short ones.
test "whatever is pressed and whenever, the page and its saved rains agree with the plain model" {
  set_time_limit(300s)
  var rng = random.new(each(0..4)), steps = List<Step>()
  for _ in 0..60 { steps.push(draw_step(edit rng)) }
  follow(steps)
}

test "any step may come during the rain that ends a game, or just after it" {
  set_time_limit(300s)
  last_rains = Step.rain(each(1, 3), 3)
  pause = each(Step.wait_a_moment, :wait_out_the_rain)
  step = each(Step.rain(2, 1), :undo, :restart, :hint, :enter(:first_drip), :reload)
  follow([last_rains, pause, step, :wait_out_the_rain, :reload, :undo])
}

// The same for two tabs, where each step names the tab that it's taken in.
fn follow_in_two(steps: [(Int, Step)]) {
  tabs = [open_page(), open_page()]
  for tab in tabs {
    tab.set_frame_rate(2)
    tab.resize(400, 500)
    tab.set_reduced_motion(true)
  }

  wait(1s)
  var notes = Notebook {}, caves = [TestCave.first_drip; 2]
  for (used, step) in steps {
    notes.tab = used
    notes.cave = caves[used]

    // A page opens in the cave that either tab saved last.
    if step == :reload {
      last = saved_by(tabs[used]).current
      notes.cave = TestCave.all.first_where(it => levels[it.number].id == last) else :first_drip
    }

    carry_out(tabs[used], step)
    notes.note(step)
    caves[used] = notes.cave
    wait(500ms)
    expect_saved(tabs[used], notes)
    for at, cave in caves {
      expect figures(tabs[at]) == figures_after(levels[cave.number], notes.moves[Int(cave)])
      expect_offer(tabs[at], notes.offered(at, cave), notes.moves[Int(cave)])
    }
  }
}

test "whichever of two tabs is used, no rain is lost, and each shows its cave's one game" {
  set_time_limit(300s)
  var rng = random.new(each(0..2)), steps = List<(Int, Step)>()
  for _ in 0..50 { steps.push((rng.below(2), draw_step(edit rng))) }
  follow_in_two(steps)
}

test "any step, in either tab, may come between a Restart and its Undo" {
  set_time_limit(300s)
  used = each(0, 1)
  var steps = List<(Int, Step)>()
  for between in [Step.rain(2, 1), :undo, :restart, :hint, :enter(:first_drip), :reload] {
    steps.extend([(0, :rain(1, 2)), (0, :restart), (used, between), (0, :undo), (0, :undo)])
  }

  follow_in_two(
    steps + [(0, :rain(1, 2)), (0, :restart), (used, :enter(:parting_ways)), (0, :undo)]
  )
}
