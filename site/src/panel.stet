// What stands beside the cave: the news, the controls and the figures.
import icons { Icon }
import ./caves/catalog { levels }
import ./play
import ./session
import ./travel
import ./words

pub view Panel(is_behind_dialog: Bool) {
  <section class="panel" aria-label="Progress">
    <News is_behind_dialog={is_behind_dialog}/>
    <Controls/>
    <Goals/>
    <Ledger/>
    <Legend/>
  </section>
}

fn commentary() -> List<Text> {
  if play.falling is some(crack) {
    report = "A thousand years of rain run down crack {crack + 1}…"
    if play.finger_choice is some(next) and next != crack {
      return [report, words.second_tap(next)]
    }

    return [report]
  }

  var sentences = List<Text>()
  if not play.dropped.is_empty() { sentences.push(words.offer(play.dropped.size)) }
  if play.hint is some(hint) { sentences.push(words.advice(hint)) }
  if play.in_hand is some(crack) {
    sentences.push(words.forecast(play.game, crack))
    if play.finger_choice == crack { sentences.push(words.second_tap(crack)) }
  }

  if not sentences.is_empty() { return sentences }
  ["Press a cloud to make it rain. The number over a spike counts the drips that it still needs."]
}

// A screen reader hears only the parts that are new, so a forecast doesn't repeat a hint or an
// offer.
view News(is_behind_dialog: Bool) {
  <div class="news {play.outcome.name}">
    <div role="status" aria-atomic="false">
      match play.outcome {
        :growing => <p>
          for part in commentary() { <span>"{part} "</span> }
        </p>
        :won => {
          <h3>"The stones have met"</h3>
          <p>{words.verdict(play.game.moves.size, play.level.par)}</p>
        }
        :bats_shut_in => {
          <h3>{words.shut_in}</h3>
          <p>
            if play.hint is some(hint) {
              {words.advice(hint)}
            } else {
              "No open cells join their roost to the sky. Undo a rain to let them out."
            }
          </p>
        }
      }
    </div>
    if play.outcome == :won { <Onward is_behind_dialog={is_behind_dialog}/> }
  </div>
}

// Nothing behind a dialog can take the focus, so Next cave takes it when it's first within reach.
view Onward(is_behind_dialog: Bool) {
  var has_been_in_reach = not is_behind_dialog

  task wait_for_dialog {
    run while not is_behind_dialog

    @has_been_in_reach = true
  }

  <div class="onward">
    if travel.place == :numbered(levels.size - 1) {
      won = levels.count(level => session.progress.record_in(level) is not none)
      <p class="gold">"You've won {won} of {levels.size}."</p>
    }
    <button
      class="primary"
      autofocus={@has_been_in_reach}
      on.click={travel.go_to(travel.place.next())}
    >
      "Next cave"
    </button>
  </div>
}

view Controls() {
  is_untouched = play.moves.is_empty()

  <div class="controls">
    <button
      class.primary={play.outcome == :bats_shut_in}
      disabled={is_untouched and play.dropped.is_empty()}
      on.click={play.undo()}
    >
      <Icon name={icons.undo_2}/>"Undo"
    </button>
    <button disabled={is_untouched} on.click={play.restart()}>
      <Icon name={icons.rotate_ccw}/>"Restart"
    </button>
    <button disabled={play.outcome == :won} on.click={play.ask_for_hint()}>
      <Icon name={icons.lightbulb}/>"Hint"
    </button>
  </div>
}

view Goals() {
  marked = play.game.cave.junctions.count(junction => junction.is_marked())
  is_shut = play.outcome == :bats_shut_in

  <dl class="goals">
    <div>
      <dt>"Golden columns"</dt>
      <dd class="gold">"{marked - play.game.columns_left()} of {marked}"</dd>
    </div>
    <div>
      <dt>"Bats' way out"</dt>
      <dd class="bats" class.shut={is_shut}>
        if is_shut { "Closed" } else { "Open" }
      </dd>
    </div>
    <div><dt>"Years gone by"</dt><dd>{words.years(play.game.moves.size)}</dd></div>
    <div><dt>"Fewest possible"</dt><dd>{words.years(play.level.par)}</dd></div>
  </dl>
}

view Ledger() {
  <dl class="ledger" aria-label="Mineral units">
    <div><dt>"units fell"</dt><dd>"{play.game.rained}"</dd></div>
    <div><dt>"in stone"</dt><dd>"{play.game.deposits.sum()}"</dd></div>
    <div><dt>"to the river"</dt><dd>"{play.game.drained}"</dd></div>
  </dl>
}

view Legend() {
  <ul class="legend" aria-label="Lines in the picture">
    <li class="flowing">"Where water goes now"</li>
    <li class="waiting">"Where a column would turn it"</li>
    <li class="flight">"The bats' way out"</li>
  </ul>
}
