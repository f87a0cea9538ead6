// What stands beside the cave: the news, the controls and the figures.
import icons { Icon }
import ./caves/catalog { levels }
import ./dialogs
import ./news
import ./play
import ./session
import ./travel
import ./words

pub view Panel() {
  <section class="panel" aria-label="Progress">
    <NewsBox/>
    <Controls/>
    <Goals/>
    <Ledger/>
    <Legend/>
  </section>
}

// A screen reader hears only the parts that are new, so a forecast doesn't repeat a hint or an
// offer.
view NewsBox() {
  <div class="news {session.outcome.name}">
    <div role="status" aria-atomic="false">
      if news.current.title is some(title) { <h3>{title}</h3> }
      <p>
        for sentence in news.current.sentences { <span>"{sentence} "</span> }
      </p>
    </div>
    if session.outcome == :won { <Onward/> }
  </div>
}

// Nothing behind a dialog can take the focus, so Next cave takes it when it's first within reach.
view Onward() {
  var has_been_in_reach = not dialogs.is_open

  task wait_for_dialog {
    run while not dialogs.is_open

    @has_been_in_reach = true
  }

  <div class="onward">
    if travel.place == :numbered(levels.size - 1) {
      won = levels.count(level => session.progress.record_in(level) is not none)
      <p class="gold">{words.tally(won, levels.size)}</p>
    }
    <button
      class="primary"
      autofocus={@has_been_in_reach}
      on.click={travel.go_to(travel.place.next())}
    >
      "Next cave"
    </button>
  </div>
}

view Controls() {
  is_untouched = session.moves.is_empty()

  <div class="controls">
    <button
      class.primary={session.outcome == :bats_shut_in}
      disabled={is_untouched and session.dropped.is_empty()}
      on.click={play.undo()}
    >
      <Icon name={icons.undo_2}/>"Undo"
    </button>
    <button disabled={is_untouched} on.click={play.restart()}>
      <Icon name={icons.rotate_ccw}/>"Restart"
    </button>
    <button disabled={session.outcome == :won} on.click={play.ask_for_hint()}>
      <Icon name={icons.lightbulb}/>"Hint"
    </button>
  </div>
}

view Goals() {
  marked = session.game.cave.junctions.count(junction => junction.is_marked())
  is_shut = session.outcome == :bats_shut_in

  <dl class="goals">
    <div>
      <dt>"Golden columns"</dt>
      <dd class="gold">"{marked - session.game.columns_left()} of {marked}"</dd>
    </div>
    <div>
      <dt>"Bats' way out"</dt>
      <dd class="bats" class.shut={is_shut}>
        if is_shut { "Closed" } else { "Open" }
      </dd>
    </div>
    <div><dt>"Years gone by"</dt><dd>{words.years(session.game.moves.size)}</dd></div>
    <div><dt>"Fewest possible"</dt><dd>{words.years(session.level.par)}</dd></div>
  </dl>
}

view Ledger() {
  <dl class="ledger" aria-label="Mineral units">
    <div><dt>"units fell"</dt><dd>"{session.game.rained}"</dd></div>
    <div><dt>"in stone"</dt><dd>"{session.game.deposits.sum()}"</dd></div>
    <div><dt>"to the river"</dt><dd>"{session.game.drained}"</dd></div>
  </dl>
}

view Legend() {
  <ul class="legend" aria-label="Lines in the picture">
    <li class="flowing">"Where water goes now"</li>
    <li class="waiting">"Where a column would turn it"</li>
    <li class="flight">"The bats' way out"</li>
  </ul>
}
