// The wild section of Caves.
import icons { Icon }
import ./place { Place }
import ./session
import ./travel
import ./wild/name { Depth, Name, last_number, read_number }
import ./words

pub view WildChooser(on.choose: Place) {
  var depth = if travel.place is :wild(name) { name.depth } else { Depth.shallow }
  var typed = ""
  var is_refused = false
  live tried = session.progress.tried_caves()

  fn enter_typed() {
    number = read_number(@typed)
    @is_refused = number is none
    if number is some(valid) { on.choose(:wild(Name(@depth, valid))) }
  }

  fn surprise() {
    names = session.progress.surprises(@depth)
    on.choose(:wild(names[Random.below(names.size)]))
  }

  <section class="wild" aria-labelledby="wild-heading">
    <h3 id="wild-heading">"Wild caves"</h3>
    <form on.submit={enter_typed()}>
      <div class="segmented" role="group" aria-label="Depth">
        for choice in Depth.all {
          <button
            type="button"
            aria-pressed={choice == @depth}
            autofocus={travel.place is :wild(name) and name.depth == choice}
            on.click={@depth = choice}
          >
            {choice.title}
          </button>
        }
      </div>
      <div class="entry">
        <label>
          "Number"
          <input
            inputmode="numeric"
            autocomplete="off"
            placeholder="1 to {last_number}"
            aria-invalid={@is_refused}
            value={edit @typed}
            on.input={@is_refused = false}
          />
        </label>
        <button class="primary">"Enter"</button>
      </div>
      if @is_refused {
        <p role="alert">"Choose a number from 1 to {last_number}."</p>
      }
      <button type="button" on.click={surprise()}><Icon name={icons.dices}/>"Surprise me"</button>
    </form>
    if @tried.is_empty() {
      <p class="muted">"The wild caves that you play will be listed here."</p>
    } else {
      <ul aria-label="Your wild caves">
        for name in @tried key name.id() {
          best = session.progress.record_for(name.id(), name.par())
          <li>
            <button
              class="plain"
              aria-current={travel.place == :wild(name)}
              on.click={on.choose(:wild(name))}
            >
              <strong>{name.title()}</strong>
              <small class.won={best is not none}>{words.standing(best, name.par())}</small>
            </button>
          </li>
        }
      </ul>
    }
  </section>
}
