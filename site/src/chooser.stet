// The list of caves.
import browser
import icons { Icon }
import widgets/dialog
import ./caves/catalog { Level, levels }
import ./picture/backdrop { draw_backdrop }
import ./picture/brush { fresh_pen }
import ./picture/stones { draw_stone }
import ./place { Place }
import ./session
import ./shapes/frame { fit }
import ./travel
import ./wild_chooser { WildChooser }
import ./words

pub view Chooser(on.close) {
  fn choose(place: Place) {
    travel.go_to(place)
    on.close()
  }

  <dialog.Dialog class="chooser" aria-label="Caves" on.close={on.close()}>
    <header>
      <h2>"Choose a cave"</h2>
      <button class="ghost icon" aria-label="Close" on.click={on.close()}>
        <Icon name={icons.x}/>
      </button>
    </header>
    <div class="sections">
      <div class="caves">
        for number, level in levels {
          best = session.progress.record_in(level)
          <button
            class="plain"
            aria-current={travel.place == :numbered(number)}
            autofocus={travel.place == :numbered(number)}
            on.click={choose(:numbered(number))}
          >
            <canvas aria-hidden="true" on.mount={await keep_thumbnail(element, level)}></canvas>
            <strong>"{number + 1}. {level.title}"</strong>
            <small class.won={best is not none}>{words.standing(best, level.par)}</small>
          </button>
        }
      </div>
      <WildChooser on.choose={choose(value)}/>
    </div>
  </dialog.Dialog>
}

// A browser wipes every canvas when it resets its graphics.
fn keep_thumbnail(canvas: HTMLCanvasElement, level: Level) {
  loop {
    draw_thumbnail(canvas, level)
    _ = await canvas.next_contextrestored()
  }
}

fn draw_thumbnail(canvas: HTMLCanvasElement, level: Level) {
  framing = fit(level.cave, 200.0, 140.0)
  pen = fresh_pen(canvas, framing) else return
  draw_backdrop(pen, level.cave, framing)
  for (_, stone) in level.cave.stones() {
    is_grown = stone.is_marked and session.progress.record_in(level) is not none
    draw_stone(pen, stone, if is_grown { F64(stone.capacity()) } else { 0.0 })
  }
}
