import icons { Icon }
import widgets/shortcuts
import ./caves/catalog { levels }
import ./chooser { Chooser }
import ./help { Help }
import ./keys { Request }
import ./panel { Panel }
import ./play
import ./sound { Speaker, WebAudio }
import ./stage { Stage }

with Speaker = WebAudio {}

var is_choosing = false
var shows_help = false
var listener = shortcuts.Listener()

fn carry_out(request: Request) {
  match request {
    :rain(crack) => play.rain(crack)
    :undo => play.undo()
    :restart => play.restart()
    :hint => play.ask_for_hint()
    :choose => @is_choosing = true
    :help => @shows_help = true
  }
}

fn press_key(event: KeyEvent) {
  play.begin_press(false)

  // A key that's held a little too long shouldn't pour many rains.
  if event.repeat { return }
  if @listener.press(event, keys.commands) is some(request) { carry_out(request) }
}

// In a small window, the last cave may have been left with the page scrolled down to its panel.
task show_new_cave {
  restart on play.level_number

  await next_draw()
  Window.scroll("html", 0, 0)
}

view Page() {
  <main class="dark" on.keydown={press_key(event)} on.pointerdown={play.begin_press(event.touch)}>
    <header>
      <h1>"When the Stones Meet"</h1>
      <div class="tools">
        <button
          class="ghost icon"
          aria-label="Sound"
          aria-pressed={sound.is_on}
          on.click={sound.toggle()}
        >
          <Icon name={if sound.is_on { icons.volume_2 } else { icons.volume_x }}/>
        </button>
        <button class="ghost icon" aria-label="How to play" on.click={@shows_help = true}>
          <Icon name={icons.circle_question_mark}/>
        </button>
      </div>
      <hgroup>
        <p>"Cave {play.level_number + 1} of {levels.size}"</p>
        <h2>{play.level.title}</h2>
      </hgroup>
      <button on.click={@is_choosing = true}><Icon name={icons.map}/>"Caves"</button>
      <p class="lesson">{play.level.lesson}</p>
    </header>
    <Stage/>
    <Panel/>
    if @shows_help { <Help on.close={@shows_help = false}/> }
    if @is_choosing { <Chooser on.close={@is_choosing = false}/> }
  </main>
}
