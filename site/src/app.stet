import icons { Icon }
import widgets/shortcuts
import ./arrival
import ./dialogs { Dialogs }
import ./headline { Headline }
import ./keys { Request }
import ./panel { Panel }
import ./play
import ./session
import ./share { Share }
import ./sound { Speaker, WebAudio }
import ./stage { Stage }
import ./travel

with Speaker = WebAudio {}

var listener = shortcuts.Listener()

fn carry_out(request: Request) {
  if travel.is_waiting and request is not :choose | :help { return }
  match request {
    :rain(crack) => play.rain(crack)
    :undo => play.undo()
    :restart => play.restart()
    :hint => play.ask_for_hint()
    :choose => dialogs.open_caves()
    :help => dialogs.open_help()
  }
}

fn press_key(event: KeyEvent) {
  play.begin_press(false)

  // A key that's held a little too long shouldn't pour many rains.
  if event.repeat { return }
  if @listener.press(event, keys.commands) is some(request) { carry_out(request) }
}

// In a small window, the last cave may have been left with the page scrolled down to its panel.
task show_new_cave {
  restart on travel.place

  await next_draw()
  Window.scroll("html", 0, 0)
}

// News of a link takes the lesson's place, so that the clouds don't move when a rain ends it.
view Lesson(text: Str) {
  <div class="lesson" class.wild={travel.place is :wild(_)}>
    if arrival.state == :bad_rains {
      <p class="bad-link" role="alert">"That link's rains can't be played."</p>
    } else if not travel.is_waiting and session.owner is :link(own) {
      <p role="alert">
        <span class="linked">"This game came by a link."</span>
        if not own.is_empty() and own != session.moves {
          " " <span>"Your own game is in Caves. A rain replaces it."</span>
        }
      </p>
    } else {
      <p>{text}</p>
    }
  </div>
}

view Page() {
  heading = travel.place.heading()

  <main class="dark" on.keydown={press_key(event)} on.pointerdown={play.begin_press(event.touch)}>
    <header>
      <h1>"When the Stones Meet"</h1>
      <div class="tools">
        <button
          class="ghost icon"
          aria-label="Sound"
          aria-pressed={sound.is_on}
          on.click={sound.toggle()}
        >
          <Icon name={if sound.is_on { icons.volume_2 } else { icons.volume_x }}/>
        </button>
        <button class="ghost icon" aria-label="How to play" on.click={dialogs.open_help()}>
          <Icon name={icons.circle_question_mark}/>
        </button>
      </div>
      <hgroup>
        <p>{heading.caption}</p>
        <h2>{heading.title}</h2>
      </hgroup>
      <button on.click={dialogs.open_caves()}><Icon name={icons.map}/>"Caves"</button>
      <Lesson text={heading.lesson}/>
      if travel.place is :wild(name) { <Share key={name.id()} name={name}/> }
      if arrival.state == :no_such_cave {
        <p class="bad-link" role="alert">"That link doesn't lead to a cave."</p>
      }
    </header>
    if travel.is_waiting {
      <p class="waiting" role="status"><span class="spinner"></span>"Making {heading.title}…"</p>
    } else {
      <Stage/>
      <Headline/>
      <Panel/>
    }
    <Dialogs/>
  </main>
}
