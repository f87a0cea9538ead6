// The cave on the screen.
import browser
import ./aim
import ./motion
import ./picture/backdrop { draw_backdrop }
import ./picture/brush { fresh_pen }
import ./picture/rainfall { Rainfall }
import ./picture/scene { Instant, Scene, draw_scene }
import ./play
import ./rain_clock
import ./rules/cave { Crack }
import ./session
import ./shapes/channels { cloud_over }
import ./shapes/frame { Frame, fit }
import ./shapes/labels { place_warning }
import ./words

fn instant(frame_time: F64) -> Instant {
  Instant {
    seconds: if motion.is_reduced { 0.0 } else { frame_time / 1000.0 },
    rain: session.falling.map(crack => Rainfall(session.game, crack, depth: rain_clock.depth)),
    aimed: aim.current?.crack,
    forecast: aim.forecast,
  }
}

pub view Stage() {
  var size = (800.0, 600.0)
  live framing = fit(session.level.cave, @size.0, @size.1)
  live scenery = Scene(session.game)

  fn measure(stage: HTMLElement) { @size = (F64(stage.client_width), F64(stage.client_height)) }

  fn follow_size(stage: HTMLElement) {
    measure(stage)
    ResizeObserver(_ => measure(stage)).observe(stage)
  }

  fn paint_backdrop() {
    pen = fresh_pen(document.element("canvas#backdrop"), @framing) else return
    draw_backdrop(pen, session.level.cave, @framing)
  }

  task follow_cave {
    restart on @size, session.level.id

    await next_draw()
    paint_backdrop()
  }

  fn animate(canvas: HTMLCanvasElement) {
    loop {
      now = await Window.next_frame()
      pen = fresh_pen(canvas, @framing) else return
      draw_scene(pen, @scenery, @framing, instant(now))
    }
  }

  <div class="stage" on.mount={follow_size(element)}>
    // A browser wipes every canvas when it resets its graphics.
    <canvas
      id="backdrop"
      aria-hidden="true"
      on.mount={element.on_contextrestored(_ => paint_backdrop())}
    ></canvas>
    <canvas
      id="cave"
      role="img"
      aria-label={words.describe(session.game)}
      on.mount={await animate(element)}
      on.pointerup={if event.touch { aim.choose_no_cloud() }}
    ></canvas>
    for at, crack in session.level.cave.cracks key at {
      <CloudButton number={at} crack={crack} framing={@framing}/>
    }
    if aim.forecast is some(at) and session.game.would_shut_bats_in(at) {
      <Warning crack={session.level.cave.cracks[at]} framing={@framing}/>
    }
  </div>
}

view CloudButton(number: Int, crack: Crack, framing: Frame) {
  corner = framing.to_pixels(cloud_over(crack).moved(-2.4, -2.1))

  <button
    class="cloud"
    aria-label="Rain {words.units(crack.units)} down crack {number + 1}"
    aria-disabled={session.outcome != :growing}
    style.left="{corner.x}px"
    style.top="{corner.y}px"
    style.width="{4.8 * framing.scale}px"
    style.height="{6.6 * framing.scale}px"
    on.click={play.press_cloud(number)}
    on.pointerenter={aim.point_at(number)}
    on.pointerleave={aim.point_away_from(number)}
    on.focus={aim.point_at(number)}
    on.blur={aim.point_away_from(number)}
  ></button>
}

view Warning(crack: Crack, framing: Frame) {
  banner = place_warning(crack, framing)

  <div
    class="warning"
    style.--x="{banner.x}px"
    style.--height="{banner.height}px"
    style.--tail="{banner.tail}px"
    style.top="{banner.top}px"
  >
    <p>{words.bat_warning}</p>
  </div>
}
