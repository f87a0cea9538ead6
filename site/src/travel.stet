// Which cave the player has chosen, the wait for a wild one, and the address that names it.
import router
import worker
import ./aim
import ./arrival
import ./caves/catalog { Level, levels }
import ./link { address, write_rains }
import ./place { Place, find_place }
import ./session
import ./wild/maker { make }
import ./wild/name { Name }

// A cave has ten seconds to open, and a slow phone may need most of those to make it.
const longest_download = 2s

pub var place = first_place()

// Until the chosen cave has been made, the session holds another, which mustn't be shown or played.
pub live is_waiting = @place.id() != session.level.id

// A link's game is kept only in the address. A rain saves it, and the address then drops it.
live rains_in_address: Text = if arrival.state is :rains_waiting(rains) {
  rains
} else if not @is_waiting and session.owner is :link(_) {
  write_rains(session.moves)
} else {
  ""
}

fn first_place() -> Place {
  if arrival.linked_cave() is some(name) { return :wild(name) }
  find_place(session.progress.current) else :numbered(0)
}

fn enter(level: Level) {
  aim.forget()
  session.enter(level)
}

pub fn go_to(chosen: Place) {
  @place = chosen
  arrival.note_cave_chosen()
  match chosen {
    :numbered(number) => enter(levels[number])
    :wild(_) if @is_waiting => session.finish_rain()
    :wild(_) => enter(session.level)
  }
}

// Offline or on a weak signal, the worker may never come.
fn load_worker() -> Bool {
  await race(
    () => await worker.run(() => true) else false,
    () => {
      await sleep(longest_download)
      false
    },
  )
}

// Only the download is timed, so that a worker that's slow to make a cave isn't given up on.
fn make_somewhere(name: Name) -> Level {
  if not await load_worker() { return make(name) }
  await worker.run(() => make(name)) else make(name)
}

// A later choice stops this, so a cave that's no longer wanted is never entered.
task make_wild_cave {
  run while @is_waiting
  restart on @place

  :wild(name) = @place else return
  enter(await make_somewhere(name))
  session.show_link()
}

task keep_address {
  restart on @place, @rains_in_address

  if @place is :wild(name) {
    router.replace(address(name, @rains_in_address))
  } else if router.query("wild") is not none {
    router.replace("/")
  }
}
