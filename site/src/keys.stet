// The keyboard's shortcuts.
import widgets/shortcuts { Command }
import ./session

pub type Request = rain(Int) | undo | restart | hint | choose | help

pub live commands = commands_for(session.level.cave.cracks.size)

fn commands_for(crack_count: Size) -> List<Command<Request>> {
  var all = List.filled_by(crack_count, at => Command {
    id: Request.rain(at),
    label: "Rain down crack {at + 1}",
    keys: "{at + 1}",
  })

  all.extend([
    Command { id: Request.undo, label: "Undo", keys: "u" },
    Command { id: Request.restart, label: "Restart", keys: "r" },
    Command { id: Request.hint, label: "Hint", keys: "h" },
    Command { id: Request.choose, label: "Caves", keys: "c" },
    Command { id: Request.help, label: "How to play", keys: "?" },
  ])
  all
}
