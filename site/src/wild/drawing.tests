// Writes a cave as a survey, which the plain model can play and a person can look at.
import ../rules/cave { Cave, Cell }

pub fn survey_of(cave: Cave) -> Text {
  var rows = List.filled_by(cave.height, y => {
    List.filled_by(cave.width, x => if cave.hollow.has(Cell { x, y }) { u8('.') } else { '#' })
  })

  rows[cave.roost.y][cave.roost.x] = '*'
  rows[cave.mouth.y][cave.mouth.x] = '@'
  names = cave.junctions.map(it => it.name) + ["river"]
  var legend = List<Text>()
  for at, crack in cave.cracks {
    rows[0][crack.x] = '1' + u8(at)
    legend.push("{at + 1} rains {crack.units} on {names[crack.to]}")
  }

  for junction in cave.junctions {
    (name, first, second) = (junction.name, names[junction.first], names[junction.second])
    match junction.feature {
      :fork(cell) => {
        rows[cell.y][cell.x] = name[0]
        legend.push("{name} forks to {first} and {second}")
      }
      :formation(stone) => {
        rows[stone.top - 1][stone.x] = name[0]
        for grown in 0..stone.head_start {
          rows[stone.top + grown][stone.x] = 'v'
          rows[stone.floor() - 1 - grown][stone.x] = '^'
        }

        legend.push(
          "{name} drips to {first} then {second}{if stone.is_marked { " marked" } else { "" }}"
        )
      }
    }
  }

  "{rows.map(row => row.utf8_lossy()).join("\n")}\n\n{legend.join("\n")}\n"
}
