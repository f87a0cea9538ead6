// Reads a cave from its survey, which is a map, a blank line, and a line for each crack or
// junction.
//
// On the map, `.` is air, `v` is a spike, `^` is a mound, `*` is the bats' roost and `@` is the
// cave's mouth. All else is rock. A digit marks a crack, and a letter marks a fork or the rock that
// a spike hangs from. The lines below the map go from upstream to downstream:
//
//     1 rains 3 on Y
//     Y forks to A and B
//     A drips to B then river marked
//
// There A overflows to B until it's a column, and then diverts to the river.
import ./cave { Cave, Cell, Crack, Feature, Formation, Junction, runs_downhill }

pub type BadSurvey =
  | not_on_map(Text)
  | unknown_name(Text)
  | bad_line(Text)
  | misshapen(Text)
  | uphill

pub fn read_cave(survey: Str) -> Cave {
  (map, legend) = survey.cut_text("\n\n")
  rows = map.lines()
  lines = (legend else "").lines()
  junction_lines = lines.filter(line => not is_crack(line))
  names = junction_lines.map(line => line.cut(' ').0)
  cracks = lines.filter(line => is_crack(line)).map(line => read_crack(line, rows, names))
  junctions = junction_lines.map(line => read_junction(line, rows, names))
  (roost, mouth) = (locate(rows, "*"), locate(rows, "@"))
  if not runs_downhill(cracks, junctions) { fail BadSurvey.uphill }

  Cave {
    width: rows[0].size,
    height: rows.size,
    hollow: hollow_cells(rows),
    roost,
    mouth,
    cracks,
    junctions,
  }
}

fn is_crack(line: Str) -> Bool { line.contains(" rains ") }

fn is_hollow(symbol: u8) -> Bool { symbol is '.' | 'v' | '^' | '*' | '@' }

fn hollow_cells(rows: [Str]) -> Set<Cell> {
  var cells = Set<Cell>()
  for y, row in rows {
    for x, symbol in row.bytes {
      if is_hollow(symbol) { cells.add(Cell { x, y }) }
    }
  }

  cells
}

fn locate(rows: [Str], symbol: Str) -> Cell {
  for y, row in rows {
    if row.find_bytes(symbol) is some(x) { return Cell { x, y } }
  }

  fail BadSurvey.not_on_map(symbol)
}

fn number_of(name: Str, names: [Str]) -> Size {
  if name == "river" { return names.size }
  names.find(name) else fail BadSurvey.unknown_name(name)
}

fn read_crack(line: Str, rows: [Str], names: [Str]) -> Crack {
  [name, "rains", amount, "on", to] = line.split(' ').list() else fail BadSurvey.bad_line(line)
  number = amount.to_int() else fail BadSurvey.bad_line(line)
  units = Size.of(number) else fail BadSurvey.bad_line(line)
  Crack { x: locate(rows, name).x, units, to: number_of(to, names) }
}

fn read_junction(line: Str, rows: [Str], names: [Str]) -> Junction {
  [name, verb, "to", first, _, second, ..] =
    line.split(' ').list() else fail BadSurvey.bad_line(line)
  feature: Feature = match verb {
    "forks" => :fork(locate(rows, name))
    "drips" => :formation(read_formation(name, rows, line.ends_with(" marked")))
    else => fail BadSurvey.bad_line(line)
  }

  Junction { name, feature, first: number_of(first, names), second: number_of(second, names) }
}

fn read_formation(name: Str, rows: [Str], is_marked: Bool) -> Formation {
  root = locate(rows, name)
  var drawn = List<u8>()
  for row in rows[root.y + 1..] {
    symbol = row.bytes.get(root.x) else fail BadSurvey.misshapen(name)
    if not is_hollow(symbol) { break }
    drawn.push(symbol)
  }

  half_height = drawn.size / 2
  head_start = drawn.count(symbol => symbol == 'v')
  if head_start >= half_height { fail BadSurvey.misshapen(name) }
  expected = "v".repeat(head_start) + "..".repeat(half_height - head_start) + "^".repeat(head_start)
  if drawn != expected.bytes { fail BadSurvey.misshapen(name) }

  Formation { x: root.x, top: root.y + 1, half_height, head_start, is_marked }
}
