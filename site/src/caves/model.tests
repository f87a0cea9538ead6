// A second, plain version of the rules. It plays on the characters of a survey, and shares no code
// with the real one.
import ../rules/game { Outcome }

pub type Model { rows: List<List<u8>>, legend: List<List<Text>>, pub readonly drained: Int = 0 }

pub fn Model.new(survey: Str) -> Model {
  var model = Model { rows: [], legend: [] }
  for line in survey.lines() {
    if line.has('#') { model.rows.push(line.bytes) }
    if line.has(' ') {
      model.legend.push(line.split(' ').list().map(word => "{word}"))
    }
  }

  model
}

fn Model.find(self, symbol: u8) -> (Int, Int) {
  for y, row in @rows {
    if row.find(symbol) is some(x) { return (x, y) }
  }

  panic("that isn't on the map")
}

pub fn Model.is_open(self, x: Int, y: Int) -> Bool { y >= 0 and @rows[y][x] is '.' | '*' | '@' }

// The rows between a spike and its mound.
fn Model.gap(self, name: u8) -> List<Int> {
  (x, root) = @find(name)
  var gap = List<Int>(), y = root + 1
  while @rows[y][x] != '#' {
    if @is_open(x, y) { gap.push(y) }
    y += 1
  }

  gap
}

// Keeps a list of where each single unit is, and moves them on a line of the legend at a time.
pub fn Model.rain(edit self, crack: Int) {
  before = copy self
  source = before.legend[crack]
  var units = List.filled(source[2].to_int() else panic("not a number"), source[4])
  for words in before.legend {
    name = words[0]
    count = units.count(place => place == name)
    units.retain(place => place != name)
    for unit in 0..count {
      gap = before.gap(name[0])
      if words[1] == "forks" {
        units.push(words[if unit % 2 == 0 { 3 } else { 5 }])
      } else if gap.is_empty() {
        units.push(words[5])
      } else if unit > 0 {
        units.push(words[3])
      } else {
        x = before.find(name[0]).0
        @rows[gap[0]][x] = 'v'
        @rows[gap[gap.size - 1]][x] = '^'
      }
    }
  }

  @drained += units.count(place => place == "river")
}

pub fn Model.outcome(self) -> Outcome {
  var reached = Set<(Int, Int)>(), stack: List<(Int, Int)> = [@find('*')]
  while stack.pop() is some((x, y)) {
    if @is_open(x, y) and reached.add((x, y)) {
      stack.extend([(x - 1, y), (x + 1, y), (x, y - 1), (x, y + 1)])
    }
  }

  if not reached.has(@find('@')) { return :bats_shut_in }
  is_done = @legend.all(words => not words.has("marked") or @gap(words[0][0]).is_empty())
  if is_done { :won } else { :growing }
}
