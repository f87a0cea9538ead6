// A second, plain version of the rules. It plays on the characters of a survey, and shares no code
// with the real one.
import ../rules/game { Outcome }
import ../wild/drawing { survey_of }
import ../wild/maker { make }
import ../wild/name { read_id }

const files = embed "../caves/"

pub type Model {
  pub readonly rows: List<List<u8>>,
  pub readonly legend: List<List<Text>>,
  pub readonly kept: Int = 0,
  pub readonly drained: Int = 0,
}

// One of the twelve has its survey in the file that's named for its id.
fn survey_for(id: Str) -> Text {
  if read_id(id) is some(name) { return survey_of(make(name).cave) }
  (_, bytes) = files.first_where(((name, _)) => name == "{id}.txt") else panic("no such cave")
  bytes.utf8_lossy()
}

pub fn Model.new(id: Str) -> Model {
  survey = survey_for(id)
  var model = Model { rows: [], legend: [] }
  for line in survey.lines() {
    if line.has('#') { model.rows.push(line.bytes) }
    if line.has(' ') {
      model.legend.push(line.split(' ').list().map(word => "{word}"))
    }
  }

  model
}

pub fn Model.crack_count(self) -> Int { @legend.count(words => words[1] == "rains") }

pub fn Model.find(self, symbol: u8) -> (Int, Int) {
  for y, row in @rows {
    if row.find(symbol) is some(x) { return (x, y) }
  }

  panic("that isn't on the map")
}

pub fn Model.is_open(self, x: Int, y: Int) -> Bool { y >= 0 and @rows[y][x] is '.' | '*' | '@' }

// The rows between a spike and its mound.
pub fn Model.gap(self, name: u8) -> List<Int> {
  (x, root) = @find(name)
  var gap = List<Int>(), y = root + 1
  while @rows[y][x] != '#' {
    if @is_open(x, y) { gap.push(y) }
    y += 1
  }

  gap
}

// Keeps a list of where each single unit is, and moves them on a line of the legend at a time.
pub fn Model.rain(edit self, crack: Int) {
  before = copy self
  source = before.legend[crack]
  var units = List.filled(source[2].to_int() else panic("not a number"), source[4])
  for words in before.legend {
    name = words[0]
    count = units.count(place => place == name)
    units.retain(place => place != name)
    for unit in 0..count {
      gap = before.gap(name[0])
      if words[1] == "forks" {
        units.push(words[if unit % 2 == 0 { 3 } else { 5 }])
      } else if gap.is_empty() {
        units.push(words[5])
      } else if unit > 0 {
        units.push(words[3])
      } else {
        x = before.find(name[0]).0
        @rows[gap[0]][x] = 'v'
        @rows[gap[gap.size - 1]][x] = '^'
        @kept += 1
      }
    }
  }

  @drained += units.count(place => place == "river")
}

// How many cells the bats' shortest way out has, if there is one.
pub fn Model.way_length(self) -> Int? {
  var unvisited = copy self, edge: List<(Int, Int)> = [@find('*')], length = 1
  while not edge.is_empty() {
    var beyond = List<(Int, Int)>()
    for (x, y) in edge {
      if not unvisited.is_open(x, y) { continue }
      if @rows[y][x] == '@' { return length }
      unvisited.rows[y][x] = '#'
      beyond.extend([(x - 1, y), (x + 1, y), (x, y - 1), (x, y + 1)])
    }

    edge = beyond
    length += 1
  }

  none
}

// For each golden spike, whether it's a column.
pub fn Model.goals(self) -> List<Bool> {
  @legend.filter(words => words.has("marked")).map(words => @gap(words[0][0]).is_empty())
}

pub fn Model.outcome(self) -> Outcome {
  if @way_length() is none { return :bats_shut_in }
  if @goals().has(false) { :growing } else { :won }
}

pub fn play_model(id: Str, moves: [Int]) -> Model {
  var model = Model(id)
  for crack in moves { model.rain(crack) }
  model
}
