// The one walk over a cave's positions that tests use. It shares no code with the solver, since
// some of those tests check that.
import ../rules/cave { Cave }
import ../rules/game { Game }
import ./catalog { Level, levels }
import ./model { Model }

// Two positions with the same `stones` are one, whichever rains led to them.
pub trait Position {
  crack_count(self) -> Int
  play(edit self, crack: Int)
  stones(self) -> List<u8>
}

// Gives each position once, and those that take the fewest rains first. It only goes on from the
// ones that it's told to, so each test decides where play ends.
pub type Walk<P> { waiting: Deque<P>, seen: Set<List<u8>> }

pub fn walk_from<P: Position + Copy>(start: P) -> Walk<P> {
  var walk = Walk { waiting: Deque<P>(), seen: Set.of([start.stones()]) }
  walk.waiting.push_back(start)
  walk
}

pub fn Walk.next(edit self) -> P? { @waiting.pop_front() }

// Returns what each crack's rain leads to, even if the walk has been there before.
pub fn Walk.go_on_from<P: Position + Copy + Owned>(edit self, position: P) -> List<P> {
  var onward = List<P>()
  for crack in 0..position.crack_count() {
    var next = copy position
    next.play(crack)
    if @seen.add(next.stones()) { @waiting.push_back(next) }
    onward.push(next)
  }

  onward
}

pub Game is Position {
  fn crack_count(self) -> Int { @cave.cracks.size }
  fn stones(self) -> List<u8> { @deposits.map(units => u8(units)) }
  fn play(edit self, crack: Int) { @rain(crack) }
}

// The game and the plain model, given the same rains. The model alone tells positions apart.
pub data Pair { game: Game, model: Model }

pub fn Pair.new(level: Level) -> Pair { Pair { game: Game(level.cave), model: Model(level.id) } }

pub Pair is Position {
  fn crack_count(self) -> Int { @model.crack_count() }
  fn stones(self) -> List<u8> { @model.rows.flat_map(row => row) }

  fn play(edit self, crack: Int) {
    @game.rain(crack)
    @model.rain(crack)
  }
}

// The game of the fewest rains that shut the bats in.
pub fn find_burial(cave: Cave) -> Game {
  var walk = walk_from(Game(cave))
  while walk.next() is some(game) {
    match game.outcome() {
      :bats_shut_in => return game
      :growing => _ = walk.go_on_from(game)
      :won => {}
    }
  }

  panic("no rains shut the bats in")
}

test "a walk comes once to each position that any rains lead to, by the fewest of them" {
  cave = levels[0].cave
  var walk = walk_from(Game(cave)), walked = List<Game>()
  while walk.next() is some(game) {
    if game.moves.size < 5 { _ = walk.go_on_from(game) }
    walked.push(game)
  }

  // This tries every order of up to five rains down the three cracks, the shorter ones first.
  var fewest = Map<List<Size>, Int>()
  for count in 0..=5 {
    for order in 0..Int(3).pow(count) {
      var game = Game(cave)
      for at in 0..count { game.rain(order / Int(3).pow(at) % 3) }
      _ = fewest.get_or_insert(game.deposits, count)
    }
  }

  expect walked.size == fewest.size
  expect Map.of(walked, game => (game.deposits, Int(game.moves.size))) == fewest
}
