// What a wild cave is called, and all that's known of it before it's made.

// Each pair is the least and the most that a cave of this depth has.
pub table Depth | title: Str | tiers: Int | cracks: (Int, Int) | golden: (Int, Int)
    | par: (Int, Int) {
  shallow | "Shallow" | 2 | (3, 3) | (2, 2) | (4, 6)
  deep    | "Deep"    | 3 | (4, 4) | (3, 3) | (7, 9)
  abyss   | "Abyss"   | 3 | (4, 5) | (3, 4) | (10, 14)
}

pub const last_number = 999

pub type Number = Int where 1 <= it <= last_number

pub data Name { depth: Depth, number: Number }

pub fn Name.new(depth: Depth, number: Number) -> Name { Name { depth, number } }

// Links and saved progress name a cave by this.
pub fn Name.id(self) -> Text { "{@depth.name}-{@number}" }

pub fn Name.title(self) -> Text { "{@depth.title} {@number}" }

// The name settles the par, and the cave is made to fit. So a list of standings needs no caves.
pub fn Name.par(self) -> Int {
  claim @depth.par.0 <= result <= @depth.par.1

  (least, most) = @depth.par
  shuffled = @number * @number * 619 % 1009
  least + shuffled % (most - least + 1)
}

pub fn Name.next(self) -> Name {
  claim result.depth == @depth
  claim result.number == if @number == 999 { 1 } else { @number + 1 }

  Name(@depth, @number % last_number + 1)
}

// Every cave of a depth, in order.
pub fn names_at(depth: Depth) -> List<Name> {
  claim result.size == 999
  claim every at, name in result { name.depth == depth and name.number == at + 1 }
  claim every name: Name { result.has(name) == (name.depth == depth) }

  names = List.filled_by(last_number, at => Name(depth, at + 1))
  prove every name: Name { name.depth != depth or names[name.number - 1] == name }
  names
}

// Reads a number that someone has typed.
pub fn read_number(typed: Str) -> Number? { Number.of(try typed.trim().parse_digits(10)) }

// Each cave has just one spelling, so that it can't be saved under two.
pub fn read_id(id: Str) -> Name? {
  claim if result is some(name) { name.id() == id }

  (depth, number) = id.cut('-')
  name = Name(try Depth.from_name(depth), try read_number(try number))
  if name.id() == id { name } else { none }
}
