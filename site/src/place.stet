// Where a player can go: one of the twelve, or a wild cave that may not have been made yet.
import ./caves/catalog { levels }
import ./wild/maker
import ./wild/name { Name, read_id }

pub type LevelNumber = Int where 0 <= it < levels.size

pub type Place = numbered(LevelNumber) | wild(Name)

pub fn find_place(id: Str) -> Place? {
  claim if result is some(place) { place.id() == id }

  if levels.find_where(level => level.id == id) is some(number) { return :numbered(number) }
  :wild(try read_id(id))
}

pub fn Place.id(self) -> Text {
  match self {
    :numbered(number) => levels[number].id
    :wild(name) => name.id()
  }
}

pub fn Place.next(self) -> Place {
  match self {
    :numbered(number) if number + 1 < levels.size => :numbered(number + 1)
    :numbered(_) => :wild(Name(:shallow, 1))
    :wild(name) => :wild(name.next())
  }
}

pub data Heading { caption: Text, title: Text, lesson: Text }

pub fn Place.heading(self) -> Heading {
  match self {
    :numbered(number) => Heading {
      caption: "Cave {number + 1} of {levels.size}",
      title: levels[number].title,
      lesson: levels[number].lesson,
    }
    :wild(name) => Heading { caption: "Wild cave", title: name.title(), lesson: maker.lesson }
  }
}
