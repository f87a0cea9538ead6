// The chance in a wild cave. It's all in whole numbers, so every device throws the same.
import random
import ./name { Name }

pub type Dice { rng: random.Rng }

pub fn Dice.new(name: Name) -> Dice { Dice { rng: random.stream(name.number, Int(name.depth)) } }

// Of the generator's methods, this uses only those that promise the same results in later releases.
pub fn Dice.between(edit self, least: Int, most: Int) -> Int {
  require least <= most
  claim least <= result <= most

  least + @rng.below(most - least + 1)
}

pub fn Dice.one_in(edit self, count: Int) -> Bool { @between(1, count) == 1 }

pub fn Dice.pick<T: Copy>(edit self, items: [T]) -> T { items[@between(0, items.size - 1)] }

pub fn Dice.sample<T: Copy>(edit self, items: [T], count: Size) -> List<T> {
  @rng.sample(items, count)
}
