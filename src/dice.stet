// Random numbers that depend only on a seed, some names and a position. Nothing here has any state,
// which is why records come out the same in whatever order they're asked for.
import fnv
import splitmix

pub type Dice { key: u64 }

pub fn Dice.new(seed: Int) -> Dice { Dice { key: splitmix.mix(u64.wrap(seed)) } }

// Returns independent dice for one part of a definition. They go by its name and not by its place,
// so that adding a field to a definition leaves the other fields' values as they were.
pub fn Dice.named(self, name: Str) -> Dice { Dice { key: splitmix.mix(fnv.hash_64(name, @key)) } }

// Returns independent dice for one of several numbered uses.
pub fn Dice.numbered(self, number: Int) -> Dice { Dice { key: splitmix.mix(~@bits(number)) } }

// Returns the roll for this position, from 0 to `sides - 1`.
pub fn Dice.roll(self, position: Int, sides: Int) -> Int {
  require sides >= 1
  claim 0 <= result < sides

  Int(@bits(position) % u64(sides))
}

fn Dice.bits(self, position: Int) -> u64 {
  splitmix.mix(@key +% u64.wrap(position) *% splitmix.increment)
}

test "each side comes up about as often as the others" {
  dice = Dice(7).named("age")
  var counts = [0; 6]
  for position in 0..60_000 { counts[dice.roll(position, 6)] += 1 }
  expect counts.all(count => 9_600 < count < 10_400)
}

test "another seed or another name gives other rolls" {
  roll = Dice(1).named("a").roll(0, 1 << 50)
  expect Dice(2).named("a").roll(0, 1 << 50) != roll
  expect Dice(1).named("b").roll(0, 1 << 50) != roll
}
