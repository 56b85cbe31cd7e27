// A shuffle of the numbers from 0 to size - 1 that stores nothing. It tells in constant time where
// any number goes, and where any number came from.
//
// It's the swap-or-not shuffle of Hoang, Morris and Rogaway. Each round pairs the numbers up, and
// tosses a coin for each pair to decide whether the two trade places.
import ./dice { Dice }

// After this many, one pair of neighbors in 16 million has had the same tosses throughout.
const rounds = 24

pub data Shuffle { size: Int, dice: Dice } where size >= 0

pub fn Shuffle.forward(self, number: Int) -> Int {
  require 0 <= number < @size

  var place = number
  for round in 0..rounds { place = @trade(round, place) }
  place
}

// Undoes `forward`.
pub fn Shuffle.backward(self, place: Int) -> Int {
  require 0 <= place < @size

  var number = place
  for round in reverse 0..rounds { number = @trade(round, number) }
  number
}

// A round undoes itself, since both numbers of a pair see the same toss.
fn Shuffle.trade(self, round: Int, number: Int) -> Int {
  require 0 <= number < @size

  dice = @dice.numbered(round)
  pivot = dice.roll(-1, @size)
  partner = if pivot >= number { pivot - number } else { pivot - number + @size }
  if dice.roll(max(number, partner), 2) == 1 { partner } else { number }
}

test "every number gets a place of its own, and can be found from it" (seed: Int, size: u8) {
  shuffle = Shuffle { size, dice: Dice(seed) }
  places = List.filled_by(size, number => shuffle.forward(number))
  expect places.sorted() == List.filled_by(size, number => number)
  for number, place in places { expect shuffle.backward(place) == number }
}

test "neighbors are scattered, however large the shuffle is" {
  size = each(1_000_000, Int.max_value())
  shuffle = Shuffle { size, dice: Dice(1) }
  var tenths = [0; 10], rises = 0
  for number in 0..10_000 {
    place = shuffle.forward(number)
    expect shuffle.backward(place) == number
    tenths[place / size.ceil_div(10)] += 1
    if shuffle.forward(number + 1) > place { rises += 1 }
  }

  expect tenths.all(count => 880 < count < 1120) and 4800 < rises < 5200
}
