// A shuffle of the numbers from 0 to size - 1 that stores nothing. It tells in constant time where
// any number goes, and where any number came from.
//
// It's the swap-or-not shuffle of Hoang, Morris and Rogaway. Each round pairs the numbers up, and
// tosses a coin for each pair to decide whether the two trade places.
import ./dice { Dice }

// After this many, one pair of neighbors in 16 million has had the same tosses throughout.
const rounds = 24

pub data Shuffle { size: Int, dice: Dice } where size >= 0

pub fn Shuffle.forward(self, number: Int) -> Int {
  require 0 <= number < @size
  claim never panics
  claim 0 <= result < @size and result == @place_of(number)

  var place = number
  for round in 0..rounds { place = @trade(round, place) }

  place
}

pub fn Shuffle.backward(self, place: Int) -> Int {
  require 0 <= place < @size
  claim never panics
  claim 0 <= result < @size and @place_of(result) == place

  var number = place
  for round in reverse 0..rounds {
    invariant 0 <= number < @size and @rounds_from(round, number) == place

    proof trade_undoes_itself(self, round, number)
    number = @trade(round, number)
  }

  number
}

// A round undoes itself, since both numbers of a pair see the same toss.
fn Shuffle.trade(self, round: Int, number: Int) -> Int {
  require 0 <= number < @size
  claim 0 <= result < @size

  dice = @dice.numbered(round)
  pivot = dice.roll(-1, @size)
  partner = if pivot >= number { pivot - number } else { pivot - number + @size }
  if dice.roll(max(number, partner), 2) == 1 { partner } else { number }
}

pub spec fn Shuffle.place_of(self, number: Int) -> Int { @rounds_from(0, number) }

// Where the rounds from this one on take a number.
spec fn Shuffle.rounds_from(self, round: Int, number: Int) -> Int {
  decreases rounds - round

  if not 0 <= round < rounds or not 0 <= number < @size { return number }
  @rounds_from(round + 1, @trade(round, number))
}

proof fn trade_undoes_itself(shuffle: Shuffle, round: Int, number: Int) {
  require 0 <= number < shuffle.size
  claim shuffle.trade(round, shuffle.trade(round, number)) == number
}

pub proof fn no_place_is_shared(shuffle: Shuffle, a: Int, b: Int) {
  require 0 <= a < shuffle.size, 0 <= b < shuffle.size
  claim if shuffle.place_of(a) == shuffle.place_of(b) { a == b }

  stay_apart(shuffle, 0, a, b)
}

proof fn stay_apart(shuffle: Shuffle, round: Int, a: Int, b: Int) {
  require 0 <= round <= rounds, 0 <= a < shuffle.size, 0 <= b < shuffle.size
  claim if shuffle.rounds_from(round, a) == shuffle.rounds_from(round, b) { a == b }
  decreases rounds - round

  if round < rounds {
    // A round can be undone, so it can't send two numbers to one place.
    trade_undoes_itself(shuffle, round, a)
    trade_undoes_itself(shuffle, round, b)  // The same goes for the other number.
    stay_apart(shuffle, round + 1, shuffle.trade(round, a), shuffle.trade(round, b))
  }
}

test "every number gets a place of its own, and can be found from it" (seed: Int, size: u8) {
  shuffle = Shuffle { size, dice: Dice(seed) }
  places = List.filled_by(size, number => shuffle.forward(number))
  expect places.sorted() == List.filled_by(size, number => number)
  for number, place in places { expect shuffle.backward(place) == number }
}

test "neighbors are scattered, however large the shuffle is" {
  size = each(1_000_000, Int.max_value())
  shuffle = Shuffle { size, dice: Dice(1) }
  var tenths = [0; 10], rises = 0
  for number in 0..10_000 {
    place = shuffle.forward(number)
    expect shuffle.backward(place) == number
    tenths[place / size.ceil_div(10)] += 1
    if shuffle.forward(number + 1) > place { rises += 1 }
  }

  expect tenths.all(count => 880 < count < 1120) and 4800 < rises < 5200
}
