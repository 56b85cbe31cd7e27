// A choice among options, some of which are likelier than others.
import ./dice { Dice }

pub type Weight = Int where 0 <= it <= 1_000_000_000

// Each option owns as many rolls as its weight. `ends[i]` is the first roll after option i's.
pub type Weights { ends: List<Int> }
  claim @ends.size >= 1 and @ends[@ends.size - 1] >= 1

pub fn Weights.new(weights: [Weight]) -> Weights {
  require weights.any(weight => weight > 0)
  claim result.size() == weights.size
  claim every option in 0..weights.size { result.weight_of(option) == weights[option] }

  var ends = List<Int>(), total = 0
  for at, weight in weights {
    invariant total >= 0 and every i in 0..at { weights[i] <= total }

    total += weight
    ends.push(total)
  }

  Weights { ends }
}

pub fn Weights.size(self) -> Size { @ends.size }

pub fn Weights.are_equal(self) -> Bool {
  every i in 1..@ends.size { @ends[i] - @ends[i - 1] == @ends[0] }
}

pub spec fn Weights.weight_of(self, option: Int) -> Int {
  (@ends.get(option) else 0) - (@ends.get(option - 1) else 0)
}

// Returns the position of an option.
pub fn Weights.draw(self, dice: Dice, position: Int) -> Int {
  claim never panics
  claim 0 <= result < @size() and @weight_of(result) > 0

  roll = dice.roll(position, @ends[@ends.size - 1])
  @ends.partition_point(end => end <= roll)
}

test "options come up in proportion to their weights" {
  weights = Weights([7, 0, 2, 1])
  var counts = [0; 4]
  for position in 0..100_000 { counts[weights.draw(Dice(3), position)] += 1 }
  expect (counts[0] - 70_000).abs() < 600 and counts[1] == 0
  expect (counts[2] - 20_000).abs() < 600 and (counts[3] - 10_000).abs() < 600
}
