// A generated list as a tester has changed it: some items are gone, and others follow the rest. Any
// item can be found without visiting those before it.

// `kept_before` has, for each gap in order, how many of the generated items before it are kept.
pub type Listing { generated: Size, kept_before: List<Int>, added: List<Int> }

// An item is at some rank of the generated list, or else it's an added id.
pub type Entry = generated(Int) | added(Int)

// `gaps` has the ranks of the generated items that are gone, in order.
pub fn Listing.new(generated: Size, gaps: [Int], take added: List<Int>) -> Listing {
  require every gap in gaps { 0 <= gap < generated }
  require every i in 1..gaps.size { gaps[i - 1] < gaps[i] }

  Listing { generated, kept_before: List.filled_by(gaps.size, i => gaps[i] - i), added }
}

fn Listing.kept(self) -> Int { @generated - @kept_before.size }

pub fn Listing.size(self) -> Int { @kept() + @added.size }

pub fn Listing.at(self, index: Int) -> Entry {
  require 0 <= index < @size()

  if index >= @kept() { return :added(@added[index - @kept()]) }
  :generated(index + @kept_before.partition_point(kept => kept <= index))
}

test "it's the generated list without its gaps, and then what was added" (
  is_gone: List<Bool>,
  added: List<Int>,
) {
  var gaps = List<Int>(), expected = List<Entry>()
  for rank, gone in is_gone {
    if gone { gaps.push(rank) } else { expected.push(:generated(rank)) }
  }

  for id in added { expected.push(:added(id)) }
  listing = Listing(is_gone.size, gaps, added)
  expect List.filled_by(listing.size(), index => listing.at(index)) == expected
}
