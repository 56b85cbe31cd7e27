// A generated list as a tester has changed it: some items are gone, and others follow the rest. Any
// item can be found without visiting those before it.

// `kept_before` has, for each gap in order, how many of the generated items before it are kept.
pub type Listing {
  pub readonly generated: Size,
  pub readonly gaps: ProofOnly<List<Int>>,
  kept_before: List<Int>,
  pub readonly added: List<Int>,
}
  claim are_ranks(@gaps, @generated) and @kept_before.size == @gaps.size
  claim every i in 0..@gaps.size { @kept_before[i] == @gaps[i] - i }

// An item is at some rank of the generated list, or else it's an added id.
pub type Entry = generated(Int) | added(Int)

// `gaps` has the ranks of the generated items that are gone, in order.
pub fn Listing.new(generated: Size, gaps: [Int], take added: List<Int>) -> Listing {
  require every gap in gaps { 0 <= gap < generated }
  require every i in 1..gaps.size { gaps[i - 1] < gaps[i] }
  claim result.generated == generated and result.gaps == gaps and result.added == old added

  kept_before = List.filled_by(gaps.size, i => gaps[i] - i)
  Listing { generated, gaps: proof_only(gaps), kept_before, added }
}

fn Listing.kept(self) -> Int {
  claim result == kept_below(@gaps, @generated).size

  proof each_gap_takes_one(@gaps, @generated, @generated, @gaps.size)
  @generated - @kept_before.size
}

pub fn Listing.size(self) -> Int {
  claim result == kept_below(@gaps, @generated).size + @added.size

  @kept() + @added.size
}

pub fn Listing.at(self, index: Int) -> Entry {
  require 0 <= index < @size()

  spec kept = kept_below(@gaps, @generated)
  claim match result {
    :generated(rank) => kept.get(index) == rank
    :added(id) => @added.get(index - kept.size) == id
  }

  if index >= @kept() { return :added(@added[index - @kept()]) }
  skipped = @kept_before.partition_point(before => before <= index)
  proof each_gap_takes_one(@gaps, @generated, index + skipped, skipped)
  proof a_kept_rank_follows_those_below_it(@gaps, @generated, index + skipped)
  :generated(index + skipped)
}

// The ranks below `end` that aren't gaps.
pub spec fn kept_below(gaps: [Int], end: Int) -> [Int] {
  range_list(0, end).filter(rank => not gaps.has(rank))
}

spec fn are_ranks(gaps: [Int], generated: Int) -> Bool {
  (every gap in gaps { 0 <= gap < generated }) and every j in 0..gaps.size {
    every i in 0..j { gaps[i] < gaps[j] }
  }
}

// `skipped` is how many gaps are below `end`.
proof fn each_gap_takes_one(gaps: [Int], generated: Int, end: Int, skipped: Int) {
  require are_ranks(gaps, generated), end >= 0, 0 <= skipped <= gaps.size
  require every i in 0..gaps.size { (gaps[i] < end) == (i < skipped) }
  claim kept_below(gaps, end).size == end - skipped
  decreases end

  if end > 0 {
    is_gap = skipped > 0 and gaps[skipped - 1] == end - 1
    each_gap_takes_one(gaps, generated, end - 1, if is_gap { skipped - 1 } else { skipped })
  }
}

proof fn a_kept_rank_follows_those_below_it(gaps: [Int], end: Int, rank: Int) {
  require 0 <= rank < end, not gaps.has(rank)
  claim kept_below(gaps, end).get(kept_below(gaps, rank).size) == rank
  decreases end

  if rank < end - 1 { a_kept_rank_follows_those_below_it(gaps, end - 1, rank) }
}

test "it's the generated list without its gaps, and then what was added" (
  is_gone: List<Bool>,
  added: List<Int>,
) {
  var gaps = List<Int>(), expected = List<Entry>()
  for rank, gone in is_gone {
    if gone { gaps.push(rank) } else { expected.push(:generated(rank)) }
  }

  for id in added { expected.push(:added(id)) }
  listing = Listing(is_gone.size, gaps, added)
  expect List.filled_by(listing.size(), index => listing.at(index)) == expected
}
