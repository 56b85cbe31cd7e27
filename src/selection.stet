// Picks one page out of millions of ids, as if they had been sorted.
//
// Their keys may come to gigabytes, and are slow to work out. So it holds only a sample of them,
// from which it takes one just before the page and one just after. It splits the ids at those two,
// and goes on with whichever parts the page is in. That works out little more than one key for each
// id.

part proofs/selection

// How many keys may be in memory at once.
pub type SampleSize = Int where 2 <= it <= 1 << 20

// Returns the ids that a sort would put at `from..to`. An id's key is its head and then its tail,
// and no two may be the same. A tail is only worked out where the head doesn't settle things.
// allow(may-not-terminate): `low` and `high` go to different parts, so each part is smaller.
pub fn sorted_part<H: Ordered + Copy + Owned, T: Ordered + Copy + Owned>(
  take ids: List<Int>,
  from: Int,
  to: Int,
  sample_size: SampleSize,
  head_of: fn(Int) -> H,
  tail_of: fn(Int) -> T,
) -> List<Int> {
  claim result.size == max(min(to, (old ids).size) - max(from, 0), 0)
  claim are_ranked(old ids, result, max(from, 0), (a, b) => is_before(a, b, head_of, tail_of))

  (start, end) = (max(from, 0), min(to, ids.size))
  if start >= end { return [] }
  if ids.size <= sample_size {
    ids.sort_by(id => (head_of(id), tail_of(id)))
    proof sorting_ranks(old ids, ids, (a, b) => is_before(a, b, head_of, tail_of))
    return ids[start..end]
  }

  (low, high) = keys_around(ids, start, sample_size, id => (head_of(id), tail_of(id)))
  var early = List<Int>(), middle = List<Int>(), late = List<Int>()
  for at, id in take ids {
    invariant is_permutation(early + middle + late, (old ids)[..at])

    // The prover can find these three by itself, but they say why the parts are in order.
    invariant every it in early { is_below(it, low, head_of, tail_of) }
    invariant every it in middle {
      not is_below(it, low, head_of, tail_of) and is_below(it, high, head_of, tail_of)
    }

    invariant every it in late {
      not is_below(it, low, head_of, tail_of) and not is_below(it, high, head_of, tail_of)
    }

    head = head_of(id)
    if head < low.0 {
      early.push(id)
    } else if high.0 < head {
      late.push(id)
    } else {
      key = (head, tail_of(id))
      if key < low { early.push(id) } else if key < high { middle.push(id) } else { late.push(id) }
    }
  }

  (middle_at, late_at) = (early.size, early.size + middle.size)
  proof a_pivot_separates(early, middle + late, low, head_of, tail_of)
  proof a_pivot_separates(middle, late, high, head_of, tail_of)
  proof ranks_add_up(old ids, early, middle, late, (a, b) => is_before(a, b, head_of, tail_of))
  sorted_part(early, start, end, sample_size, head_of, tail_of)
    + sorted_part(middle, start - middle_at, end - middle_at, sample_size, head_of, tail_of)
    + sorted_part(late, start - late_at, end - late_at, sample_size, head_of, tail_of)
}

// Returns two keys that the one at `rank` is likely to be between. A poor guess only costs time.
fn keys_around<K: Ordered + Copy>(
  ids: [Int],
  rank: Size,
  sample_size: SampleSize,
  key_of: fn(Int) -> K,
) -> (K, K) {
  claim result.0 <= result.1

  var sample = List.filled_by(sample_size, i => key_of(ids[i * ids.size / sample_size]))
  sample.sort()
  (expected, margin) = (rank * sample_size / ids.size, sample_size.ceil_div(32))
  (sample[max(expected - margin, 0)], sample[min(expected + margin, sample_size - 1)])
}

test "it's that part of the sorted list" (keys: List<u8>, a: u8, b: u8) {
  ids = List.filled_by(keys.size, id => id)
  ends = [a % (ids.size + 1), b % (ids.size + 1)].sorted()
  expect sorted_part(ids, ends[0], ends[1], 2, id => keys[id], id => id)
    == ids.sorted_by(id => keys[id])[ends[0]..ends[1]]
}

test "the pages of a long list make up its sorted order, whatever order it's in" {
  (step, sample_size) = (each(0, 1, 500, 389, 999), each(4, 5, 64))
  ids = List.filled_by(1000, id => id)
  var paged = List<Int>()
  for from in 0..1100 by 70 {
    paged.append(sorted_part(ids, from, from + 70, sample_size, id => id * step % 1000, id => id))
  }

  expect paged == ids.sorted_by(id => id * step % 1000)
}
