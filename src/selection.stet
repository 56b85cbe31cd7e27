// Picks one page out of millions of ids, as if they had been sorted.
//
// Their keys may come to gigabytes, and are slow to work out. So it holds only a sample of them,
// from which it takes a pivot just beyond the page. It splits the ids at that pivot, and goes on
// with the side that has the page. That works out fewer than two keys for each id.

// How many keys may be in memory at once.
pub type SampleSize = Int where 4 <= it <= 1 << 20

// Returns the ids that a sort would put at `from..to`. No two of them may have the same key.
// allow(may-not-terminate): the pivot isn't the least key, so both sides are smaller than the whole.
pub fn sorted_part<K: Ordered + Copy + Owned>(
  take ids: List<Int>,
  from: Size,
  to: Size,
  sample_size: SampleSize,
  key_of: fn(Int) -> K,
) -> List<Int> {
  require from <= to <= ids.size

  if from == to { return [] }
  if ids.size <= sample_size { return ids.sorted_by(key_of)[from..to] }

  pivot = choose_pivot(ids, from, sample_size, key_of)
  var early = List<Int>(), late = List<Int>()
  for id in take ids {
    if key_of(id) < pivot { early.push(id) } else { late.push(id) }
  }

  split = early.size
  sorted_part(early, min(from, split), min(to, split), sample_size, key_of)
    + sorted_part(late, max(from - split, 0), max(to - split, 0), sample_size, key_of)
}

// Returns a key that's likely to be near `rank`, on the side that has more ids. A poor guess only
// costs time.
fn choose_pivot<K: Ordered + Copy>(
  ids: [Int],
  rank: Size,
  sample_size: SampleSize,
  key_of: fn(Int) -> K,
) -> K {
  var sample = List.filled_by(sample_size, i => key_of(ids[i * ids.size / sample_size]))
  sample.sort()
  (expected, margin) = (rank * sample_size / ids.size, sample_size.ceil_div(32))
  sample[if expected < sample_size / 2 { expected + margin } else { expected - margin }]
}

test "it's that part of the sorted list" (keys: List<u8>, a: u8, b: u8) {
  ids = List.filled_by(keys.size, id => id)
  ends = [a % (ids.size + 1), b % (ids.size + 1)].sorted()
  expect sorted_part(ids, ends[0], ends[1], 4, id => (keys[id], id))
    == ids.sorted_by(id => keys[id])[ends[0]..ends[1]]
}

test "the pages of a long list make up its sorted order, whatever order it's in" {
  (step, sample_size) = (each(0, 1, 500, 389, 999), each(4, 5, 64))
  ids = List.filled_by(1000, id => id)
  var paged = List<Int>()
  for from in 0..1000 by 40 {
    paged.append(sorted_part(ids, from, from + 40, sample_size, id => (id * step % 1000, id)))
  }

  expect paged == ids.sorted_by(id => id * step % 1000)
}
