// Picks one page out of millions of items, as if they had been sorted. It knows an item only by its
// place in the caller's list, and asks the caller for its key.
//
// The keys may come to gigabytes, and are slow to work out. So it holds only a sample of them, from
// which it takes one just before the page and one just after. It splits the places at those two,
// and goes on with whichever parts the page is in. That works out little more than one key for each
// place.

part proofs/selection

// An index into the caller's list. It has 32 bits to save memory, since there are millions.
pub type Place = u32

pub fn all_places(count: Size) -> List<Place> {
  claim result.size == count

  List.filled_by(count, index => Place(index))
}

// How many keys may be in memory at once.
pub type SampleSize = Int where 2 <= it <= 1 << 20

// Returns the places that a sort would put at `from..to`. A place's key is its head and then its
// tail, and no two may be the same. A tail is only worked out where the head doesn't settle things.
// allow(may-not-terminate): `low` and `high` go to different parts, so each part is smaller.
pub fn sorted_part<H: Ordered + Copy + Owned, T: Ordered + Copy + Owned>(
  take places: List<Place>,
  from: Int,
  to: Int,
  sample_size: SampleSize,
  head_of: fn(Place) -> H,
  tail_of: fn(Place) -> T,
) -> List<Place> {
  claim result.size == max(min(to, (old places).size) - max(from, 0), 0)
  claim are_ranked(old places, result, max(from, 0), (a, b) => is_before(a, b, head_of, tail_of))

  (start, end) = (max(from, 0), min(to, places.size))
  if start >= end { return [] }
  if places.size <= sample_size {
    places.sort_by(place => (head_of(place), tail_of(place)))
    proof sorting_ranks(old places, places, (a, b) => is_before(a, b, head_of, tail_of))
    return places[start..end]
  }

  (low, high) = keys_around(places, start, sample_size, place => (head_of(place), tail_of(place)))
  var early = List<Place>(), middle = List<Place>(), late = List<Place>()
  for at, place in take places {
    invariant is_permutation(early + middle + late, (old places)[..at])

    // The prover can find these three by itself, but they say why the parts are in order.
    invariant every it in early { is_below(it, low, head_of, tail_of) }
    invariant every it in middle {
      not is_below(it, low, head_of, tail_of) and is_below(it, high, head_of, tail_of)
    }

    invariant every it in late {
      not is_below(it, low, head_of, tail_of) and not is_below(it, high, head_of, tail_of)
    }

    head = head_of(place)
    if head < low.0 {
      early.push(place)
    } else if high.0 < head {
      late.push(place)
    } else {
      key = (head, tail_of(place))
      if key < low {
        early.push(place)
      } else if key < high {
        middle.push(place)
      } else {
        late.push(place)
      }
    }
  }

  (middle_at, late_at) = (early.size, early.size + middle.size)
  proof a_pivot_separates(early, middle + late, low, head_of, tail_of)
  proof a_pivot_separates(middle, late, high, head_of, tail_of)
  proof ranks_add_up(old places, early, middle, late, (a, b) => is_before(a, b, head_of, tail_of))
  sorted_part(early, start, end, sample_size, head_of, tail_of)
    + sorted_part(middle, start - middle_at, end - middle_at, sample_size, head_of, tail_of)
    + sorted_part(late, start - late_at, end - late_at, sample_size, head_of, tail_of)
}

// Returns two keys that the one at `rank` is likely to be between. A poor guess only costs time.
fn keys_around<K: Ordered + Copy>(
  places: [Place],
  rank: Size,
  sample_size: SampleSize,
  key_of: fn(Place) -> K,
) -> (K, K) {
  claim result.0 <= result.1

  var sample = List.filled_by(sample_size, i => key_of(places[i * places.size / sample_size]))
  sample.sort()
  (expected, margin) = (rank * sample_size / places.size, sample_size.ceil_div(32))
  (sample[max(expected - margin, 0)], sample[min(expected + margin, sample_size - 1)])
}

test "it's that part of the sorted list" (keys: List<u8>, a: u8, b: u8) {
  places = all_places(keys.size)
  ends = [a % (places.size + 1), b % (places.size + 1)].sorted()
  expect sorted_part(places, ends[0], ends[1], 2, place => keys[place], place => place)
    == places.sorted_by(place => keys[place])[ends[0]..ends[1]]
}

test "the pages of a long list make up its sorted order, whatever order it's in" {
  (step, sample_size) = (each(0, 1, 500, 389, 999), each(4, 5, 64))
  places = all_places(1000)
  var paged = List<Place>()
  for from in 0..1100 by 70 {
    paged.append(
      sorted_part(
        places,
        from,
        from + 70,
        sample_size,
        place => place * step % 1000,
        place => place,
      )
    )
  }

  expect paged == places.sorted_by(place => place * step % 1000)
}
