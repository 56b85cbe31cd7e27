// Where a sort puts each place, and why splitting the places doesn't change that.
part of selection

pub spec fn is_before<H: Ordered + Exact, T: Ordered + Exact>(
  a: Place,
  b: Place,
  head_of: fn(Place) -> H,
  tail_of: fn(Place) -> T,
) -> Bool {
  (head_of(a), tail_of(a)) < (head_of(b), tail_of(b))
}

// Whether a sort may put `place` at `rank`. If no keys tie, exactly that many places are before it.
pub spec fn has_rank(
  places: [Place],
  place: Place,
  rank: Int,
  precedes: fn(Place, Place) -> Bool,
) -> Bool {
  places.has(place)
    and places.count(other => precedes(other, place)) <= rank
    and rank < places.count(other => not precedes(place, other))
}

pub spec fn are_ranked(
  places: [Place],
  part: [Place],
  first_rank: Int,
  precedes: fn(Place, Place) -> Bool,
) -> Bool {
  every i, place in part { has_rank(places, place, first_rank + i, precedes) }
}

proof fn sorting_ranks(places: [Place], sorted: [Place], precedes: fn(Place, Place) -> Bool) {
  require is_permutation(sorted, places)
  require sorted.sorted(precedes), every place in sorted { not precedes(place, place) }
  claim every i, place in sorted { has_rank(places, place, i, precedes) } by {
    prove sorted[i..].count(other => precedes(other, place)) == 0
    prove sorted[..i + 1].count(other => not precedes(place, other)) == i + 1
  }
}

spec fn are_all_before(
  first: [Place],
  second: [Place],
  precedes: fn(Place, Place) -> Bool,
) -> Bool {
  every a in first {
    every b in second { precedes(a, b) and not precedes(b, a) }
  }
}

spec fn keeps_ranks(
  whole: [Place],
  part: [Place],
  skipped: Int,
  precedes: fn(Place, Place) -> Bool,
) -> Bool {
  every place in part {
    every rank in 0..part.size {
      if has_rank(part, place, rank, precedes) { has_rank(whole, place, skipped + rank, precedes) }
    }
  }
}

proof fn a_part_keeps_its_ranks(
  whole: [Place],
  before: [Place],
  part: [Place],
  after: [Place],
  precedes: fn(Place, Place) -> Bool,
) {
  require is_permutation(before + part + after, whole)
  require are_all_before(before, part, precedes), are_all_before(part, after, precedes)
  claim keeps_ranks(whole, part, before.size, precedes)

  prove every place in part {
    whole.count(other => precedes(other, place))
      == before.size + part.count(other => precedes(other, place))
  } by {
    counts_add_up(whole, before, part, after, other => precedes(other, place))
  }

  prove every place in part {
    whole.count(other => not precedes(place, other))
      == before.size + part.count(other => not precedes(place, other))
  } by {
    counts_add_up(whole, before, part, after, other => not precedes(place, other))
  }
}

proof fn ranks_add_up(
  whole: [Place],
  early: [Place],
  middle: [Place],
  late: [Place],
  precedes: fn(Place, Place) -> Bool,
) {
  require is_permutation(early + middle + late, whole)
  require are_all_before(early, middle + late, precedes), are_all_before(middle, late, precedes)
  claim keeps_ranks(whole, early, 0, precedes)
  claim keeps_ranks(whole, middle, early.size, precedes)
  claim keeps_ranks(whole, late, early.size + middle.size, precedes)

  a_part_keeps_its_ranks(whole, [], early, middle + late, precedes)
  a_part_keeps_its_ranks(whole, early, middle, late, precedes)
  a_part_keeps_its_ranks(whole, early + middle, late, [], precedes)
}

proof fn a_pivot_separates<H: Ordered + Exact, T: Ordered + Exact>(
  first: [Place],
  second: [Place],
  pivot: (H, T),
  head_of: fn(Place) -> H,
  tail_of: fn(Place) -> T,
) {
  require every place in first { is_below(place, pivot, head_of, tail_of) }
  require every place in second { not is_below(place, pivot, head_of, tail_of) }
  claim every a in first {
    every b in second {
      is_before(a, b, head_of, tail_of) and not is_before(b, a, head_of, tail_of)
    }
  }
}

spec fn is_below<H: Ordered + Exact, T: Ordered + Exact>(
  place: Place,
  pivot: (H, T),
  head_of: fn(Place) -> H,
  tail_of: fn(Place) -> T,
) -> Bool {
  (head_of(place), tail_of(place)) < pivot
}

proof fn counts_add_up(
  whole: [Place],
  before: [Place],
  part: [Place],
  after: [Place],
  is_counted: fn(Place) -> Bool,
) {
  require is_permutation(before + part + after, whole)
  require every place in before { is_counted(place) },
    every place in after { not is_counted(place) }
  claim whole.count(is_counted) == before.size + part.count(is_counted)

  prove before.count(is_counted) == before.size and after.count(is_counted) == 0
  prove whole.count(is_counted) == (before + part + after).count(is_counted)
}
