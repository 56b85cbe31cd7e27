// Where a sort puts each id, and why splitting the ids doesn't change that.
part of selection

pub spec fn is_before<H: Ordered + Exact, T: Ordered + Exact>(
  a: Int,
  b: Int,
  head_of: fn(Int) -> H,
  tail_of: fn(Int) -> T,
) -> Bool {
  (head_of(a), tail_of(a)) < (head_of(b), tail_of(b))
}

// Whether a sort may put `id` at `rank`. If no keys tie, exactly that many ids are before it.
pub spec fn has_rank(ids: [Int], id: Int, rank: Int, precedes: fn(Int, Int) -> Bool) -> Bool {
  ids.has(id)
    and ids.count(other => precedes(other, id)) <= rank
    and rank < ids.count(other => not precedes(id, other))
}

pub spec fn are_ranked(
  ids: [Int],
  part: [Int],
  first_rank: Int,
  precedes: fn(Int, Int) -> Bool,
) -> Bool {
  every i, id in part { has_rank(ids, id, first_rank + i, precedes) }
}

proof fn sorting_ranks(ids: [Int], sorted: [Int], precedes: fn(Int, Int) -> Bool) {
  require is_permutation(sorted, ids)
  require sorted.sorted(precedes), every id in sorted { not precedes(id, id) }
  claim every i, id in sorted { has_rank(ids, id, i, precedes) } by {
    prove sorted[i..].count(other => precedes(other, id)) == 0
    prove sorted[..i + 1].count(other => not precedes(id, other)) == i + 1
    prove sorted.count(other => not precedes(id, other)) > i
  }
}

spec fn are_all_before(first: [Int], second: [Int], precedes: fn(Int, Int) -> Bool) -> Bool {
  every a in first {
    every b in second { precedes(a, b) and not precedes(b, a) }
  }
}

spec fn keeps_ranks(
  whole: [Int],
  part: [Int],
  skipped: Int,
  precedes: fn(Int, Int) -> Bool,
) -> Bool {
  every id in part {
    every rank in 0..part.size {
      if has_rank(part, id, rank, precedes) { has_rank(whole, id, skipped + rank, precedes) }
    }
  }
}

proof fn a_part_keeps_its_ranks(
  whole: [Int],
  before: [Int],
  part: [Int],
  after: [Int],
  precedes: fn(Int, Int) -> Bool,
) {
  require is_permutation(before + part + after, whole)
  require are_all_before(before, part, precedes), are_all_before(part, after, precedes)
  claim keeps_ranks(whole, part, before.size, precedes)

  prove every id in part {
    whole.count(other => precedes(other, id))
      == before.size + part.count(other => precedes(other, id))
  } by {
    counts_add_up(whole, before, part, after, other => precedes(other, id))
  }

  prove every id in part {
    whole.count(other => not precedes(id, other))
      == before.size + part.count(other => not precedes(id, other))
  } by {
    counts_add_up(whole, before, part, after, other => not precedes(id, other))
  }
}

proof fn ranks_add_up(
  whole: [Int],
  early: [Int],
  middle: [Int],
  late: [Int],
  precedes: fn(Int, Int) -> Bool,
) {
  require is_permutation(early + middle + late, whole)
  require are_all_before(early, middle + late, precedes), are_all_before(middle, late, precedes)
  claim keeps_ranks(whole, early, 0, precedes)
  claim keeps_ranks(whole, middle, early.size, precedes)
  claim keeps_ranks(whole, late, early.size + middle.size, precedes)

  a_part_keeps_its_ranks(whole, [], early, middle + late, precedes)
  a_part_keeps_its_ranks(whole, early, middle, late, precedes)
  a_part_keeps_its_ranks(whole, early + middle, late, [], precedes)
}

proof fn a_pivot_separates<H: Ordered + Exact, T: Ordered + Exact>(
  first: [Int],
  second: [Int],
  pivot: (H, T),
  head_of: fn(Int) -> H,
  tail_of: fn(Int) -> T,
) {
  require every id in first { is_below(id, pivot, head_of, tail_of) }
  require every id in second { not is_below(id, pivot, head_of, tail_of) }
  claim every a in first {
    every b in second {
      is_before(a, b, head_of, tail_of) and not is_before(b, a, head_of, tail_of)
    }
  }
}

spec fn is_below<H: Ordered + Exact, T: Ordered + Exact>(
  id: Int,
  pivot: (H, T),
  head_of: fn(Int) -> H,
  tail_of: fn(Int) -> T,
) -> Bool {
  (head_of(id), tail_of(id)) < pivot
}

proof fn counts_add_up(
  whole: [Int],
  before: [Int],
  part: [Int],
  after: [Int],
  is_counted: fn(Int) -> Bool,
) {
  require is_permutation(before + part + after, whole)
  require every id in before { is_counted(id) }, every id in after { not is_counted(id) }
  claim whole.count(is_counted) == before.size + part.count(is_counted)

  prove before.count(is_counted) == before.size and after.count(is_counted) == 0
  prove whole.count(is_counted) == (before + part + after).count(is_counted)
}
