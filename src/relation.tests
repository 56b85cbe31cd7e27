type Few = Int where 0 <= it <= 12

// Expects that each child is listed once, by the parent that it names.
fn expect_both_ends_agree(relation: Relation) {
  var listed = List<Int>()
  for parent in 0..relation.parent_count() {
    for rank in 0..relation.family_size(parent) {
      child = relation.child_at(parent, rank)
      expect relation.parent_of(child) == parent and relation.rank_of(child) == rank
      listed.push(child)
    }
  }

  expect listed.sorted() == List.filled_by(relation.child_count(), child => child)
}

test "each parent has as many children as it may" (seed: Int, parents: Few, least: Few, more: Few) {
  relation = Relation.between(parents, least, least + more, Dice(seed))
  expect_both_ends_agree(relation)
  for parent in 0..parents { expect least <= relation.family_size(parent) <= least + more }
}

test "a fixed number of children all find a parent" (seed: Int, parents: Few, children: u8) {
  relation = Relation.spread(parents + 1, children, Dice(seed))
  expect relation.child_count() == children
  for parent in 0..=parents {
    expect relation.family_size(parent) <= (2 * Int(children)).ceil_div(parents + 1)
  }

  expect_both_ends_agree(relation)
}

// README.md gives these as examples.
test "references are spread thinly, and leave some parents with none" {
  expect family_sizes(Relation.spread(1000, 500, Dice(1))).sorted()
    == List.filled(500, 0) + List.filled(500, 1)
  sizes = family_sizes(Relation.spread(1000, 1001, Dice(1)))
  expect sizes.max() == 3 and 450 < sizes.count(size => size == 0) < 550
}

fn family_sizes(relation: Relation) -> List<Int> {
  List.filled_by(relation.parent_count(), parent => relation.family_size(parent))
}

test "every size of family is as common as the others" {
  relation = Relation.between(1_000_000_000, 0, 9, Dice(1))
  var counts = [0; 10]
  for parent in 0..10_000 { counts[relation.family_size(parent)] += 1 }
  expect counts.all(count => 880 < count < 1120)
}
