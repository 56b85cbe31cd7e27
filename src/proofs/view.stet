// What a View holds, and what its lists have in them.
part of view

pub spec fn View.change(self, type_index: Int, id: Int) -> Change? {
  (try (try @changes.get(type_index)).get(id)).value
}

pub spec fn View.exists(self, type_index: Int, id: Int) -> Bool {
  change = @change(type_index, id) else return 1 <= id <= @schema.count(type_index)
  change is :saved(_)
}

// Whether the view has this record, with this value in the field.
pub spec fn View.holds(self, field: FieldKey, id: Int, value: Value) -> Bool {
  match @change(field.type_index, id) {
    none => 1 <= id <= @schema.count(field.type_index) and @schema.gives(field, id, value)
    some(:saved(values)) => values.get(field.field_index) == value
    some(:deleted) => false
  }
}

// Whether the view has this record, with its generated values and no others.
pub spec fn View.has_as_generated(self, key: RecordKey) -> Bool {
  @exists(key.type_index, key.id) and every field: FieldKey {
    every value: Value {
      if field.type_index == key.type_index {
        @holds(field, key.id, value) == @schema.gives(field, key.id, value)
      }
    }
  }
}

// The number in a record's field, or none if the view has no such record.
pub spec fn View.number(self, field: FieldKey, id: Int) -> Int? {
  if not @exists(field.type_index, id) { return none }
  some(:saved(values)) = @change(field.type_index, id) else return @schema.number_at(field, id)
  if values.get(field.field_index) is some(:number(number)) { number } else { none }
}

pub spec fn View.names_any(self, field: FieldKey, id: Int, parent_ids: Set<Int>) -> Bool {
  @number(field, id) is some(parent_id) and parent_ids.has(parent_id)
}

// Whether this page is the part of the list that was asked for.
pub spec fn Page.shows(self, type_index: Int, ids: [Int], offset: Int, limit: Int) -> Bool {
  @total == ids.size
    and @keys.size == max(min(limit, ids.size - offset), 0)
    and every i, key in @keys {
      key.type_index == type_index and ids.get(offset + i) == key.id
    }
}

// A type's whole list.
pub spec fn View.listed(self, type_index: Int) -> [Int] {
  @kept_ranks(type_index).map(rank => rank + 1) + @added_ids(type_index)
}

spec fn View.kept_ranks(self, type_index: Int) -> [Int] {
  range_list(0, @schema.count(type_index)).filter(rank => @exists(type_index, rank + 1))
}

spec fn View.added_ids(self, type_index: Int) -> [Int] {
  @changed_ids(type_index).filter(id => id > @schema.count(type_index) and @exists(type_index, id))
}

// The ids of a type's changed records, in order.
spec fn View.changed_ids(self, type_index: Int) -> [Int] {
  opaque

  claim ascends(result)
  claim every id in result {
    1 <= id <= Int.max_value() and @change(type_index, id) is not none
  }

  claim every id: Int {
    if @change(type_index, id) is not none { result.has(id) }
  }

  changes = @changes.get(type_index) else return []
  changes.entry_list().map(entry => entry.key).sorted()
}

pub spec fn ascends(ids: [Int]) -> Bool {
  every j in 0..ids.size {
    every i in 0..j { ids[i] < ids[j] }
  }
}

pub spec fn has_no_repeats(ids: [Int]) -> Bool {
  every j in 0..ids.size {
    every i in 0..j { ids[i] != ids[j] }
  }
}

pub proof fn a_list_has_each_record_once_in_order(view: View, type_index: Size) {
  spec ids = view.listed(type_index)
  claim every id: Int { ids.has(id) == view.exists(type_index, id) }
  claim ascends(ids)

  ranks = view.kept_ranks(type_index)
  prove ascends(view.added_ids(type_index))
  prove every id: Int {
    if view.exists(type_index, id) { ids.has(id) }
  } by {
    if id <= view.schema.count(type_index) {
      prove range_list(0, view.schema.count(type_index))[id - 1] == id - 1
      prove ranks.map(rank => rank + 1).has(id)
    }
  }
}

proof fn sorting_gives(found: [Int], wanted: [Int]) {
  require has_no_repeats(found), ascends(wanted)
  require every id in found { wanted.has(id) }, every id in wanted { found.has(id) }
  claim found.sorted() == wanted

  same_members_sorted(found.sorted(), wanted, (a, b) => a < b)
}

proof fn the_gaps_leave(gaps: [Int], end: Int, is_kept: fn(Int) -> Bool) {
  require every rank in 0..end { gaps.has(rank) != is_kept(rank) }
  claim listings.kept_below(gaps, end) == range_list(0, end).filter(is_kept)
  decreases end

  if end > 0 { the_gaps_leave(gaps, end - 1, is_kept) }
}

// The whole list of one parent's children.
pub spec fn View.listed_by(self, field: FieldKey, parent_id: Int) -> [Int] {
  some(:link(link)) = @schema.source(field) else return []
  @ranks_that_stayed(field, link.relation, parent_id)
      .map(rank => generated_child(link.relation, parent_id, rank))
    + @newcomers(field, link.relation, parent_id)
}

spec fn View.ranks_that_stayed(self, field: FieldKey, relation: Relation, parent_id: Int) -> [Int] {
  range_list(0, family_size(relation, parent_id))
    .filter(rank => @number(field, generated_child(relation, parent_id, rank)) == parent_id)
}

spec fn View.newcomers(self, field: FieldKey, relation: Relation, parent_id: Int) -> [Int] {
  @changed_ids(field.type_index)
    .filter(id => @number(field, id) == parent_id and not was_child_of(relation, parent_id, id))
}

pub spec fn family_size(relation: Relation, parent_id: Int) -> Int {
  if 1 <= parent_id <= relation.parent_count() { relation.family_size(parent_id - 1) } else { 0 }
}

spec fn generated_child(relation: Relation, parent_id: Int, rank: Int) -> Int {
  if 0 <= rank < family_size(relation, parent_id) {
    relation.child_at(parent_id - 1, rank) + 1
  } else {
    0
  }
}

spec fn was_child_of(relation: Relation, parent_id: Int, id: Int) -> Bool {
  1 <= id <= relation.child_count() and relation.parent_of(id - 1) + 1 == parent_id
}

// This holds whatever changes the view has.
pub proof fn a_parent_lists_exactly_the_children_that_name_it(
  view: View,
  field: FieldKey,
  parent_id: Int,
) {
  require view.schema.source(field) is some(:link(_))

  spec ids = view.listed_by(field, parent_id)
  claim every id in ids {
    1 <= id <= Int.max_value() and view.number(field, id) == parent_id
  }

  claim every id: Int {
    if view.number(field, id) == parent_id { ids.has(id) }
  }

  claim has_no_repeats(ids)

  if view.schema.source(field) is some(:link(link)) {
    relation = link.relation
    ranks = view.ranks_that_stayed(field, relation, parent_id)
    stayed = ranks.map(rank => generated_child(relation, parent_id, rank))
    ids_and_ranks_agree(relation, parent_id)
    prove ascends(ranks)
    prove every rank in ranks { 0 <= rank < family_size(relation, parent_id) }
    prove every id in stayed {
      was_child_of(relation, parent_id, id) and view.number(field, id) == parent_id
    }

    prove has_no_repeats(stayed)
    prove ascends(view.newcomers(field, relation, parent_id))
    prove every id: Int {
      if view.number(field, id) == parent_id { ids.has(id) }
    } by {
      if was_child_of(relation, parent_id, id) {
        rank = relation.rank_of(id - 1)
        prove range_list(0, family_size(relation, parent_id))[rank] == rank
        prove ranks.has(rank)
        prove stayed.has(id)
      } else {
        prove view.change(field.type_index, id) is not none
        prove view.newcomers(field, relation, parent_id).has(id)
      }
    }
  }
}

// An id is a position plus 1, at both ends of a relation.
proof fn ids_and_ranks_agree(relation: Relation, parent_id: Int) {
  claim every rank in 0..family_size(relation, parent_id) {
    was_child_of(relation, parent_id, generated_child(relation, parent_id, rank))
      and relation.rank_of(generated_child(relation, parent_id, rank) - 1) == rank
  } by {
    relations.a_listed_child_names_that_parent(relation, parent_id - 1, rank)
  }

  claim every id: Int {
    if was_child_of(relation, parent_id, id) {
      0 <= relation.rank_of(id - 1) < family_size(relation, parent_id)
        and generated_child(relation, parent_id, relation.rank_of(id - 1)) == id
    }
  } by {
    relations.a_named_parent_lists_that_child(relation, id - 1)
  }
}

// So the `min` and `max` that a relation keeps to are those of the lists that are served.
pub proof fn a_generated_family_keeps_its_size(view: View, field: FieldKey, parent_id: Int) {
  require every id: Int { view.change(field.type_index, id) is none }
  claim if view.schema.source(field) is some(:link(link)) {
    view.listed_by(field, parent_id).size == family_size(link.relation, parent_id)
  }

  if view.schema.source(field) is some(:link(link)) {
    schema.a_field_refers_to_earlier_ones(view.schema, field)
    ids_and_ranks_agree(link.relation, parent_id)
    prove every rank in 0..family_size(link.relation, parent_id) {
      view.number(field, generated_child(link.relation, parent_id, rank)) == parent_id
    }
  }
}
