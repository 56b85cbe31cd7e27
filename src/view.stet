// The records as a caller sees them: the generated ones, with an overlay's changes on top. A data
// set is a view that has no changes.
part proofs/view

import ./listing as listings { Listing }
import ./relation as relations { Relation }
import ./schema { FieldKey, Later, RecordKey, Schema }
import ./unique { Unique }
import ./values { Value }

// What became of one record. An added record is `saved` under an id that isn't generated. Only
// overlays from earlier releases have one of those that's `deleted`.
pub type Change = saved(List<Value>) | deleted

pub fn Change.text_bytes(self) -> Size {
  :saved(values) = self else return 0
  values.sum(value => if value is :text(text) { text.size } else { 0 })
}

// `changes` has each type's changes, by id.
pub type View { pub readonly schema: Schema, changes: List<Map<Int, Frozen<Change>>> }
  claim @changes.size == @schema.types.size
  claim every changes in @changes {
    every id, _ in changes { id >= 1 }
  }

pub fn View.new(take schema: Schema) -> View {
  claim identical(result.schema, old schema)
  claim every type_index: Size {
    every id: Int { result.change(type_index, id) is none }
  }

  changes = List.filled(schema.types.size, Map<Int, Frozen<Change>>())
  View { schema, changes }
}

pub fn View.apply(edit self, key: RecordKey, take change: Frozen<Change>) {
  require key.id >= 1
  claim identical(@schema, old @schema)
  claim @change(key.type_index, key.id) == (old change).value
  claim every type_index: Size {
    every id: Int {
      (type_index == key.type_index and id == key.id)
        or identical(@change(type_index, id), (old self).change(type_index, id))
    }
  }

  @changes[key.type_index][key.id] = change
}

// Drops the record's change, if it has one.
pub fn View.revert(edit self, key: RecordKey) {
  claim identical(@schema, old @schema)
  claim @change(key.type_index, key.id) is none
  claim every type_index: Size {
    every id: Int {
      (type_index == key.type_index and id == key.id)
        or identical(@change(type_index, id), (old self).change(type_index, id))
    }
  }

  @changes[key.type_index].swap_remove(key.id)
}

pub fn View.has(self, key: RecordKey) -> Bool {
  claim result == @exists(key.type_index, key.id)

  change = @changes[key.type_index].get(key.id) else return @schema.generates(key)
  change.value is :saved(_)
}

pub fn View.find(self, type_name: Str, id: Int) -> RecordKey? {
  claim match @schema.find_type(type_name) {
    some(type_index) if @exists(type_index, id) => result == RecordKey { type_index, id }
    else => result is none
  }

  key = RecordKey { type_index: try @schema.find_type(type_name), id }
  if @has(key) { key } else { none }
}

// `retired_id` is the highest id of any added record that's no longer among the changes.
pub fn View.next_id(self, type_index: Size, retired_id: Int) -> Int {
  claim result > @schema.count(type_index) and @change(type_index, result) is none
  claim result > retired_id

  var highest: Int = max(@schema.types[type_index].count, retired_id)
  changes = @changes[type_index]
  for id, _ in changes {
    invariant every seen, _ in changes { _rest.has(seen) or seen <= highest }

    highest = max(highest, id)
  }

  highest + 1
}

// Returns the values of a record that the view has.
pub fn View.values(self, key: RecordKey) -> List<Value> {
  claim match @change(key.type_index, key.id) {
    some(change) => change is :saved(saved) and result == saved
    none => result.size == @schema.types[key.type_index].fields.size
  }

  claim every field_index, value in result {
    @holds(FieldKey { type_index: key.type_index, field_index }, key.id, value)
  }

  change = @changes[key.type_index].get(key.id) else return @schema.generate(key)
  :saved(values) = change.value else panic("the record isn't deleted")
  values
}

// Returns one value of a record that the view has.
pub fn View.value(self, field: FieldKey, id: Int) -> Value {
  claim @holds(field, id, result)

  change = @changes[field.type_index].get(id) else return @schema.generate_value(
    RecordKey { type_index: field.type_index, id },
    field.field_index,
  )

  :saved(values) = change.value else panic("the record isn't deleted")
  values[field.field_index]
}

// Returns each child's `value` in a date that follows their parent's. The parent's generated date
// is worked out once for all of them, since it may take a walk through every ancestor.
pub fn View.dates_of_children(
  self,
  date: FieldKey,
  later: Later,
  parent_id: Int,
  children: [RecordKey],
) -> List<Value> {
  proved require identical(@schema.source(date), some(:later(later)))
  proved require later.via is some(via) and every child in children {
    @number(FieldKey { ..date, field_index: via }, child.id) == parent_id
  }

  claim result.size == children.size
  claim every i, child in children { @holds(date, child.id, result[i]) }

  parent = RecordKey { type_index: later.anchor.type_index, id: parent_id }
  if not @schema.generates(parent) { return children.map(child => @value(date, child.id)) }

  days = later.days_after(@schema.generate_value(parent, later.anchor.field_index).as_number())
  dice = @schema.field(date).dice
  children.map(child => {
    if @changes[date.type_index].has(child.id) { return @value(date, child.id) }
    :number(days.draw(dice, child.id - 1))
  })
}

// Returns the ids of the records that have this value in a unique field.
pub fn View.holders(self, field: FieldKey, unique: Unique, value: Value) -> List<Int> {
  proved require identical(@schema.source(field), some(:unique(unique)))
  claim every id: Int { result.has(id) == @holds(field, id, value) }
  claim has_no_repeats(result)

  proof schema.a_field_refers_to_earlier_ones(@schema, field)
  changes = @changes[field.type_index]
  var ids = List<Int>()
  if unique.position_of(value) is some(position) and not changes.has(position + 1) {
    ids.push(position + 1)
  }

  for id, change in changes {
    invariant has_no_repeats(ids) and every it in ids { not _rest.has(it) }

    if change.value is :saved(values) and values[field.field_index] == value { ids.push(id) }
  }

  ids
}

// Returns the ids of all of a type's records, in no particular order.
pub fn View.ids(self, type_index: Size) -> List<Int> {
  claim has_no_repeats(result) and every id: Int { result.has(id) == @exists(type_index, id) }

  count = @schema.types[type_index].count
  added = @changes[type_index].keys().filter(id => id > count)
  prove has_no_repeats(added)
  var ids = List.filled_by(count, position => position + 1) + added
  prove every id: Int {
    if @exists(type_index, id) { ids.has(id) }
  } by {
    if id <= count { prove ids[id - 1] == id }
  }

  ids.retain(id => @has(RecordKey { type_index, id }))
  ids
}

// Part of a list, and the length of the whole.
pub data Page { keys: List<RecordKey>, total: Int }

// Lists a type's records, in the order of their ids.
pub fn View.page(self, type_index: Size, offset: Size, limit: Size) -> Page {
  claim result.shows(type_index, @listed(type_index), offset, limit)

  count = @schema.types[type_index].count
  var gaps = List<Int>(), added = List<Int>()
  changes = @changes[type_index]
  for id, change in changes {
    invariant has_no_repeats(gaps) and has_no_repeats(added)
    invariant every gap in gaps {
      0 <= gap < count and not _rest.has(gap + 1) and not @exists(type_index, gap + 1)
    }

    invariant every it in added { it > count and not _rest.has(it) and @exists(type_index, it) }
    invariant every seen, _ in changes {
      _rest.has(seen)
        or if @exists(type_index, seen) {
          seen <= count or added.has(seen)
        } else {
          seen > count or gaps.has(seen - 1)
        }
    }

    if id <= count and change.value is :deleted { gaps.push(id - 1) }
    if id > count and change.value is :saved(_) { added.push(id) }
  }

  proof sorting_gives(added, @added_ids(type_index))
  proof the_gaps_leave(gaps.sorted(), count, rank => @exists(type_index, rank + 1))
  listing = Listing(count, gaps.sorted(), added.sorted())
  page_of(listing, type_index, offset, limit, rank => rank + 1)
}

// Lists the records whose `field` holds this parent's id. Those that were generated for it come
// first, in an order that the seed decides.
pub fn View.children(self, field: FieldKey, parent_id: Int, offset: Size, limit: Size) -> Page {
  claim result.shows(field.type_index, @listed_by(field, parent_id), offset, limit)

  relation = @schema.link(field).relation
  proof ids_and_ranks_agree(relation, parent_id)
  var gaps = List<Int>(), added = List<Int>()
  changes = @changes[field.type_index]
  for id, change in changes {
    invariant has_no_repeats(added)
    invariant every gap in gaps {
      @number(field, generated_child(relation, parent_id, gap)) != parent_id
    }

    invariant every it in added {
      it >= 1
        and not _rest.has(it)
        and changes.has(it)
        and @number(field, it) == parent_id
        and not was_child_of(relation, parent_id, it)
    }

    invariant every seen, _ in changes {
      _rest.has(seen)
        or if was_child_of(relation, parent_id, seen) {
          @number(field, seen) == parent_id or gaps.has(relation.rank_of(seen - 1))
        } else {
          @number(field, seen) != parent_id or added.has(seen)
        }
    }

    was_child = is_generated_child(relation, parent_id, id)
    is_child = change.value is :saved(values) and values[field.field_index] == :number(parent_id)
    if was_child and not is_child { gaps.push(relation.rank_of(id - 1)) }
    if is_child and not was_child { added.push(id) }
  }

  proof sorting_gives(added, @newcomers(field, relation, parent_id))
  proof the_gaps_leave(
    gaps.sorted(),
    family_size(relation, parent_id),
    rank => @number(field, generated_child(relation, parent_id, rank)) == parent_id,
  )

  listing = Listing(generated_children(relation, parent_id), gaps.sorted(), added.sorted())
  page_of(
    listing,
    field.type_index,
    offset,
    limit,
    rank => relation.child_at(parent_id - 1, rank) + 1,
  )
}

// Returns a number that puts one of this parent's children in the order that `children` lists them.
pub fn View.order_among_children(self, field: FieldKey, parent_id: Int, id: Int) -> Int {
  relation = @schema.link(field).relation
  if not is_generated_child(relation, parent_id, id) { return id }

  // Every rank is below `child_count`, so this is negative, and comes before any newcomer's id.
  relation.rank_of(id - 1) - relation.child_count()
}

// Whether this record was generated with this parent, whichever one it names now.
fn is_generated_child(relation: Relation, parent_id: Int, id: Int) -> Bool {
  id <= relation.child_count() and relation.parent_of(id - 1) + 1 == parent_id
}

// Returns the ids of the records whose `field` names any of these parents. A parent may have
// billions, so this stops looking once it has found more than `enough`.
pub fn View.children_of_any(self, field: FieldKey, parent_ids: Set<Int>, enough: Int) -> List<Int> {
  claim has_no_repeats(result) and every id in result { @names_any(field, id, parent_ids) }
  claim result.size > enough or every id: Int {
    if @names_any(field, id, parent_ids) { result.has(id) }
  }

  changes = @changes[field.type_index]
  var ids = List<Int>()
  for id, change in changes {
    invariant has_no_repeats(ids)
    invariant every it in ids {
      changes.has(it) and not _rest.has(it) and @names_any(field, it, parent_ids)
    }

    invariant every seen, _ in changes {
      _rest.has(seen) or not @names_any(field, seen, parent_ids) or ids.has(seen)
    }

    :saved(values) = change.value else continue
    if parent_ids.has(values[field.field_index].as_number()) { ids.push(id) }
  }

  relation = @schema.link(field).relation
  proof schema.a_field_refers_to_earlier_ones(@schema, field)
  for parent_id in parent_ids {
    invariant has_no_repeats(ids) and every it in ids { @names_any(field, it, parent_ids) }
    invariant every it: Int {
      if @names_any(field, it, parent_ids) {
        ids.has(it) == (changes.has(it) or not _rest.has(@schema.number_at(field, it)))
      }
    }

    proof ids_and_ranks_agree(relation, parent_id)
    spec earlier = ids
    for rank in 0..generated_children(relation, parent_id) {
      invariant has_no_repeats(ids) and every it in ids { @names_any(field, it, parent_ids) }
      invariant every it: Int {
        ids.has(it)
          == (earlier.has(it)
            or (not changes.has(it)
              and was_child_of(relation, parent_id, it)
              and relation.rank_of(it - 1) < rank))
      }

      if ids.size > enough { return ids }
      id = relation.child_at(parent_id - 1, rank) + 1
      if not changes.has(id) { ids.push(id) }
    }
  }

  ids
}

// An id that wasn't generated has none.
pub fn generated_children(relation: Relation, parent_id: Int) -> Int {
  if 1 <= parent_id <= relation.parent_count() { relation.family_size(parent_id - 1) } else { 0 }
}

fn page_of(
  listing: Listing,
  type_index: Size,
  offset: Size,
  limit: Size,
  id_at: fn(Int) -> Int,
) -> Page {
  spec kept = listings.kept_below(listing.gaps, listing.generated)
  claim result.total == kept.size + listing.added.size
  claim result.keys.size == max(min(limit, result.total - offset), 0)
  claim every i, key in result.keys {
    key.type_index == type_index
      and if offset + i < kept.size {
        key.id == id_at(kept[offset + i])
      } else {
        key.id == listing.added[offset + i - kept.size]
      }
  }

  var keys = List<RecordKey>()
  for index in offset..min(offset + limit, listing.size()) {
    id = match listing.at(index) {
      :generated(rank) => id_at(rank)
      :added(added) => added
    }

    keys.push(RecordKey { type_index, id })
  }

  Page { keys, total: listing.size() }
}
