// Why a change that passes its checks keeps every record valid.
part of edits

// Any view that's this one with the record saved is valid, if this one is.
pub spec fn is_safe_to_save(view: View, key: RecordKey, values: [Value]) -> Bool {
  every after: View {
    if validity.is_valid(view) and is_with_saved(after, view, key, values) {
      validity.is_valid(after)
    }
  }
}

pub spec fn is_with_saved(after: View, before: View, key: RecordKey, values: [Value]) -> Bool {
  after.change(key.type_index, key.id) is some(:saved(saved))
    and saved == values
    and differs_only_at(after, before, key)
}

// Any view that's this one without the record's change is valid, if this one is.
pub spec fn is_safe_to_revert(view: View, key: RecordKey) -> Bool {
  every after: View {
    if validity.is_valid(view) and is_with_reverted(after, view, key) { validity.is_valid(after) }
  }
}

pub spec fn is_with_reverted(after: View, before: View, key: RecordKey) -> Bool {
  after.change(key.type_index, key.id) is none and differs_only_at(after, before, key)
}

spec fn differs_only_at(after: View, before: View, key: RecordKey) -> Bool {
  identical(after.schema, before.schema) and every type_index: Size {
    every id: Int {
      (type_index == key.type_index and id == key.id)
        or identical(after.change(type_index, id), before.change(type_index, id))
    }
  }
}

// What `check_field` finds out.
spec fn is_checked(view: View, field: FieldKey, id: Int) -> Bool {
  validity.fits(view, field, id)
    and validity.is_unshared(view, field, id)
    and if view.number(field, id) is some(parent) { validity.has_few_enough(view, field, parent) }
}

spec fn is_record_checked(view: View, key: RecordKey) -> Bool {
  every field: FieldKey {
    if field.type_index == key.type_index { is_checked(view, field, key.id) }
  }
}

// What `check_children` finds out about one field: in each child of this parent, it still fits if
// it's a date whose anchor has changed.
spec fn are_children_checked(
  before: View,
  after: View,
  parent: RecordKey,
  field: FieldKey,
) -> Bool {
  if after.schema.source(field) is some(:later(later))
      and later.via is some(via)
      and later.anchor.type_index == parent.type_index
      and after.number(later.anchor, parent.id) != before.number(later.anchor, parent.id) {
    every id: Int {
      if after.number(FieldKey { ..field, field_index: via }, id) == parent.id {
        validity.fits(after, field, id)
      }
    }
  }
}

spec fn has_anchor_moved(before: View, after: View, parent_id: Int, date: FieldKey) -> Bool {
  after.schema.source(date) is some(:later(later))
    and after.number(later.anchor, parent_id) != before.number(later.anchor, parent_id)
}

proof fn families_stay_small(before: View, after: View, key: RecordKey) {
  require differs_only_at(after, before, key), is_record_checked(after, key)
  require validity.no_family_is_too_large(before)
  claim validity.no_family_is_too_large(after)
}

proof fn a_value_still_fits(before: View, after: View, key: RecordKey, field: FieldKey, id: Int) {
  require differs_only_at(after, before, key), after.exists(key.type_index, key.id)
  require field.type_index != key.type_index or id != key.id
  require after.exists(field.type_index, id), validity.all_values_fit(before)
  require if before.exists(key.type_index, key.id) {
    are_children_checked(before, after, key, field)
  }

  claim validity.fits(after, field, id)

  schema.a_field_refers_to_earlier_ones(after.schema, field)
}

proof fn checks_keep_it_valid(before: View, after: View, key: RecordKey) {
  require differs_only_at(after, before, key), after.exists(key.type_index, key.id)
  require validity.is_valid(before), is_record_checked(after, key)
  require if before.exists(key.type_index, key.id) {
    every field: FieldKey { are_children_checked(before, after, key, field) }
  }

  claim validity.is_valid(after)

  families_stay_small(before, after, key)
  prove every field: FieldKey {
    every id: Int {
      if after.exists(field.type_index, id) { validity.fits(after, field, id) }
    }
  } by {
    if field.type_index != key.type_index or id != key.id {
      a_value_still_fits(before, after, key, field, id)
    }
  }
}

// The parent field through which a date finds its anchor.
spec fn via_of(view: View, date: FieldKey) -> FieldKey? {
  some(:later(later)) = view.schema.source(date) else return none
  FieldKey { ..date, field_index: try later.via }
}

// Any view that's this one with the records deleted is valid, if this one is.
pub spec fn is_safe_to_delete(view: View, keys: [RecordKey]) -> Bool {
  every after: View {
    if validity.is_valid(view) and is_without(after, view, keys) { validity.is_valid(after) }
  }
}

pub spec fn is_without(after: View, before: View, keys: [RecordKey]) -> Bool {
  identical(after.schema, before.schema) and every type_index: Size {
    every id: Int {
      if keys.has(RecordKey { type_index, id }) {
        not after.exists(type_index, id)
      } else {
        identical(after.change(type_index, id), before.change(type_index, id))
      }
    }
  }
}

spec fn parent_type_of(view: View, field: FieldKey) -> Size? {
  if view.schema.source(field) is some(:link(link)) { link.parent_type } else { none }
}

// The record that this one's field names, if that's a link.
spec fn parent_of(view: View, field: FieldKey, id: Int) -> RecordKey? {
  type_index = try parent_type_of(view, field)
  parent_id = try view.number(field, id)
  if Int.min_value() <= parent_id <= Int.max_value() {
    RecordKey { type_index, id: parent_id }
  } else {
    none
  }
}

// Each record whose field names one of these is among them too.
spec fn leaves_no_orphan(view: View, field: FieldKey, keys: [RecordKey]) -> Bool {
  every id: Int {
    if parent_of(view, field, id) is some(parent) and keys.has(parent) {
      keys.has(RecordKey { type_index: field.type_index, id })
    }
  }
}

pub spec fn are_descendants(view: View, keys: [RecordKey]) -> Bool {
  every i in 1..keys.size { names_one_of(view, keys[i], keys[..i]) }
}

spec fn names_one_of(view: View, child: RecordKey, parents: [RecordKey]) -> Bool {
  any field: FieldKey {
    field.type_index == child.type_index
      and parent_of(view, field, child.id) is some(parent)
      and parents.has(parent)
  }
}

// What `with_descendants` keeps true as it goes. `ids` has the same records as `keys`, by type.
spec fn is_gathering(
  view: View,
  first: RecordKey,
  most: Int,
  keys: [RecordKey],
  ids: [Set<Int>],
) -> Bool {
  keys.first() == first
    and keys.size <= most
    and are_descendants(view, keys)
    and ids.size == view.schema.types.size
    and (every key in keys { key.type_index >= first.type_index })
    and every key: RecordKey {
      keys.has(key) == (ids.get(key.type_index) is some(set) and set.has(key.id))
    }
}

proof fn deleting_keeps_it_valid(before: View, after: View, keys: [RecordKey]) {
  require validity.is_valid(before), is_without(after, before, keys)
  require every field: FieldKey { leaves_no_orphan(before, field, keys) }
  claim validity.is_valid(after)

  prove every field: FieldKey {
    every id: Int {
      if after.exists(field.type_index, id) { validity.fits(after, field, id) }
    }
  } by {
    a_survivor_still_fits(before, after, keys, field, id)
  }

  prove every field: FieldKey {
    every parent: Int { validity.has_few_enough(after, field, parent) }
  }
}

proof fn a_survivor_still_fits(
  before: View,
  after: View,
  keys: [RecordKey],
  field: FieldKey,
  id: Int,
) {
  require validity.all_values_fit(before), is_without(after, before, keys)
  require every link: FieldKey { leaves_no_orphan(before, link, keys) }
  require after.exists(field.type_index, id)
  claim validity.fits(after, field, id)

  schema.a_field_refers_to_earlier_ones(after.schema, field)
  prove validity.fits(before, field, id) and leaves_no_orphan(before, field, keys)
  if via_of(before, field) is some(via) {
    prove validity.fits(before, via, id) and leaves_no_orphan(before, via, keys)
  }
}
