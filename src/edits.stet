// A tester's changes to a view. Each is refused unless the records would still fit their
// definition: with a 400 if the value is wrong in itself, and a 409 if it clashes with another.
part proofs/edits

import error
import json
import ./schema { FieldKey, Later, Link, RecordKey, RecordType }
import ./span { Span }
import ./validity
import ./values { Value }
import ./view as views { Change, View }

// Returns the key and the values of a new record. `body` has to give every field.
pub fn add(
  view: View,
  type_index: Size,
  retired_id: Int,
  body: json.Node,
) -> (RecordKey, List<Value>) {
  claim if succeeds { is_safe_to_save(view, result.0, result.1) }

  // It takes the place of no other record, not even one that was deleted.
  claim if succeeds {
    result.0.type_index == type_index
      and result.0.id > view.schema.count(type_index)
      and result.0.id > retired_id
      and view.change(type_index, result.0.id) is none
  }

  key = RecordKey { type_index, id: view.next_id(type_index, retired_id) }
  record_type = view.schema.types[type_index]
  given = read_fields(record_type, body, none)
  var values = List<Value>()
  for index, field in record_type.fields {
    values.push(
      given.get(index) else fail error.with_field(error.bad_request("is needed"), field.name)
    )
  }

  check_save(view, key, values)
  (key, values)
}

// Returns the record's values, with those that `body` gives in place of the old ones.
pub fn update(view: View, key: RecordKey, body: json.Node) -> List<Value> {
  claim if succeeds { is_safe_to_save(view, key, result) }

  var values = view.values(key)
  for index, value in read_fields(view.schema.types[key.type_index], body, key.id) {
    values[index] = value
  }

  check_save(view, key, values)
  values
}

// Returns the record's generated values, if it may have them back. They can clash with the tester's
// other changes, just as an edit's can.
pub fn reset(view: View, key: RecordKey) -> List<Value> {
  claim if succeeds { view.schema.generates(key) and is_safe_to_revert(view, key) }
  claim if succeeds { view.schema.gives_record(key, result) }

  if not view.schema.generates(key) {
    if not view.has(key) { fail error.not_found() }
    fail error.conflict("an added record has nothing to go back to", code: "not_generated")
  }

  var after = copy view
  after.revert(key)
  check_change(view, after, key)

  prove every other: View {
    if validity.is_valid(view) and is_with_reverted(other, view, key) { validity.is_valid(other) }
  } by {
    validity.only_the_changes_matter(after, other)
  }

  after.values(key)
}

// Returns what has to go if this record does: itself, the records that name it, those that name
// them, and so on. Returns none if that's more than `most` records.
pub fn with_descendants(view: View, key: RecordKey, most: Int) -> List<RecordKey>? {
  require most >= 1
  claim if result is some(doomed) { doomed.first() == key and doomed.size <= most }
  claim if result is some(doomed) { is_safe_to_delete(view, doomed) }

  // Nothing else goes: each of the others names one that's before it.
  claim if result is some(doomed) { are_descendants(view, doomed) }

  var ids = List.filled(view.schema.types.size, Set<Int>()), keys: List<RecordKey> = [key]
  ids[key.type_index].add(key.id)

  // A type only links to earlier ones, so each type's set is complete by the time it's reached.
  for parent_type in key.type_index..ids.size {
    invariant is_gathering(view, key, most, keys, ids)
    invariant every link: FieldKey {
      if parent_type_of(view, link) is some(done) and done < parent_type {
        leaves_no_orphan(view, link, keys)
      }
    }

    links = view.schema.links_to(parent_type)
    for at, field in links {
      invariant every link: FieldKey {
        if parent_type_of(view, link) is some(done)
            and (done < parent_type or links[..at].has(link)) {
          leaves_no_orphan(view, link, keys)
        }
      }

      proof schema.a_field_refers_to_earlier_ones(view.schema, field)
      spec parents = ids[parent_type]
      children = view.children_of_any(field, ids[parent_type], most)
      for id in children {
        invariant is_gathering(view, key, most, keys, ids) and identical(ids[parent_type], parents)

        if ids[field.type_index].has(id) { continue }
        ids[field.type_index].add(id)
        keys.push(RecordKey { type_index: field.type_index, id })
        if keys.size > most { return none }
      }

      // They're all among the keys, so there weren't so many that the search stopped early.
      proof pigeonhole(children, id => RecordKey { type_index: field.type_index, id }, keys)
    }
  }

  prove every after: View {
    if validity.is_valid(view) and is_without(after, view, keys) { validity.is_valid(after) }
  } by {
    deleting_keeps_it_valid(view, after, keys)
  }

  keys
}

// Returns the values that `body` gives, by their fields' positions. A screen often sends back
// the whole record that it was given, so the body may have the record's own id too.
fn read_fields(record_type: RecordType, body: json.Node, id: Int?) -> Map<Size, Value> {
  members = body.as_object() else fail error.bad_request("the body has to be a JSON object")
  var given = Map<Size, Value>()
  for member in members {
    if member.name == "id" and id is not none and member.value.as_int() == id { continue }
    index = record_type.find_field(member.name)
      else fail error.with_field(error.bad_request("it isn't a field that can be set"), member.name)

    value = record_type.fields[index].notation.read(member.value) catch e {
      fail error.with_field(error.bad_request(e.reason_as_sentence()), member.name)
    }

    given[index] = value
  }

  given
}

// Fails unless all would be well once the record had these values.
fn check_save(view: View, key: RecordKey, values: [Value]) {
  claim if succeeds { is_safe_to_save(view, key, values) }

  var after = copy view
  after.apply(key, Frozen.of(Change.saved(values)))
  check_change(view, after, key)

  prove every other: View {
    if validity.is_valid(view) and is_with_saved(other, view, key, values) {
      validity.is_valid(other)
    }
  } by {
    validity.only_the_changes_matter(after, other)
  }
}

// Fails unless all is well in `after`, where this one record has been added, edited or put back.
fn check_change(before: View, after: View, key: RecordKey) {
  proved require differs_only_at(after, before, key) and after.exists(key.type_index, key.id)
  claim if succeeds and validity.is_valid(before) { validity.is_valid(after) }

  check_record(after, key)
  if before.has(key) { check_children(before, after, key) }

  prove if validity.is_valid(before) { validity.is_valid(after) } by {
    families_stay_small(before, after, key)
    checks_keep_it_valid(before, after, key)
  }
}

fn check_record(view: View, key: RecordKey) {
  claim if succeeds { is_record_checked(view, key) }

  values = view.values(key)
  for field_index, field in view.schema.types[key.type_index].fields {
    check_field(view, key, values, field_index) catch e { fail error.with_field(e, field.name) }
  }
}

fn check_field(view: View, key: RecordKey, values: [Value], field_index: Size) {
  proved require every index, value in values {
    view.holds(FieldKey { type_index: key.type_index, field_index: index }, key.id, value)
  }

  claim if succeeds {
    is_checked(view, FieldKey { type_index: key.type_index, field_index }, key.id)
  }

  field_key = FieldKey { type_index: key.type_index, field_index }
  field = view.schema.field(field_key)
  value = values[field_index]
  match field.source {
    :weighted(_) | :pattern(_) => {}  // Any option will do, and any text.
    :uniform(span) => check_range(span, value)
    :unique(unique) => {
      if unique.pool is :numbers(span) { check_range(span, value) }
      if view.holders(field_key, unique, value).first_where(id => id != key.id) is some(other) {
        fail error.conflict("record {other} has this value already", code: "not_unique")
      }
    }
    :link(link) => check_link(view, field_key, link, value.as_number())
    :later(later) => {
      anchor_id = if later.via is some(via) { values[via].as_number() } else { key.id }
      check_later(later, view.value(later.anchor, anchor_id), value)
    }
  }
}

fn check_range(span: Span, value: Value) {
  error.check(span.has(value.as_number()), "it's outside the range that the definition gives")
}

fn check_link(view: View, field: FieldKey, link: Link, parent_id: Int) {
  proved require identical(view.schema.source(field), some(:link(link)))
  claim if succeeds {
    view.exists(link.parent_type, parent_id) and validity.has_few_enough(view, field, parent_id)
  }

  proof validity.siblings_are_all_listed(view, field, parent_id)
  if not view.has(RecordKey { type_index: link.parent_type, id: parent_id }) {
    fail error.conflict("there's no record {parent_id}", code: "no_such_parent")
  }

  if link.max_children is some(most) and view.children(field, parent_id, 0, 0).total > most {
    fail error.conflict(
      "record {parent_id} may have at most {most} of these",
      code: "too_many_children",
    )
  }
}

fn check_later(later: Later, anchor: Value, value: Value) {
  claim (anchor, value) is (:number(anchor_day), :number(day))
    and succeeds == later.allows(anchor_day, day)

  days = later.days_after(anchor.as_number())
  if value.as_number() < days.low {
    fail error.conflict("it has to be later than the date that it follows", code: "date_too_early")
  }

  if value.as_number() > days.high {
    fail error.conflict("it's later than the definition allows", code: "date_too_late")
  }
}

// Checks each child's date that comes after one of the parent's that has changed.
fn check_children(before: View, after: View, parent: RecordKey) {
  proved require identical(after.schema, before.schema)
  claim if succeeds and validity.no_family_is_too_large(after) {
    every field: FieldKey { are_children_checked(before, after, parent, field) }
  }

  links = after.schema.links_to(parent.type_index)
  for at, link_key in links {
    invariant if validity.no_family_is_too_large(after) {
      every date: FieldKey {
        if via_of(after, date) is some(via) and links[..at].has(via) {
          are_children_checked(before, after, parent, date)
        }
      }
    }

    most = after.schema.link(link_key).max_children else continue
    dates = dates_to_check(before, after, parent.id, link_key)
    if dates.is_empty() { continue }

    proof views.a_parent_lists_exactly_the_children_that_name_it(after, link_key, parent.id)
    children = after.children(link_key, parent.id, 0, most).keys
    for done, date in dates {
      invariant every checked in dates[..done] {
        every child in children { validity.fits(after, checked, child.id) }
      }

      check_dates(after, date, parent.id, children)
    }

    prove if validity.no_family_is_too_large(after) {
      every date in dates { are_children_checked(before, after, parent, date) }
    } by {
      validity.a_small_family_has_a_short_list(after, link_key, parent.id, most)
      prove every date in dates {
        every id in after.listed_by(link_key, parent.id) { validity.fits(after, date, id) }
      }
    }
  }
}

// Returns the dates that follow, by way of this link, one of the parent's that has changed.
fn dates_to_check(before: View, after: View, parent_id: Int, link: FieldKey) -> List<FieldKey> {
  proved require identical(after.schema, before.schema)
  claim every date in result { via_of(after, date) == link }
  claim every date: FieldKey {
    if via_of(after, date) == link and has_anchor_moved(before, after, parent_id, date) {
      result.has(date)
    }
  }

  var dates = List<FieldKey>()
  for field_index, field in after.schema.types[link.type_index].fields {
    invariant every date: FieldKey {
      if via_of(after, date) == link
          and date.field_index < field_index
          and has_anchor_moved(before, after, parent_id, date) {
        dates.has(date)
      }
    }

    :later(later) = field.source else continue
    if later.via != link.field_index { continue }
    date = FieldKey { ..link, field_index }
    proof schema.a_field_refers_to_earlier_ones(after.schema, date)
    if after.value(later.anchor, parent_id) != before.value(later.anchor, parent_id) {
      dates.push(date)
    }
  }

  dates
}

// Checks one date, in each of these children, against their parent's.
fn check_dates(view: View, date: FieldKey, parent_id: Int, children: [RecordKey]) {
  proved require via_of(view, date) is some(via)
    and every child in children { view.number(via, child.id) == parent_id }
  claim if succeeds {
    every child in children { validity.fits(view, date, child.id) }
  }

  field = view.schema.field(date)
  :later(later) = field.source else panic("the date follows another")
  anchor = view.value(later.anchor, parent_id)
  for index, value in view.dates_of_children(date, later, parent_id, children) {
    check_later(later, anchor, value) catch e {
      type_name = view.schema.types[date.type_index].name
      fail error.with_field(e, "{type_name}/{children[index].id}.{field.name}")
    }
  }
}
