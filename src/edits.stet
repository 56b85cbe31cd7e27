// A tester's changes to a view. Each is refused unless the records would still fit their
// definition: with a 400 if the value is wrong in itself, and a 409 if it clashes with another.
import error
import json
import ./schema { FieldKey, Later, Link, RecordKey, RecordType }
import ./span { Span }
import ./validity
import ./values { Value }
import ./view { Change, View }

// Returns the key and the values of a new record. `body` has to give every field.
pub fn add(view: View, type_index: Size, body: json.Node) -> (RecordKey, List<Value>) {
  key = RecordKey { type_index, id: view.next_id(type_index) }
  record_type = view.schema.types[type_index]
  given = read_fields(record_type, body, none)
  var values = List<Value>()
  for index, field in record_type.fields {
    values.push(
      given.get(index) else fail error.with_field(error.bad_request("is needed"), field.name)
    )
  }

  check_save(view, key, values)
  (key, values)
}

// Returns the record's values, with those that `body` gives in place of the old ones.
pub fn update(view: View, key: RecordKey, body: json.Node) -> List<Value> {
  var values = view.values(key)
  for index, value in read_fields(view.schema.types[key.type_index], body, key.id) {
    values[index] = value
  }

  check_save(view, key, values)
  values
}

// Returns what has to go if this record does: itself, the records that name it, those that name
// them, and so on. Returns none if that's more than `most` records.
pub fn with_descendants(view: View, key: RecordKey, most: Int) -> List<RecordKey>? {
  var ids = List.filled(view.schema.types.size, Set<Int>()), keys: List<RecordKey> = [key]
  ids[key.type_index].add(key.id)

  // A type only links to earlier ones, so each type's set is complete by the time it's reached.
  for parent_type in key.type_index..ids.size {
    for field in view.schema.links_to(parent_type) {
      for id in view.children_of_any(field, ids[parent_type], most) {
        if ids[field.type_index].has(id) { continue }
        ids[field.type_index].add(id)
        keys.push(RecordKey { type_index: field.type_index, id })
        if keys.size > most { return none }
      }
    }
  }

  keys
}

// Returns the values that `body` gives, by their fields' positions. A screen often sends back
// the whole record that it was given, so the body may have the record's own id too.
fn read_fields(record_type: RecordType, body: json.Node, id: Int?) -> Map<Size, Value> {
  members = body.as_object() else fail error.bad_request("the body has to be a JSON object")
  var given = Map<Size, Value>()
  for member in members {
    if member.name == "id" and id is not none and member.value.as_int() == id { continue }
    index = record_type.find_field(member.name)
      else fail error.with_field(error.bad_request("it isn't a field that can be set"), member.name)

    value = record_type.fields[index].notation.read(member.value) catch e {
      fail error.with_field(error.bad_request(e.reason_as_sentence()), member.name)
    }

    given[index] = value
  }

  given
}

// Fails unless all would be well once the record had these values.
fn check_save(view: View, key: RecordKey, values: [Value]) {
  var after = copy view
  after.apply(key, Frozen.of(Change.saved(values)))
  check_record(after, key)
  if view.has(key) { check_children(view, after, key) }
}

fn check_record(view: View, key: RecordKey) {
  values = view.values(key)
  for field_index, field in view.schema.types[key.type_index].fields {
    check_field(view, key, values, field_index) catch e { fail error.with_field(e, field.name) }
  }
}

fn check_field(view: View, key: RecordKey, values: [Value], field_index: Size) {
  field_key = FieldKey { type_index: key.type_index, field_index }
  field = view.schema.field(field_key)
  value = values[field_index]
  match field.source {
    :weighted(_) | :pattern(_) => {}  // Any option will do, and any text.
    :uniform(span) => check_range(span, value)
    :unique(unique) => {
      if unique.pool is :numbers(span) { check_range(span, value) }
      if view.holders(field_key, unique, value).first_where(id => id != key.id) is some(other) {
        fail error.conflict("record {other} has this value already", code: "not_unique")
      }
    }
    :link(link) => check_link(view, field_key, link, value.as_number())
    :later(later) => {
      anchor_id = if later.via is some(via) { values[via].as_number() } else { key.id }
      check_later(later, view.value(later.anchor, anchor_id), value)
    }
  }
}

fn check_range(span: Span, value: Value) {
  error.check(span.has(value.as_number()), "it's outside the range that the definition gives")
}

fn check_link(view: View, field: FieldKey, link: Link, parent_id: Int) {
  if not view.has(RecordKey { type_index: link.parent_type, id: parent_id }) {
    fail error.conflict("there's no record {parent_id}", code: "no_such_parent")
  }

  if link.max_children is some(most) and view.children(field, parent_id, 0, 0).total > most {
    fail error.conflict(
      "record {parent_id} may have at most {most} of these",
      code: "too_many_children",
    )
  }
}

fn check_later(later: Later, anchor: Value, value: Value) {
  days = later.days_after(anchor.as_number())
  if value.as_number() < days.low {
    fail error.conflict("it has to be later than the date that it follows", code: "date_too_early")
  }

  if value.as_number() > days.high {
    fail error.conflict("it's later than the definition allows", code: "date_too_late")
  }
}

// Checks each child's date that comes after one of the parent's that has changed.
fn check_children(before: View, after: View, parent: RecordKey) {
  for link_key in after.schema.links_to(parent.type_index) {
    most = after.schema.link(link_key).max_children else continue
    child_type = after.schema.types[link_key.type_index]
    for field_index, field in child_type.fields {
      :later(later) = field.source else continue
      if later.via != link_key.field_index { continue }
      anchor = after.value(later.anchor, parent.id)
      if anchor == before.value(later.anchor, parent.id) { continue }

      for child in after.children(link_key, parent.id, 0, most).keys {
        date = after.value(FieldKey { type_index: child.type_index, field_index }, child.id)
        check_later(later, anchor, date) catch e {
          fail error.with_field(e, "{child_type.name}/{child.id}.{field.name}")
        }
      }
    }
  }
}
