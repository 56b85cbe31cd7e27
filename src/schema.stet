// A definition that has been checked, and the records that it generates. A record's id is its
// position among the records of its type, plus 1.
part proofs/schema

import json { RawJson }
import time
import ./definition { DayCount, FamilySize, RecordCount }
import ./dice { Dice }
import ./pattern { Pattern }
import ./relation { Relation }
import ./span { Span }
import ./unique { Unique }
import ./values { Notation, Value }
import ./weights { Weights }

pub type Schema { pub readonly types: List<RecordType> }
  claim every i in 0..@types.size {
    has_sound_fields(@types[..i], @types[i].count, @types[i].fields)
  }

pub fn Schema.empty() -> Schema {
  claim result.types.is_empty()

  Schema { types: [] }
}

pub fn Schema.add(edit self, take record_type: RecordType) {
  proved require has_sound_fields(@types, record_type.count, record_type.fields)
  claim @types == old @types + [old record_type]

  @types.push(record_type)
}

pub data RecordType { name: Text, count: RecordCount, fields: List<Field> }
pub data Field { name: Text, notation: Notation, source: Source, dice: Dice }

// Where a field's values come from.
pub type Source =
  | uniform(Span)
  | weighted(Weights)
  | pattern(Pattern)
  | unique(Unique)
  | link(Link)
  | later(Later)

// Returns the greatest number that the field can hold, if it's drawn from a range.
pub fn Source.highest(self) -> Int? {
  match self {
    :uniform(span) => span.high
    :unique(unique) => if unique.pool is :numbers(span) { span.high } else { none }
    :later(later) => later.last_day
    :weighted(_) | :pattern(_) | :link(_) => none
  }
}

// A date that comes after another, its anchor. The anchor is in the same record, or else in the
// parent that the field `via` names.
pub data Later { anchor: FieldKey, via: Size?, last_day: time.DayNumber, within_days: DayCount? }

// Returns the days that the date may fall on. `last_day` is after every day that the anchor can
// hold, so there's always one.
pub fn Later.days_after(self, anchor_day: time.DayNumber) -> Span {
  require anchor_day < @last_day
  claim never panics
  claim anchor_day < result.low and result.high <= @last_day
  claim if @within_days is some(days) { result.high - anchor_day <= days }
  claim every day: Int { result.has(day) == @allows(anchor_day, day) }

  high = if @within_days is some(days) { min(anchor_day + days, @last_day) } else { @last_day }
  Span { low: anchor_day + 1, high }
}

// The field holds the id of a record of an earlier type. A reference has no `max_children`.
pub data Link { parent_type: Size, list_name: Text, relation: Relation, max_children: FamilySize? }

pub data FieldKey { type_index: Size, field_index: Size }
pub data RecordKey { type_index: Size, id: Int }

pub fn Schema.find_type(self, name: Str) -> Size? { @types.find_where(it => it.name == name) }

pub fn RecordType.find_field(self, name: Str) -> Size? { @fields.find_where(it => it.name == name) }

pub fn Schema.field(self, key: FieldKey) -> read Field {
  @types[key.type_index].fields[key.field_index]
}

pub fn Schema.link(self, key: FieldKey) -> read Link {
  :link(link) = @field(key).source else panic("the field is a link")
  link
}

// Returns the fields that hold an id of this type, in the order of the definition.
pub fn Schema.links_to(self, parent_type: Size) -> List<FieldKey> {
  claim every key in result {
    @source(key) is some(:link(link)) and link.parent_type == parent_type
  }

  claim every key: FieldKey {
    if @source(key) is some(:link(link)) and link.parent_type == parent_type { result.has(key) }
  }

  var keys = List<FieldKey>()
  for type_index, record_type in @types {
    for field_index, field in record_type.fields {
      if field.source is :link(link) and link.parent_type == parent_type {
        keys.push(FieldKey { type_index, field_index })
      }
    }
  }

  keys
}

pub fn Schema.find_list(self, parent_type: Size, name: Str) -> FieldKey? {
  claim if result is some(key) {
    @source(key) is some(:link(link)) and link.parent_type == parent_type and link.list_name == name
  }

  @links_to(parent_type).first_where(key => @link(key).list_name == name)
}

pub fn Schema.generates(self, key: RecordKey) -> Bool {
  1 <= key.id <= @types[key.type_index].count
}

// Returns the record's values, in the order of its type's fields.
pub fn Schema.generate(self, key: RecordKey) -> List<Value> uses nothing {
  claim result.size == @types[key.type_index].fields.size
  claim every field_index in 0..result.size {
    @gives(FieldKey { type_index: key.type_index, field_index }, key.id, result[field_index])
  }

  List.filled_by(@types[key.type_index].fields.size, index => @generate_value(key, index))
}

// allow(may-not-terminate): a date only follows a field that comes earlier in the definition.
pub fn Schema.generate_value(self, key: RecordKey, field_index: Size) -> Value uses nothing {
  require @generates(key)
  claim @gives(FieldKey { type_index: key.type_index, field_index }, key.id, result)

  field = @types[key.type_index].fields[field_index]
  position = key.id - 1
  match field.source {
    :uniform(span) => :number(span.draw(field.dice, position))
    :weighted(weights) => :number(weights.draw(field.dice, position))
    :pattern(pattern) => :text(pattern.text_at(position))
    :unique(unique) => unique.value_at(position)
    :link(link) => :number(link.relation.parent_of(position) + 1)
    :later(later) => {
      id = if later.via is some(via) { @generate_value(key, via).as_number() } else { key.id }
      anchor = RecordKey { type_index: later.anchor.type_index, id }
      anchor_day = @generate_value(anchor, later.anchor.field_index).as_number()
      :number(later.days_after(anchor_day).draw(field.dice, position))
    }
  }
}

pub fn Schema.record_json(self, key: RecordKey, values: [Value]) -> RawJson {
  var object = json.object().int("id", key.id)
  for index, field in @types[key.type_index].fields {
    object = object.raw(field.name, field.notation.json_of(values[index]))
  }

  object.finish_raw()
}
