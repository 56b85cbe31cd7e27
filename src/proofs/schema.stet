// What holds of every Schema, and of the values that it generates.
part of schema

// Whether the field agrees with the types and the fields that come before it, in a type that has
// `count` records.
pub spec fn is_sound(earlier: [RecordType], count: Int, before: [Field], field: Field) -> Bool {
  (if field.notation is :date { field.days() is some((first, _)) and first_day <= first })
    and match field.source {
      :uniform(_) | :weighted(_) | :pattern(_) => true
      :unique(unique) => unique.count == count
      :link(link) => earlier.get(link.parent_type) is some(parent)
        and link.relation.parent_count() == parent.count
        and link.relation.child_count() == count
        and if link.max_children is some(most) { has_families(link.relation, 0, most) }
      :later(later) => anchor_of(earlier, before, later) is some(anchor)
        and anchor.days() is some((first, last))
        and first_day <= first
        and last < later.last_day
    }
}

pub spec fn has_sound_fields(earlier: [RecordType], count: Int, fields: [Field]) -> Bool {
  every i in 0..fields.size { is_sound(earlier, count, fields[..i], fields[i]) }
}

pub spec fn has_families(relation: Relation, least: Int, most: Int) -> Bool {
  0 <= most
    and every parent in 0..relation.parent_count() { least <= relation.family_size(parent) <= most }
}

// The field that a date follows, if that's in the same record or in one that a parent field names.
pub spec fn anchor_of(earlier: [RecordType], before: [Field], later: Later) -> Field? {
  via = later.via
    else return if later.anchor.type_index == earlier.size {
      before.get(later.anchor.field_index)
    } else {
      none
    }

  :link(link) = (try before.get(via)).source else return none
  if link.parent_type != later.anchor.type_index or link.max_children is none { return none }
  (try earlier.get(link.parent_type)).fields.get(later.anchor.field_index)
}

// It's 0000-01-01.
pub const first_day = -719_528

// The least and the greatest number that the field can hold, if it's drawn from a range.
pub spec fn Field.days(self) -> (Int, Int)? {
  if @source is :later(later) { return (first_day, later.last_day) }
  span = try @source.span()
  (span.low, span.high)
}

pub spec fn Source.span(self) -> Span? {
  match self {
    :uniform(span) => span
    :unique(unique) => if unique.pool is :numbers(span) { span } else { none }
    else => none
  }
}

pub spec fn Schema.has_field(self, key: FieldKey) -> Bool {
  key.type_index < @types.size and key.field_index < @types[key.type_index].fields.size
}

pub spec fn Schema.source(self, key: FieldKey) -> Source? {
  if @has_field(key) { @types[key.type_index].fields[key.field_index].source } else { none }
}

pub spec fn Schema.count(self, type_index: Int) -> Int { @types.get(type_index)?.count else 0 }

// The number that a record is generated with, in a field that isn't text.
pub spec fn Schema.number_at(self, key: FieldKey, id: Int) -> Int {
  decreases (key.type_index, key.field_index)

  if not @has_field(key) or not 1 <= id <= @count(key.type_index) { return 0 }
  field = @types[key.type_index].fields[key.field_index]
  match field.source {
    :uniform(span) => span.draw(field.dice, id - 1)
    :weighted(weights) => weights.draw(field.dice, id - 1)
    :pattern(_) => 0
    :unique(unique) => unique.number_at(id - 1)
    :link(link) => link.relation.parent_of(id - 1) + 1
    :later(later) => {
      anchor_id = if later.via is some(via) {
        @number_at(FieldKey { ..key, field_index: via }, id)
      } else {
        id
      }

      day = @number_at(later.anchor, anchor_id)
      if first_day <= day < later.last_day {
        later.days_after(day).draw(field.dice, id - 1)
      } else {
        0
      }
    }
  }
}

// Whether the record is generated with this value.
pub spec fn Schema.gives(self, key: FieldKey, id: Int, value: Value) -> Bool {
  match @source(key) {
    none => false
    some(:pattern(pattern)) => value is :text(text) and text.bytes == pattern.rolled_text(id - 1)
    some(:unique(unique)) => unique.gives(id - 1, value)
    some(_) => value is :number(number) and number == @number_at(key, id)
  }
}

// Whether these are all of the values that the record is generated with.
pub spec fn Schema.gives_record(self, key: RecordKey, values: [Value]) -> Bool {
  @types.get(key.type_index)?.fields.size == values.size and every field_index, value in values {
    @gives(FieldKey { type_index: key.type_index, field_index }, key.id, value)
  }
}

// Whether a date may fall on this day, given that of its anchor.
pub spec fn Later.allows(self, anchor_day: Int, day: Int) -> Bool {
  anchor_day < day <= @last_day and if @within_days is some(days) { day - anchor_day <= days }
}

// A generated number is in its range, an option's weight isn't 0, a link names a record that
// exists, and a date comes after the right record's.
pub proof fn a_generated_number_fits(schema: Schema, key: FieldKey, id: Int) {
  require schema.has_field(key), 1 <= id <= schema.count(key.type_index)
  decreases (key.type_index, key.field_index)

  spec number = schema.number_at(key, id)
  claim if schema.source(key)?.span() is some(span) { span.low <= number <= span.high }
  claim if schema.source(key) is some(:weighted(weights)) {
    0 <= number < weights.size() and weights.weight_of(number) > 0
  }

  claim if schema.source(key) is some(:link(link)) { 1 <= number <= schema.count(link.parent_type) }
  claim if schema.source(key) is some(:later(later)) {
    first_day <= number
      and later.allows(schema.number_at(later.anchor, schema.anchor_id(key, later, id)), number)
  }

  if schema.source(key) is some(:later(later)) {
    a_generated_number_fits(schema, later.anchor, schema.anchor_id(key, later, id))
  }
}

// The record whose date this one's follows: its parent, or else itself.
pub spec fn Schema.anchor_id(self, key: FieldKey, later: Later, id: Int) -> Int {
  if later.via is some(via) { @number_at(FieldKey { ..key, field_index: via }, id) } else { id }
}

// This restates a Schema's own claim, for one field.
pub proof fn a_field_refers_to_earlier_ones(schema: Schema, key: FieldKey) {
  spec count = schema.count(key.type_index)
  claim if schema.source(key) is some(:unique(unique)) { unique.count == count }
  claim if schema.source(key) is some(:link(link)) {
    link.parent_type < key.type_index
      and link.relation.parent_count() == schema.count(link.parent_type)
      and link.relation.child_count() == count
      and if link.max_children is some(most) { has_families(link.relation, 0, most) }
  }

  claim if schema.source(key) is some(:later(later)) {
    schema.source(later.anchor) is some(anchor)
      and (anchor is :later(_) or anchor.span() is not none)
      and match later.via {
        none => later.anchor.type_index == key.type_index
        some(via) => schema.source(FieldKey { ..key, field_index: via }) is some(:link(link))
          and link.parent_type == later.anchor.type_index
          and link.max_children is not none
      }
  }
}
