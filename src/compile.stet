// Turns a definition into a Schema, or refuses it with a 400 that names the type or field at fault.
part proofs/compile

import error
import ./definition {
  ChoiceKind, DateKind, Definition, FieldDefinition, NumberKind, ParentKind, Percent, RecordCount,
  ReferenceKind, TypeDefinition, max_records,
}
import ./dice { Dice }
import ./pattern { Pattern }
import ./relation as relations { Relation }
import ./schema { Field, FieldKey, Later, Link, RecordType, Schema, Source }
import ./span { Span }
import ./unique { Pool, Unique }
import ./values { Notation }
import ./weights { Weights }

pub fn compile(definition: Definition) -> Schema uses nothing {
  claim if succeeds { describes(definition, result.types) }

  var compiled = Schema.empty()
  for at, wanted in definition.types {
    invariant compiled.types.size == at and every i in 0..at {
      describes_type(definition.types[i], compiled.types[..i], compiled.types[i])
    }

    dice = Dice(definition.seed).named(wanted.name)
    compiled.add(compile_type(compiled, wanted, dice))
  }

  compiled
}

// `earlier` has the types that come before this one.
fn compile_type(earlier: Schema, wanted: TypeDefinition, dice: Dice) -> RecordType {
  claim if succeeds { describes_type(wanted, earlier.types, result) }
  claim if succeeds {
    schema.has_sound_fields(earlier.types, result.count, result.fields)
  }

  if earlier.find_type(wanted.name) is not none {
    fail error.with_field(error.bad_request("another type has this name"), wanted.name)
  }

  count = count_records(earlier, wanted, dice)
  var record_type = RecordType { name: wanted.name, count, fields: [] }
  for at, field in wanted.fields {
    spec fields = record_type.fields

    invariant record_type.name == wanted.name and record_type.count == count and fields.size == at

    compiled = compile_field(earlier, record_type, field, dice.named(field.name)) catch e {
      fail error.with_field(e, "{wanted.name}.{field.name}")
    }

    record_type.fields.push(compiled)
  }

  record_type
}

fn count_records(earlier: Schema, wanted: TypeDefinition, dice: Dice) -> RecordCount {
  claim if succeeds and wanted.count is some(count) { result == count }
  claim if succeeds {
    every field in wanted.fields { has_room_for(field, earlier, result, dice.named(field.name)) }
  }

  parents = wanted.fields.filter_map(field => {
    :parent(parent) = field.kind.value else return none
    (copy field.name, copy parent)
  })

  if wanted.count is some(count) and parents.is_empty() { return count }
  if wanted.count is not none or parents.size != 1 {
    fail error.with_field(
      error.bad_request("it needs either a count or one parent field"),
      wanted.name,
    )
  }

  (name, parent) = parents[0]
  link = parent_link(earlier, wanted.name, parent, dice.named(name)) catch e {
    fail error.with_field(e, "{wanted.name}.{name}")
  }

  link.relation.child_count()
}

// `own` has the fields that come before this one.
fn compile_field(earlier: Schema, own: RecordType, wanted: FieldDefinition, dice: Dice) -> Field {
  proved require has_room_for(wanted, earlier, own.count, dice)
  proved require schema.has_sound_fields(earlier.types, own.count, own.fields)
  claim if succeeds {
    describes_field(wanted, earlier.types, own.name, own.fields, result)
  }

  claim if succeeds {
    schema.is_sound(earlier.types, own.count, own.fields, result)
  }

  error.check(wanted.name != "id", "every record has an id already")
  error.check(own.find_field(wanted.name) is none, "another field has this name")
  (notation, source) = match wanted.kind.value {
    :number(number) => compile_number(number)
    :boolean(boolean) => compile_boolean(boolean.percent_true)
    :choice(choice) => compile_choice(choice)
    :date(date) => compile_date(earlier, own, date)
    :text(text) => compile_text(own, text.pattern, dice)
    :parent(parent) => compile_link(earlier, own, parent_link(earlier, own.name, parent, dice))
    :reference(reference) =>
      compile_link(earlier, own, reference_link(earlier, own, reference, dice))
  }

  var field = Field { name: wanted.name, notation, source, dice }
  if wanted.unique {
    field.source = :unique(Unique(pool_of(source), own.count, dice))
  }

  field
}

fn pool_of(source: Source) -> Pool {
  match source {
    :uniform(span) => :numbers(span)
    :weighted(weights) => {
      error.check(weights.are_equal(), "a unique field can't favor some values over others")
      :numbers(Span { low: 0, high: weights.size() - 1 })
    }
    :pattern(texts) => :texts(texts)
    :unique(unique) => unique.pool
    :later(_) => fail error.bad_request("a date can't be both unique and after another")
    :link(_) => fail error.bad_request("for one child each, use a parent field whose max is 1")
  }
}

fn compile_number(number: NumberKind) -> (Notation, Source) {
  claim if succeeds {
    result.1 is :uniform(_) and describes_number(number, result.0, result.1)
  }

  (some(low), some(high)) = (
    values.units_of(number.min, number.places),
    values.units_of(number.max, number.places),
  )
    else fail error.bad_request(
      "min and max may have {number.places} decimal places, and 15 digits in all"
    )

  error.check(low <= high, "min is above max")
  (:number(number.places), :uniform(Span { low, high }))
}

fn compile_boolean(percent_true: Percent) -> (Notation, Source) {
  (:boolean, :weighted(Weights([100 - percent_true, percent_true])))
}

fn compile_choice(choice: ChoiceKind) -> (Notation, Source) {
  claim if succeeds {
    result.1 is :weighted(_) and describes_choice(choice, result.0, result.1)
  }

  options = choice.options.map(it => it.value)
  weights = choice.options.map(it => it.weight)
  error.check(Set.of(options).size == options.size, "an option is listed twice")
  error.check(weights.any(weight => weight > 0), "it needs an option whose weight is above 0")
  (:choice(options), :weighted(Weights(weights)))
}

fn compile_date(earlier: Schema, own: RecordType, date: DateKind) -> (Notation, Source) {
  claim if succeeds {
    result.0 is :date and describes_date(date, earlier.types, own.fields, result.1)
  }

  claim if succeeds { result.1 is :uniform(_) | :later(_) }
  claim if succeeds and result.1 is :later(later) {
    schema.anchor_of(earlier.types, own.fields, later)?.days() is some((_, last))
      and last < later.last_day
  }

  last_day = date.to.day_number()
  match (date.from, date.after) {
    (some(from), none) => {
      error.check(from <= date.to, "from is after to")
      error.check(date.within_days is none, "within_days needs after")
      (:date, :uniform(Span { low: from.day_number(), high: last_day }))
    }
    (none, some(after)) => {
      (anchor, via) = find_anchor(earlier, own, after) else fail error.bad_request(
        "after has to name an earlier date field, or one of the parent's"
      )

      field = if via is none { own.fields[anchor.field_index] } else { earlier.field(anchor) }
      error.check(
        field.source.highest() is some(highest) and highest < last_day,
        "to has to be later than the to of the date that it comes after",
      )

      (:date, :later(Later { anchor, via, last_day, within_days: date.within_days }))
    }
    else => fail error.bad_request("it needs either from or after")
  }
}

// Returns the date field that `path` names, and the parent field that leads to it.
fn find_anchor(earlier: Schema, own: RecordType, path: Str) -> (FieldKey, Size?)? {
  (first, second) = path.cut('.')
  name = second
    else return (
      FieldKey { type_index: earlier.types.size, field_index: try find_date(own, first) },
      none,
    )

  via = try own.find_field(first)
  :link(link) = own.fields[via].source else return none

  // A reference won't do. It could have millions of children to check when the anchor is edited.
  if link.max_children is none { return none }
  field_index = try find_date(earlier.types[link.parent_type], name)
  (FieldKey { type_index: link.parent_type, field_index }, via)
}

fn find_date(record_type: RecordType, name: Str) -> Size? {
  index = try record_type.find_field(name)
  if record_type.fields[index].notation is :date { index } else { none }
}

fn compile_text(own: RecordType, source: Str, dice: Dice) -> (Notation, Source) {
  claim if succeeds {
    result is (:text, :pattern(texts)) and counts_all_of(source, texts)
  }

  texts = Pattern.parse(source, dice, name => {
    :pattern(copied) = own.fields[try own.find_field(name)].source else return none
    copied
  })

  (:text, :pattern(texts))
}

fn compile_link(earlier: Schema, own: RecordType, take link: Link) -> (Notation, Source) {
  is_taken = earlier.find_list(link.parent_type, link.list_name) is not none
    or own.fields.any(field => {
      field.source is :link(other)
        and other.parent_type == link.parent_type
        and other.list_name == link.list_name
    })

  error.check(not is_taken, "its parent has a list of that name already, so set listed_as")
  (:number(0), :link(link))
}

fn parent_link(earlier: Schema, child_name: Str, parent: ParentKind, dice: Dice) -> Link {
  claim if succeeds { describes_parent(parent, earlier.types, child_name, result) }
  claim if succeeds {
    result.relation.child_count() == children_of(parent, earlier, dice)
  }

  parent_type = earlier_type(earlier, parent.type_name)
  error.check(parent.min <= parent.max, "min is above max")
  relation = Relation.between(earlier.types[parent_type].count, parent.min, parent.max, dice)
  prove every position in 0..relation.parent_count() {
    parent.min <= relation.family_size(position) <= parent.max
  } by {
    relations.families_keep_to_their_sizes(
      relation.parent_count(),
      parent.min,
      parent.max,
      dice,
      position,
    )
  }

  error.check(relation.child_count() <= max_records, "it would make over {max_records} records")
  Link {
    parent_type,
    list_name: parent.listed_as else child_name,
    relation,
    max_children: parent.max,
  }
}

fn reference_link(earlier: Schema, own: RecordType, reference: ReferenceKind, dice: Dice) -> Link {
  claim if succeeds {
    describes_reference(reference, earlier.types, own.name, result)
  }

  claim if succeeds { result.relation.child_count() == own.count }

  parent_type = earlier_type(earlier, reference.type_name)
  parents = earlier.types[parent_type].count
  error.check(parents > 0 or own.count == 0, "the type that it refers to has no records")
  relation = Relation.spread(parents, own.count, dice)
  Link { parent_type, list_name: reference.listed_as else own.name, relation, max_children: none }
}

fn earlier_type(earlier: Schema, name: Str) -> Size {
  earlier.find_type(name) else fail error.bad_request("type has to name an earlier type")
}
