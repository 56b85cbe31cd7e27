// What it means for a Schema to be the one that a definition describes.
part of compile

pub spec fn describes(definition: Definition, types: [RecordType]) -> Bool {
  types.size == definition.types.size
    and every i in 0..types.size { describes_type(definition.types[i], types[..i], types[i]) }
}

spec fn describes_type(wanted: TypeDefinition, earlier: [RecordType], own: RecordType) -> Bool {
  own.name == wanted.name
    and (if wanted.count is some(count) { own.count == count })
    and own.fields.size == wanted.fields.size
    and every i in 0..own.fields.size {
      describes_field(wanted.fields[i], earlier, own.name, own.fields[..i], own.fields[i])
    }
}

spec fn describes_field(
  wanted: FieldDefinition,
  earlier: [RecordType],
  own_name: Str,
  before: [Field],
  field: Field,
) -> Bool {
  field.name == wanted.name
    and (field.source is :unique(_)) == wanted.unique
    and match wanted.kind.value {
      :number(number) => describes_number(number, field.notation, field.source)
      :boolean(boolean) => describes_boolean(boolean.percent_true, field.notation, field.source)
      :choice(choice) => describes_choice(choice, field.notation, field.source)
      :date(date) => field.notation is :date and describes_date(date, earlier, before, field.source)
      :text(text) => field.notation is :text and describes_text(text.pattern, field.source)
      :parent(parent) => field.notation is :number(0)
        and field.source is :link(link)
        and describes_parent(parent, earlier, own_name, link)
      :reference(reference) => field.notation is :number(0)
        and field.source is :link(link)
        and describes_reference(reference, earlier, own_name, link)
    }
}

spec fn describes_number(number: NumberKind, notation: Notation, source: Source) -> Bool {
  notation == :number(number.places)
    and source.span() is some(span)
    and values.units_of(number.min, number.places) == span.low
    and values.units_of(number.max, number.places) == span.high
}

spec fn describes_boolean(percent_true: Int, notation: Notation, source: Source) -> Bool {
  notation is :boolean
    and has_options(source, 2)
    and if source is :weighted(weights) {
      weights.weight_of(0) == 100 - percent_true and weights.weight_of(1) == percent_true
    }
}

spec fn describes_choice(choice: ChoiceKind, notation: Notation, source: Source) -> Bool {
  notation is :choice(options)
    and options.size == choice.options.size
    and has_options(source, options.size)
    and every i, option in choice.options {
      options[i] == option.value
        and if source is :weighted(weights) { weights.weight_of(i) == option.weight }
    }
}

spec fn has_options(source: Source, count: Int) -> Bool {
  match source {
    :weighted(weights) => weights.size() == count
    :unique(unique) => unique.pool is :numbers(span) and span.low == 0 and span.high == count - 1
    else => false
  }
}

spec fn describes_date(
  date: DateKind,
  earlier: [RecordType],
  before: [Field],
  source: Source,
) -> Bool {
  after = date.after
    else return source.span() is some(span)
      and date.from is some(from)
      and span.low == from.day_number()
      and span.high == date.to.day_number()

  source is :later(later)
    and later.last_day == date.to.day_number()
    and later.within_days == date.within_days
    and is_anchor_at(after, earlier, before, later)
}

// Whether `path` is the anchor's name, after that of the parent field if there is one.
spec fn is_anchor_at(path: Str, earlier: [RecordType], before: [Field], later: Later) -> Bool {
  anchor = schema.anchor_of(earlier, before, later) else return false
  anchor.notation is :date and match later.via {
    none => path == anchor.name
    some(via) =>
      before.get(via) is some(link) and path.bytes == link.name.bytes + ['.'] + anchor.name.bytes
  }
}

spec fn describes_text(written: Str, source: Source) -> Bool {
  match source {
    :pattern(texts) => counts_all_of(written, texts)
    :unique(unique) => unique.pool is :texts(texts) and counts_all_of(written, texts)
    else => false
  }
}

spec fn counts_all_of(written: Str, texts: Pattern) -> Bool {
  pattern.capped(texts.text_count()) == pattern.capped(pattern.possible_texts(written.bytes))
}

spec fn describes_parent(
  parent: ParentKind,
  earlier: [RecordType],
  own_name: Str,
  link: Link,
) -> Bool {
  leads_to(link, earlier, parent.type_name)
    and link.list_name == (parent.listed_as else own_name)
    and link.max_children == parent.max
    and schema.has_families(link.relation, parent.min, parent.max)
}

spec fn describes_reference(
  reference: ReferenceKind,
  earlier: [RecordType],
  own_name: Str,
  link: Link,
) -> Bool {
  leads_to(link, earlier, reference.type_name)
    and link.list_name == (reference.listed_as else own_name)
    and link.max_children is none
}

spec fn leads_to(link: Link, earlier: [RecordType], type_name: Str) -> Bool {
  earlier.get(link.parent_type) is some(parent)
    and parent.name == type_name
    and link.relation.parent_count() == parent.count
}

// A type's count is worked out before its fields are, and has to be what its parent field makes.
spec fn has_room_for(wanted: FieldDefinition, earlier: Schema, count: Int, dice: Dice) -> Bool {
  if wanted.kind.value is :parent(parent) { count == children_of(parent, earlier, dice) }
}

spec fn children_of(parent: ParentKind, earlier: Schema, dice: Dice) -> Int {
  parent_type = earlier.find_type(parent.type_name) else return 0
  if parent.min > parent.max { return 0 }
  Relation.between(earlier.types[parent_type].count, parent.min, parent.max, dice).child_count()
}
