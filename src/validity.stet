// What it means for a view's records to fit their definition, and the proof that generated ones do.
// edits.stet proves that each change keeps it so. None of this runs.
import ./schema { FieldKey, Later, RecordKey, Schema }
import ./unique
import ./values { Value }
import ./view as views { Change, View }

pub spec fn is_valid(view: View) -> Bool {
  all_values_fit(view) and no_unique_value_repeats(view) and no_family_is_too_large(view)
}

pub spec fn all_values_fit(view: View) -> Bool {
  every field: FieldKey {
    every id: Int {
      if view.exists(field.type_index, id) { fits(view, field, id) }
    }
  }
}

// A number or a date is in its range, a link names a record that exists, and a date that follows
// another is after it.
pub spec fn fits(view: View, field: FieldKey, id: Int) -> Bool {
  match view.schema.source(field) {
    none => true
    some(:link(link)) =>
      view.number(field, id) is some(parent) and view.exists(link.parent_type, parent)
    some(:later(later)) => anchor_id(view, field, later, id) is some(anchor)
      and view.number(later.anchor, anchor) is some(anchor_day)
      and view.number(field, id) is some(day)
      and later.allows(anchor_day, day)
    some(source) => if source.span() is some(span) {
      view.number(field, id) is some(number) and span.low <= number <= span.high
    }
  }
}

// The record whose date this one's follows: the parent that it names now, or else itself.
pub spec fn anchor_id(view: View, field: FieldKey, later: Later, id: Int) -> Int? {
  if later.via is some(via) { view.number(FieldKey { ..field, field_index: via }, id) } else { id }
}

pub spec fn no_unique_value_repeats(view: View) -> Bool {
  every field: FieldKey {
    every id: Int { is_unshared(view, field, id) }
  }
}

// If the field is unique, no other record has this one's value.
pub spec fn is_unshared(view: View, field: FieldKey, id: Int) -> Bool {
  if view.schema.source(field) is some(:unique(_)) {
    every value: Value {
      every other: Int {
        if view.holds(field, id, value) and view.holds(field, other, value) { other == id }
      }
    }
  }
}

pub spec fn no_family_is_too_large(view: View) -> Bool {
  every field: FieldKey {
    every parent: Int { has_few_enough(view, field, parent) }
  }
}

// If it's a parent field, no more than its `max` different records name this parent.
pub spec fn has_few_enough(view: View, field: FieldKey, parent: Int) -> Bool {
  if view.schema.source(field) is some(:link(link)) and link.max_children is some(most) {
    every ids: List<Int> {
      if are_siblings(view, field, parent, ids) { ids.size <= most }
    }
  }
}

pub spec fn are_siblings(view: View, field: FieldKey, parent: Int, ids: [Int]) -> Bool {
  views.has_no_repeats(ids) and every id in ids { view.number(field, id) == parent }
}

pub spec fn has_no_changes(view: View) -> Bool {
  every type_index: Size {
    every id: Int { view.change(type_index, id) is none }
  }
}

// This covers a data set, a new overlay and one that has been reset.
pub proof fn generated_records_are_valid(view: View) {
  require has_no_changes(view)
  claim is_valid(view)

  prove every field: FieldKey {
    every id: Int {
      if view.exists(field.type_index, id) { fits(view, field, id) }
    }
  } by {
    a_generated_value_fits(view, field, id)
  }

  prove every field: FieldKey {
    every id: Int { is_unshared(view, field, id) }
  } by {
    a_generated_value_is_unshared(view, field, id)
  }

  prove every field: FieldKey {
    every parent: Int { has_few_enough(view, field, parent) }
  } by {
    siblings_are_all_listed(view, field, parent)
  }
}

proof fn a_generated_value_fits(view: View, field: FieldKey, id: Int) {
  require has_no_changes(view), view.exists(field.type_index, id)
  claim fits(view, field, id)

  if view.schema.has_field(field) { schema.a_generated_number_fits(view.schema, field, id) }
}

proof fn a_generated_value_is_unshared(view: View, field: FieldKey, id: Int) {
  require has_no_changes(view)
  claim is_unshared(view, field, id)

  if view.schema.source(field) is some(:unique(values)) {
    prove every value: Value {
      every other: Int {
        if view.holds(field, id, value) and view.holds(field, other, value) { other == id }
      }
    } by {
      unique.no_value_is_given_twice(values, id - 1, other - 1, value)
    }
  }
}

// So a limit on a parent's list is a limit on the records that name it.
pub proof fn siblings_are_all_listed(view: View, field: FieldKey, parent: Int) {
  claim if view.schema.source(field) is some(:link(link))
      and link.max_children is some(most)
      and view.listed_by(field, parent).size <= most {
    has_few_enough(view, field, parent)
  }

  if view.schema.source(field) is some(:link(_)) {
    listed = view.listed_by(field, parent)
    views.a_parent_lists_exactly_the_children_that_name_it(view, field, parent)
    prove every ids: List<Int> {
      if are_siblings(view, field, parent, ids) { ids.size <= listed.size }
    } by {
      pigeonhole(ids, id => id, listed)
    }
  }
}

// The order in which a view was given its changes doesn't matter.
pub proof fn only_the_changes_matter(one: View, other: View) {
  require identical(one.schema, other.schema), is_valid(one)
  require every type_index: Size {
    every id: Int {
      identical(one.change(type_index, id), other.change(type_index, id))
    }
  }

  claim is_valid(other)

  prove every field: FieldKey {
    every id: Int {
      if other.exists(field.type_index, id) { fits(other, field, id) }
    }
  }

  prove every field: FieldKey {
    every parent: Int { has_few_enough(other, field, parent) }
  }
}

pub proof fn a_small_family_has_a_short_list(view: View, field: FieldKey, parent: Int, most: Size) {
  require view.schema.source(field) is some(:link(link)) and link.max_children == most
  require has_few_enough(view, field, parent)
  claim view.listed_by(field, parent).size <= most

  views.a_parent_lists_exactly_the_children_that_name_it(view, field, parent)
}
