// What it means to have found a query's records, and which ones a lookup finds.
part of matching

// Whether these are the view's records that pass every filter, each once.
pub spec fn are_all_that_pass(view: View, type_index: Size, filters: [Filter], ids: [Int]) -> Bool {
  views.has_no_repeats(ids) and every id: Int {
    ids.has(id) == (view.exists(type_index, id) and passes_all(view, type_index, filters, id))
  }
}

pub spec fn Matches.keeps_true_numbers(self, view: View) -> Bool {
  if @kept_column is some(column) {
    are_numbers_of(view, @type_index, column, @ids, @kept_numbers)
  }
}

// Whether `numbers` has what each of these records holds in the column.
spec fn are_numbers_of(
  view: View,
  type_index: Size,
  column: Column,
  ids: [Int],
  numbers: [Int],
) -> Bool {
  numbers.size == ids.size
    and every at, id in ids { is_cell(view, type_index, column, id, :number(numbers[at])) }
}

pub spec fn passes_all(view: View, type_index: Size, filters: [Filter], id: Int) -> Bool {
  every filter in filters { is_passed(view, type_index, filter, id) }
}

pub spec fn is_passed(view: View, type_index: Size, filter: Filter, id: Int) -> Bool {
  any value: Value {
    is_cell(view, type_index, filter.column, id, value) and filter.condition.accepts(value)
  }
}

pub spec fn is_cell(view: View, type_index: Size, column: Column, id: Int, value: Value) -> Bool {
  match column {
    :id => value is :number(number) and number == id
    :field(field_index) => view.holds(FieldKey { type_index, field_index }, id, value)
  }
}

spec fn is_offered(schema: Schema, type_index: Size, filters: [Filter], lookup: Lookup) -> Bool {
  identical(lookup, :whole_type(type_index))
    or any filter in filters { lookup.follows(schema, type_index, filter) }
}

// Whether it looks for just the values that this `is` filter allows.
spec fn Lookup.follows(self, schema: Schema, type_index: Size, filter: Filter) -> Bool {
  :one_of(wanted) = filter.condition else return false
  match (self, filter.column) {
    (:by_id(own_type, ids), :id) => own_type == type_index and are_numbers_in(wanted, ids)
    (:by_unique(field, values), :field(field_index)) =>
      field == FieldKey { type_index, field_index } and identical(values, wanted)
    (:by_parent(field, ids), :field(field_index)) => field == FieldKey { type_index, field_index }
      and schema.source(field) is some(:link(_))
      and are_numbers_in(wanted, ids)
    else => false
  }
}

spec fn are_numbers_in(wanted: Set<Value>, numbers: Set<Int>) -> Bool {
  (every value in wanted { value is :number(_) })
    and every number: Int { numbers.has(number) == wanted.has(:number(number)) }
}

spec fn Lookup.finds(self, view: View, id: Int) -> Bool {
  match self {
    :whole_type(type_index) => view.exists(type_index, id)
    :by_id(type_index, ids) => view.exists(type_index, id) and ids.has(id)
    :by_unique(field, wanted) => any value in wanted { view.holds(field, id, value) }
    :by_parent(field, parent_ids) => view.names_any(field, id, parent_ids)
  }
}
