// Finds the records that pass a query's filters. Nothing is indexed or cached. A filter on an id, a
// unique value or a parent leads straight to its records, and any other has to try them all.
part proofs/matching

import error
import ./query { Column, Filter, SortField }
import ./schema { FieldKey, RecordKey, RecordType, Schema }
import ./selection { Place }
import ./values { Value }
import ./view as views { View }

// A query may visit this many generated records, and any number of a tester's.
const max_visited = 5_000_000

// The records that a query found, in no particular order. A record's place is its index in `ids`.
// A date may take a walk through many ancestors, so what a filter worked out for one column may be
// kept for the sort.
pub type Matches {
  pub readonly type_index: Size,
  pub readonly ids: List<Int>,
  kept_column: Column?,
  kept_numbers: List<Int>,
}

// Returns what the record at this place has in a column.
pub fn Matches.value(self, view: View, column: Column, place: Place) -> Value {
  claim if @keeps_true_numbers(view) { is_cell(view, @type_index, column, @ids[place], result) }

  if column == @kept_column { return :number(@kept_numbers[place]) }
  cell(view, @type_index, column, @ids[place])
}

// Returns the records that pass every filter. `order` only decides which column is kept.
pub fn matches(view: View, type_index: Size, filters: [Filter], order: [SortField]) -> Matches {
  claim if succeeds { are_all_that_pass(view, type_index, filters, result.ids) }
  claim if succeeds {
    result.type_index == type_index and result.keeps_true_numbers(view)
  }

  var ids = choose_lookup(view.schema, type_index, filters).ids(view)
  kept_column = column_to_keep(view.schema.types[type_index], filters, order)

  // A second list of ids, or one that grew by doubling, could use up a request's memory. So those
  // that pass are moved to the front.
  var kept_numbers = List<Int>(), passed: Size = 0
  if kept_column is not none { kept_numbers.reserve(ids.size) }
  spec tried = ids
  for at in 0..ids.size {
    invariant passed <= at
      and ids.size == tried.size
      and every i in at..ids.size { ids[i] == tried[i] }
    invariant views.has_no_repeats(ids[..passed]) and every it: Int {
      ids[..passed].has(it) == (tried[..at].has(it) and passes_all(view, type_index, filters, it))
    }

    invariant if kept_column is some(column) {
      are_numbers_of(view, type_index, column, ids[..passed], kept_numbers)
    }

    id = ids[at]
    :passed(kept) = try_filters(view, type_index, filters, kept_column, id) else continue
    ids[passed] = id
    passed += 1
    if kept is some(number) { kept_numbers.push(number) }
  }

  ids.truncate(passed)
  Matches { type_index, ids, kept_column, kept_numbers }
}

// Returns the first of the sort's fields that a filter bounds, among those that take longer to work
// out again than to keep.
fn column_to_keep(record_type: RecordType, filters: [Filter], order: [SortField]) -> Column? {
  claim if result is some(column) { filters.any(it => it.column == column) }

  for by in order {
    :field(index) = by.column else continue
    if record_type.fields[index].source is :uniform(_) { continue }
    if filters.any(it => it.column == by.column and it.condition is :between(_, _)) {
      return by.column
    }
  }

  none
}

// A record that passes has a number to keep if a filter read the column that's kept.
type Outcome = left_out | passed(kept: Int?)

fn try_filters(
  view: View,
  type_index: Size,
  filters: [Filter],
  kept_column: Column?,
  id: Int,
) -> Outcome {
  claim (result is :passed(_)) == passes_all(view, type_index, filters, id)
  claim if result is :passed(kept)
      and kept_column is some(column)
      and filters.any(it => it.column == column) {
    kept is some(number) and is_cell(view, type_index, column, id, :number(number))
  }

  var kept: Int? = none
  for filter in filters {
    value = cell(view, type_index, filter.column, id)
    if not filter.condition.allows(value) { return :left_out }
    if filter.column == kept_column { kept = value.as_number() }
  }

  :passed(kept)
}

// Returns what one of the view's records has in this column.
fn cell(view: View, type_index: Size, column: Column, id: Int) -> Value {
  claim is_cell(view, type_index, column, id, result)

  match column {
    :id => :number(id)
    :field(field_index) => view.value(FieldKey { type_index, field_index }, id)
  }
}

// The records that are worth trying.
type Lookup =
  | whole_type(type_index: Size)
  | by_id(type_index: Size, ids: Set<Int>)
  | by_unique(FieldKey, Set<Value>)
  | by_parent(FieldKey, Set<Int>)

// Returns the lookup that visits the fewest records, and fails if even that's too many.
fn choose_lookup(schema: Schema, type_index: Size, filters: [Filter]) -> Lookup {
  claim if succeeds { is_offered(schema, type_index, filters, result) }

  var best = Lookup.whole_type(type_index)
  for filter in filters {
    lookup = lookup_for(schema, type_index, filter) else continue
    if lookup.size(schema) < best.size(schema) { best = lookup }
  }

  if best.size(schema) > max_visited {
    fail error.new(
      422,
      "filter by an id, or a unique, parent or reference field, to at most {max_visited} records",
      code: "list_too_large",
    )
  }

  best
}

fn lookup_for(schema: Schema, type_index: Size, filter: Filter) -> Lookup? {
  claim if result is some(lookup) { lookup.follows(schema, type_index, filter) }

  :one_of(wanted) = filter.condition else return none
  :field(field_index) = filter.column else return :by_id(type_index, numbers_in(wanted))
  field = FieldKey { type_index, field_index }
  match schema.field(field).source {
    :unique(_) => :by_unique(field, wanted)
    :link(_) => :by_parent(field, numbers_in(wanted))
    :uniform(_) | :weighted(_) | :pattern(_) | :later(_) => none
  }
}

fn numbers_in(wanted: Set<Value>) -> Set<Int> {
  claim are_numbers_in(wanted, result)

  Set.of(wanted.map(value => value.as_number()))
}

// Returns the most generated records that it can find.
fn Lookup.size(self, schema: Schema) -> Int {
  match self {
    :whole_type(type_index) => schema.types[type_index].count
    :by_id(_, ids) => ids.size
    :by_unique(_, wanted) => wanted.size
    :by_parent(field, parent_ids) =>
      parent_ids.keys().sum(id => views.generated_children(schema.link(field).relation, id))
  }
}

fn Lookup.ids(self, view: View) -> List<Int> {
  claim views.has_no_repeats(result) and every id: Int { result.has(id) == @finds(view, id) }

  match self {
    :whole_type(type_index) => view.ids(type_index)
    :by_id(type_index, ids) => ids.keys().filter(id => view.has(RecordKey { type_index, id }))
    :by_unique(field, wanted) => {
      :unique(unique) = view.schema.field(field).source else panic("the field is unique")
      var ids = List<Int>()
      for value in wanted {
        invariant views.has_no_repeats(ids) and every id: Int {
          ids.has(id) == any seen in wanted { not _rest.has(seen) and view.holds(field, id, seen) }
        }

        ids.append(view.holders(field, unique, value))
      }

      ids
    }
    :by_parent(field, parent_ids) => view.children_of_any(field, parent_ids, Int.max_value())
  }
}
