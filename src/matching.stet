// Finds the records that pass a query's filters. Nothing is indexed or cached. A filter on an id, a
// unique value or a parent leads straight to its records, and any other has to try them all.
part proofs/matching

import error
import ./query { Column, Filter }
import ./schema { FieldKey, RecordKey, Schema }
import ./values { Value }
import ./view as views { View }

// A query may visit this many generated records, and any number of a tester's.
const max_visited = 5_000_000

// Returns the ids of the records that pass every filter, in no particular order.
pub fn matches(view: View, type_index: Size, filters: [Filter]) -> List<Int> {
  claim if succeeds { are_all_that_pass(view, type_index, filters, result) }

  lookup = choose_lookup(view.schema, type_index, filters)
  var ids = lookup.ids(view)
  ids.retain(id => passes(view, type_index, filters, id))
  ids
}

// `numbers` has what each of these records holds in the column.
pub data Numbered { column: Column, ids: List<Int>, numbers: List<Int> }

// Like `matches`, but keeps the numbers that it works out for the filter at `bounded`.
pub fn matches_with_numbers(
  view: View,
  type_index: Size,
  filters: [Filter],
  bounded: Size,
) -> Numbered {
  claim if succeeds { are_all_that_pass(view, type_index, filters, result.ids) }
  claim if succeeds { are_numbers_of(view, type_index, result) }

  tried = choose_lookup(view.schema, type_index, filters).ids(view)
  (earlier, filter, later) = (filters[..bounded], filters[bounded], filters[bounded + 1..])

  // Lists that grew by doubling could use up a request's memory.
  var ids = List<Int>(), numbers = List<Int>()
  ids.reserve(tried.size)
  numbers.reserve(tried.size)
  for at, id in tried {
    invariant views.has_no_repeats(ids) and every it: Int {
      ids.has(it) == (tried[..at].has(it) and passes_all(view, type_index, filters, it))
    }

    if not passes(view, type_index, earlier, id) { continue }
    value = cell(view, type_index, filter.column, id)
    if filter.condition.allows(value) and passes(view, type_index, later, id) {
      ids.push(id)
      numbers.push(value.as_number())
    }
  }

  Numbered { column: filter.column, ids, numbers }
}

fn passes(view: View, type_index: Size, filters: [Filter], id: Int) -> Bool {
  claim result == passes_all(view, type_index, filters, id)

  filters.all(filter => filter.condition.allows(cell(view, type_index, filter.column, id)))
}

// Returns what one of the view's records has in this column.
pub fn cell(view: View, type_index: Size, column: Column, id: Int) -> Value {
  claim is_cell(view, type_index, column, id, result)

  match column {
    :id => :number(id)
    :field(field_index) => view.value(FieldKey { type_index, field_index }, id)
  }
}

// The records that are worth trying.
type Lookup =
  | whole_type(type_index: Size)
  | by_id(type_index: Size, ids: Set<Int>)
  | by_unique(FieldKey, Set<Value>)
  | by_parent(FieldKey, Set<Int>)

// Returns the lookup that visits the fewest records, and fails if even that's too many.
fn choose_lookup(schema: Schema, type_index: Size, filters: [Filter]) -> Lookup {
  claim if succeeds { is_offered(schema, type_index, filters, result) }

  var best = Lookup.whole_type(type_index)
  for filter in filters {
    lookup = lookup_for(schema, type_index, filter) else continue
    if lookup.size(schema) < best.size(schema) { best = lookup }
  }

  if best.size(schema) > max_visited {
    fail error.new(
      422,
      "filter by an id, or a unique, parent or reference field, to at most {max_visited} records",
      code: "list_too_large",
    )
  }

  best
}

fn lookup_for(schema: Schema, type_index: Size, filter: Filter) -> Lookup? {
  claim if result is some(lookup) { lookup.follows(schema, type_index, filter) }

  :one_of(wanted) = filter.condition else return none
  :field(field_index) = filter.column else return :by_id(type_index, numbers_in(wanted))
  field = FieldKey { type_index, field_index }
  match schema.field(field).source {
    :unique(_) => :by_unique(field, wanted)
    :link(_) => :by_parent(field, numbers_in(wanted))
    :uniform(_) | :weighted(_) | :pattern(_) | :later(_) => none
  }
}

fn numbers_in(wanted: Set<Value>) -> Set<Int> {
  claim are_numbers_in(wanted, result)

  Set.of(wanted.map(value => value.as_number()))
}

// Returns the most generated records that it can find.
fn Lookup.size(self, schema: Schema) -> Int {
  match self {
    :whole_type(type_index) => schema.types[type_index].count
    :by_id(_, ids) => ids.size
    :by_unique(_, wanted) => wanted.size
    :by_parent(field, parent_ids) =>
      parent_ids.keys().sum(id => views.generated_children(schema.link(field).relation, id))
  }
}

fn Lookup.ids(self, view: View) -> List<Int> {
  claim views.has_no_repeats(result) and every id: Int { result.has(id) == @finds(view, id) }

  match self {
    :whole_type(type_index) => view.ids(type_index)
    :by_id(type_index, ids) => ids.keys().filter(id => view.has(RecordKey { type_index, id }))
    :by_unique(field, wanted) => {
      :unique(unique) = view.schema.field(field).source else panic("the field is unique")
      var ids = List<Int>()
      for value in wanted {
        invariant views.has_no_repeats(ids) and every id: Int {
          ids.has(id) == any seen in wanted { not _rest.has(seen) and view.holds(field, id, seen) }
        }

        ids.append(view.holders(field, unique, value))
      }

      ids
    }
    :by_parent(field, parent_ids) => view.children_of_any(field, parent_ids, Int.max_value())
  }
}
