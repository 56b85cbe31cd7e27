// Answers a query on a list. It's worked out from the view each time, and nothing is kept.
part proofs/search

import ./matching { Numbered, cell }
import ./query { Column, Filter, Query, SortField }
import ./schema { FieldKey, RecordKey, RecordType }
import ./selection
import ./sort_key { Ordering }
import ./values { Value }
import ./view as views { Page, View }

// A sort key has at most 3 KB of text, so this many take at most 12 MB.
const sample_size = 4096

// A type's list, or that of the records whose field names one parent.
pub type ListKey = of_type(Size) | of_parent(field: FieldKey, parent_id: Int)

pub fn ListKey.type_index(self) -> Size {
  match self {
    :of_type(type_index) => type_index
    :of_parent(field, _) => field.type_index
  }
}

pub fn page(view: View, list: ListKey, query: Query, offset: Size, limit: Size) -> Page
    uses nothing {
  claim if succeeds and list.is_in(view) and not query.is_empty() {
    is_page_of(result, wanted_ids(view, list, query.filters), offset, limit)
  }

  if query.is_empty() {
    return match list {
      :of_type(type_index) => view.page(type_index, offset, limit)
      :of_parent(field, parent_id) => view.children(field, parent_id, offset, limit)
    }
  }

  type_index = list.type_index()
  filters = filters_within(list, query.filters)
  (items, meaning) = find_items(view, type_index, filters, query.order)
  proof the_matches_are_the_wanted_ids(view, list, query.filters, filters, meaning.all_ids(items))
  total = items.size
  orderings = query.order.map(by => Ordering(view.schema.types[type_index], by))
  (leading, others) = (orderings.first_items(1), orderings[min(1, orderings.size)..])
  shown = selection.sorted_part(
    items,
    offset,
    offset + limit,
    sample_size,
    item => key_of(view, type_index, leading, meaning, item),
    item => (
      key_of(view, type_index, others, meaning, item),
      usual_place(view, list, meaning.id(item)),
    ),
  )

  Page { keys: shown.map(item => RecordKey { type_index, id: meaning.id(item) }), total }
}

// What the items that are sorted stand for. A date may take a walk through many ancestors, so if a
// filter has worked out one of the sort's fields, each item is a place in what that filter found.
type Meaning = ids | places_in(Numbered)

fn Meaning.id(self, item: Int) -> Int {
  if self is :places_in(found) { found.ids[item] } else { item }
}

fn Meaning.known_value(self, column: Column, item: Int) -> Value? {
  :places_in(found) = self else return none
  if found.column == column { :number(found.numbers[item]) } else { none }
}

// Returns one item for each record that passes the filters.
fn find_items(
  view: View,
  type_index: Size,
  filters: [Filter],
  order: [SortField],
) -> (List<Int>, Meaning) {
  bounded = filter_to_reuse(view.schema.types[type_index], order, filters)
    else return (matching.matches(view, type_index, filters), :ids)

  found = matching.matches_with_numbers(view, type_index, filters, bounded)
  (List.filled_by(found.ids.size, place => place), :places_in(found))
}

// Returns the position of a filter that bounds one of the sort's fields, if that field takes longer
// to work out again than to keep.
fn filter_to_reuse(record_type: RecordType, order: [SortField], filters: [Filter]) -> Size? {
  for by in order {
    :field(index) = by.column else continue
    if record_type.fields[index].source is :uniform(_) { continue }
    found = filters.find_where(it => it.column == by.column and it.condition is :between(_, _))
    if found is not none { return found }
  }

  none
}

// A parent's list is its children's type with one more `is` filter. If the query's own `is` on that
// field leaves out the parent, the new one allows nothing, so that a huge list needn't be visited.
fn filters_within(list: ListKey, filters: [Filter]) -> List<Filter> {
  claim narrows_to(list, filters, result)

  :of_parent(field, parent_id) = list else return filters
  (column, parent) = (Column.field(field.field_index), Value.number(parent_id))
  is_left_out = filters.any(it => {
    it.column == column and it.condition is :one_of(wanted) and not wanted.has(parent)
  })

  parents = if is_left_out { Set<Value>() } else { Set.of([parent]) }
  filters + [Filter { column, condition: :one_of(parents) }]
}

// Returns a number that puts the list's records in their usual order.
fn usual_place(view: View, list: ListKey, id: Int) -> Int {
  match list {
    :of_type(_) => id
    :of_parent(field, parent_id) => view.place_among_children(field, parent_id, id)
  }
}

// Returns bytes that `<` puts in the order that was asked for.
fn key_of(
  view: View,
  type_index: Size,
  orderings: [Ordering],
  meaning: Meaning,
  item: Int,
) -> List<u8> {
  var key = List<u8>()
  for ordering in orderings {
    column = ordering.by.column
    value = meaning.known_value(column, item) else cell(view, type_index, column, meaning.id(item))
    ordering.write(value, edit key)
  }

  key
}
