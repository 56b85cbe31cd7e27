// Answers a query on a list, by finding the records that match and then picking the page that a
// sort of them would give. It's worked out from the view each time, and nothing is kept.
part proofs/search

import ./matching { Matches }
import ./query { Column, Filter, Query, SortField }
import ./schema { FieldKey, RecordKey }
import ./selection { Place }
import ./sort_key { Ordering }
import ./values { Value }
import ./view as views { Page, View }

// A sort key has at most 3 KB of text, so this many take at most 12 MB.
const sample_size = 4096

// A type's list, or that of the records whose field names one parent.
pub type ListKey = of_type(Size) | of_parent(field: FieldKey, parent_id: Int)

pub fn ListKey.type_index(self) -> Size {
  match self {
    :of_type(type_index) => type_index
    :of_parent(field, _) => field.type_index
  }
}

pub fn page(view: View, list: ListKey, query: Query, offset: Size, limit: Size) -> Page
    uses nothing {
  claim if succeeds and list.is_in(view) and not query.is_empty() {
    is_page_of(result, wanted_ids(view, list, query.filters), offset, limit)
  }

  if query.is_empty() { return plain_page(view, list, offset, limit) }
  found = find(view, list, query)
  places = sorted_places(view, list, found, query.order, offset, limit)
  keys = places.map(place => RecordKey { type_index: found.type_index, id: found.ids[place] })
  Page { keys, total: found.ids.size }
}

fn plain_page(view: View, list: ListKey, offset: Size, limit: Size) -> Page {
  match list {
    :of_type(type_index) => view.page(type_index, offset, limit)
    :of_parent(field, parent_id) => view.children(field, parent_id, offset, limit)
  }
}

// Returns the list's records that pass the query's filters.
fn find(view: View, list: ListKey, query: Query) -> Matches {
  spec wanted = wanted_ids(view, list, query.filters)
  claim if succeeds and list.is_in(view) {
    result.ids.size == wanted.size and every id in result.ids { wanted.has(id) }
  }

  filters = filters_within(list, query.filters)
  found = matching.matches(view, list.type_index(), filters, query.order)
  proof the_matches_are_the_wanted_ids(view, list, query.filters, filters, found.ids)
  found
}

// A parent's list is its children's type with one more `is` filter. If the query's own `is` on that
// field leaves out the parent, the new one allows nothing, so that a huge list needn't be visited.
fn filters_within(list: ListKey, filters: [Filter]) -> List<Filter> {
  claim narrows_to(list, filters, result)

  :of_parent(field, parent_id) = list else return filters
  (column, parent) = (Column.field(field.field_index), Value.number(parent_id))
  is_left_out = filters.any(it => {
    it.column == column and it.condition is :one_of(wanted) and not wanted.has(parent)
  })

  parents = if is_left_out { Set<Value>() } else { Set.of([parent]) }
  filters + [Filter { column, condition: :one_of(parents) }]
}

// Returns the places of the matches that are on this page, in order.
fn sorted_places(
  view: View,
  list: ListKey,
  found: Matches,
  order: [SortField],
  offset: Size,
  limit: Size,
) -> List<Place> {
  claim result.size == max(min(limit, found.ids.size - offset), 0)

  orderings = order.map(by => Ordering(view.schema.types[found.type_index], by))
  (first, others) = (orderings.first_items(1), orderings[min(1, orderings.size)..])
  selection.sorted_part(
    selection.all_places(found.ids.size),
    offset,
    offset + limit,
    sample_size,
    place => key_of(view, found, first, place),
    place => tie_breaker(view, list, found, others, place),
  )
}

// Records that tie on the sort's first field go by its others, and then by the list's usual order.
fn tie_breaker(
  view: View,
  list: ListKey,
  found: Matches,
  others: [Ordering],
  place: Place,
) -> (List<u8>, Int) {
  (key_of(view, found, others, place), usual_order(view, list, found.ids[place]))
}

fn key_of(view: View, found: Matches, orderings: [Ordering], place: Place) -> List<u8> {
  var key = List<u8>()
  for ordering in orderings {
    ordering.write(found.value(view, ordering.by.column, place), edit key)
  }

  key
}

// Returns a number that puts the list's records in their usual order.
fn usual_order(view: View, list: ListKey, id: Int) -> Int {
  match list {
    :of_type(_) => id
    :of_parent(field, parent_id) => view.order_among_children(field, parent_id, id)
  }
}
