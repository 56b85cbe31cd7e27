// Why the records that a query finds are those of the plain list that pass its filters.
part of search

spec fn ListKey.is_in(self, view: View) -> Bool {
  if self is :of_parent(field, _) { view.schema.source(field) is some(:link(_)) }
}

spec fn plain_ids(view: View, list: ListKey) -> [Int] {
  match list {
    :of_type(type_index) => view.listed(type_index)
    :of_parent(field, parent_id) => view.listed_by(field, parent_id)
  }
}

spec fn wanted_ids(view: View, list: ListKey, filters: [Filter]) -> [Int] {
  opaque

  plain_ids(view, list).filter(id => matching.passes_all(view, list.type_index(), filters, id))
}

// This leaves their order to `selection.sorted_part`.
spec fn is_page_of(shown: Page, ids: [Int], offset: Int, limit: Int) -> Bool {
  shown.total == ids.size
    and shown.keys.size == max(min(limit, ids.size - offset), 0)
    and every key in shown.keys { ids.has(key.id) }
}

// Whether `narrowed` is these filters and, for a parent's list, one that only that parent passes.
spec fn narrows_to(list: ListKey, filters: [Filter], narrowed: [Filter]) -> Bool {
  :of_parent(field, parent_id) = list else return identical(narrowed, filters)
  last = narrowed.last() else return false
  identical(narrowed, filters + [last])
    and last.column == :field(field.field_index)
    and last.condition is :one_of(parents)
    and (every parent in parents { parent == :number(parent_id) })
    and (parents.has(:number(parent_id)) or any filter in filters {
      filter.column == last.column and not filter.condition.accepts(:number(parent_id))
    })
}

proof fn narrowing_keeps_the_list(
  view: View,
  list: ListKey,
  filters: [Filter],
  narrowed: [Filter],
  id: Int,
) {
  require list.is_in(view),
    narrows_to(list, filters, narrowed),
    Int.min_value() <= id <= Int.max_value()
  claim (view.exists(list.type_index(), id)
      and matching.passes_all(view, list.type_index(), narrowed, id))
    == (plain_ids(view, list).has(id) and matching.passes_all(view, list.type_index(), filters, id))

  match list {
    :of_type(type_index) => views.a_list_has_each_record_once_in_order(view, type_index)
    :of_parent(field, parent_id) => {
      views.a_parent_lists_exactly_the_children_that_name_it(view, field, parent_id)
      is_child = view.number(field, id) == parent_id
      last = narrowed[filters.size]

      prove if matching.is_passed(view, field.type_index, last, id) { is_child }
    }
  }
}

proof fn a_plain_list_has_no_repeats(view: View, list: ListKey) {
  require list.is_in(view)
  claim views.has_no_repeats(plain_ids(view, list))
  claim every id in plain_ids(view, list) { 1 <= id <= Int.max_value() }

  match list {
    :of_type(type_index) => views.a_list_has_each_record_once_in_order(view, type_index)
    :of_parent(field, parent_id) =>
      views.a_parent_lists_exactly_the_children_that_name_it(view, field, parent_id)
  }
}

proof fn same_members_same_size(a: [Int], b: [Int]) {
  require views.has_no_repeats(a), views.has_no_repeats(b)
  require every id in a { b.has(id) }, every id in b { a.has(id) }
  claim a.size == b.size

  pigeonhole(a, id => id, b)
  pigeonhole(b, id => id, a)
}

proof fn the_matches_are_the_wanted_ids(
  view: View,
  list: ListKey,
  filters: [Filter],
  narrowed: [Filter],
  ids: [Int],
) {
  require narrows_to(list, filters, narrowed),
    every id in ids { Int.min_value() <= id <= Int.max_value() }
  require matching.are_all_that_pass(view, list.type_index(), narrowed, ids)

  spec wanted = wanted_ids(view, list, filters)
  claim if list.is_in(view) {
    ids.size == wanted.size and every id in ids { wanted.has(id) }
  }

  if list.is_in(view) {
    a_plain_list_has_no_repeats(view, list)
    prove views.has_no_repeats(wanted)
    prove every id in ids { wanted.has(id) } by {
      narrowing_keeps_the_list(view, list, filters, narrowed, id)
    }

    prove every id in wanted { ids.has(id) } by {
      narrowing_keeps_the_list(view, list, filters, narrowed, id)
    }

    same_members_same_size(ids, wanted)
  }
}
