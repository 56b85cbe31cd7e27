// The records as a caller sees them: the generated ones, with an overlay's changes on top. A data
// set is a view that has no changes.
import ./listing { Listing }
import ./relation { Relation }
import ./schema { FieldKey, RecordKey, Schema }
import ./unique { Unique }
import ./values { Value }

// What became of one record. An added record is `saved` under an id that isn't generated.
pub type Change = saved(List<Value>) | deleted

pub fn Change.text_bytes(self) -> Size {
  :saved(values) = self else return 0
  values.sum(value => if value is :text(text) { text.size } else { 0 })
}

// `changes` has each type's changes, by id.
pub type View { pub readonly schema: Schema, changes: List<Map<Int, Frozen<Change>>> }

pub fn View.new(take schema: Schema) -> View {
  changes = List.filled(schema.types.size, Map<Int, Frozen<Change>>())
  View { schema, changes }
}

pub fn View.apply(edit self, key: RecordKey, take change: Frozen<Change>) {
  @changes[key.type_index][key.id] = change
}

pub fn View.has(self, key: RecordKey) -> Bool {
  change = @changes[key.type_index].get(key.id) else return @schema.generates(key)
  change.value is :saved(_)
}

pub fn View.find(self, type_name: Str, id: Int) -> RecordKey? {
  key = RecordKey { type_index: try @schema.find_type(type_name), id }
  if @has(key) { key } else { none }
}

// A deleted record stays among the changes, so its id isn't used again until a reset.
pub fn View.next_id(self, type_index: Size) -> Int {
  var highest: Int = @schema.types[type_index].count
  for id, _ in @changes[type_index] { highest = max(highest, id) }
  highest + 1
}

// Returns the values of a record that the view has.
pub fn View.values(self, key: RecordKey) -> List<Value> {
  change = @changes[key.type_index].get(key.id) else return @schema.generate(key)
  :saved(values) = change.value else panic("the record isn't deleted")
  values
}

// Returns one value of a record that the view has.
pub fn View.value(self, field: FieldKey, id: Int) -> Value {
  change = @changes[field.type_index].get(id) else return @schema.generate_value(
    RecordKey { type_index: field.type_index, id },
    field.field_index,
  )

  :saved(values) = change.value else panic("the record isn't deleted")
  values[field.field_index]
}

// Returns the ids of the records that have this value in a unique field.
pub fn View.holders(self, field: FieldKey, unique: Unique, value: Value) -> List<Int> {
  changes = @changes[field.type_index]
  var ids = List<Int>()
  if unique.position_of(value) is some(position) and not changes.has(position + 1) {
    ids.push(position + 1)
  }

  for id, change in changes {
    if change.value is :saved(values) and values[field.field_index] == value { ids.push(id) }
  }

  ids
}

// Part of a list, and the length of the whole.
pub data Page { keys: List<RecordKey>, total: Int }

// Lists a type's records, in the order of their ids.
pub fn View.page(self, type_index: Size, offset: Size, limit: Size) -> Page {
  count = @schema.types[type_index].count
  var gaps = List<Int>(), added = List<Int>()
  for id, change in @changes[type_index] {
    if id <= count and change.value is :deleted { gaps.push(id - 1) }
    if id > count and change.value is :saved(_) { added.push(id) }
  }

  listing = Listing(count, gaps.sorted(), added.sorted())
  page_of(listing, type_index, offset, limit, rank => rank + 1)
}

// Lists the records whose `field` holds this parent's id. Those that were generated for it come
// first, in an order that the seed decides.
pub fn View.children(self, field: FieldKey, parent_id: Int, offset: Size, limit: Size) -> Page {
  relation = @schema.link(field).relation
  var gaps = List<Int>(), added = List<Int>()
  for id, change in @changes[field.type_index] {
    was_child = id <= relation.child_count() and relation.parent_of(id - 1) + 1 == parent_id
    is_child = change.value is :saved(values) and values[field.field_index] == :number(parent_id)
    if was_child and not is_child { gaps.push(relation.rank_of(id - 1)) }
    if is_child and not was_child { added.push(id) }
  }

  listing = Listing(generated_children(relation, parent_id), gaps.sorted(), added.sorted())
  page_of(
    listing,
    field.type_index,
    offset,
    limit,
    rank => relation.child_at(parent_id - 1, rank) + 1,
  )
}

// Returns the ids of the records whose `field` names any of these parents. A parent may have
// billions, so this stops looking once it has found more than `enough`.
pub fn View.children_of_any(self, field: FieldKey, parent_ids: Set<Int>, enough: Int) -> List<Int> {
  changes = @changes[field.type_index]
  var ids = List<Int>()
  for id, change in changes {
    :saved(values) = change.value else continue
    if parent_ids.has(values[field.field_index].as_number()) { ids.push(id) }
  }

  relation = @schema.link(field).relation
  for parent_id in parent_ids {
    for rank in 0..generated_children(relation, parent_id) {
      if ids.size > enough { return ids }
      id = relation.child_at(parent_id - 1, rank) + 1
      if not changes.has(id) { ids.push(id) }
    }
  }

  ids
}

// A parent that was added has none.
fn generated_children(relation: Relation, parent_id: Int) -> Int {
  if parent_id <= relation.parent_count() { relation.family_size(parent_id - 1) } else { 0 }
}

fn page_of(
  listing: Listing,
  type_index: Size,
  offset: Size,
  limit: Size,
  id_at: fn(Int) -> Int,
) -> Page {
  var keys = List<RecordKey>()
  for index in offset..min(offset + limit, listing.size()) {
    id = match listing.at(index) {
      :generated(rank) => id_at(rank)
      :added(added) => added
    }

    keys.push(RecordKey { type_index, id })
  }

  Page { keys, total: listing.size() }
}
