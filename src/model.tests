// A plain model of an overlay, which stores every record as JSON and checks the whole data set
// after each change. It reads its rules straight from the definition, and shares no code with the
// Schema, the View, the edits or the queries.
import random { Rng }
import time
import ./definition { Definition, FieldDefinition, Kind, ReferenceKind, TypeDefinition }

// Each field's name and JSON, in the order of the definition.
pub type Cells = Map<Text, Text>

pub data Row { type_name: Text, id: Int, cells: Cells }

pub fn json_of(cells: Cells) -> Text {
  "\{" + cells.map((name, cell) => "\"{name}\":{cell}").join(",") + "}"
}

pub fn Row.json(self) -> Text {
  "\{\"id\":{@id}" + @cells.map((name, cell) => ",\"{name}\":{cell}").join("") + "}"
}

fn Row.cell(self, name: Str) -> Text { @cells.get(name) else panic("a row has every field") }

fn id_in(cell: Str) -> Int { cell.to_int() else panic("it's an id") }

fn number_in(cell: Str) -> F64 { cell.to_float() else panic("it's a number") }

fn day_in(cell: Str) -> Int {
  (time.Date.parse(cell.trim_chars(`"`)) else panic("it's a date")).day_number()
}

// Returns the type that a field links to, and what that calls its list of these children.
fn link_of(child: TypeDefinition, field: FieldDefinition) -> (Text, Text)? {
  match field.kind.value {
    :parent(link) => (link.type_name, link.listed_as else child.name)
    :reference(link) => (link.type_name, link.listed_as else child.name)
    else => none
  }
}

// `rows` has each type's in the order of their ids. `generated` has the rows that it began with,
// and `generated_order` has the ids that each list began with, by its path. `edited` has the type
// and id of each row that's been edited since it was last reset.
pub data Model {
  definition: Definition,
  rows: List<Row>,
  last_ids: Map<Text, Int>,
  generated: List<Row>,
  generated_order: Map<Text, List<Int>>,
  edited: Set<(Text, Int)> = Set(),
}

fn Model.type_named(self, name: Str) -> read TypeDefinition {
  @definition.types.first_where(it => it.name == name) else panic("it has that type")
}

fn Model.find(self, type_name: Str, id: Int) -> Size? {
  @rows.find_where(row => row.type_name == type_name and row.id == id)
}

fn Model.parent(self, row: Row, field_name: Str) -> read Row? {
  child = @type_named(row.type_name)
  field = try child.fields.first_where(it => it.name == field_name)
  (parent_type, _) = try link_of(child, field)
  @rows[try @find(parent_type, id_in(row.cell(field_name)))]
}

fn Model.is_orphan(self, row: Row) -> Bool {
  child = @type_named(row.type_name)
  child.fields.any(field => link_of(child, field) is not none and @parent(row, field.name) is none)
}

fn is_in_range(kind: Kind, cell: Str) -> Bool {
  match kind {
    :number(it) => number_in(it.min.source) <= number_in(cell) <= number_in(it.max.source)
    :boolean(_) => cell == "true" or cell == "false"
    :choice(it) => it.options.any(option => "\"{option.value}\"" == cell)
    :date(it) =>
      it.from is not some(from) or from.day_number() <= day_in(cell) <= it.to.day_number()
    :text(_) | :parent(_) | :reference(_) => true
  }
}

// Whether the field's value is at odds with another field or record.
fn Model.clashes(self, row: Row, field: FieldDefinition) -> Bool {
  cell = row.cell(field.name)
  sharers = @rows.count(it => it.type_name == row.type_name and it.cell(field.name) == cell)
  if field.unique and sharers > 1 { return true }
  if field.kind.value is :parent(link) and sharers > link.max { return true }

  :date(date) = field.kind.value else return false
  (first, second) = (date.after else return false).cut('.')
  anchor = match second {
    some(name) => (@parent(row, first) else return true).cell(name)
    none => row.cell(first)
  }

  days = day_in(cell) - day_in(anchor)
  days < 1 or days > (date.within_days else days) or day_in(cell) > date.to.day_number()
}

// Returns the status for each way in which the records break their definition.
pub fn Model.faults(self) -> Set<Int> {
  var statuses = Set<Int>()
  for row in @rows {
    if @is_orphan(row) { statuses.add(409) }
    for field in @type_named(row.type_name).fields {
      if not is_in_range(field.kind.value, row.cell(field.name)) { statuses.add(400) }
      if @clashes(row, field) { statuses.add(409) }
    }
  }

  statuses
}

// This holds of the generated records, but a tester's changes needn't keep it.
pub fn Model.has_its_least_children(self) -> Bool {
  @definition.types.all(child => child.fields.all(field => {
    :parent(link) = field.kind.value else return true
    children = @rows.filter(row => row.type_name == child.name)
    @rows.all(parent => {
      parent.type_name != link.type_name
        or children.count(row => id_in(row.cell(field.name)) == parent.id) >= link.min
    })
  }))
}

pub type Action = add | update | delete | delete_with_descendants | reset

// An add has no use for `id`, and a delete or a reset has none for `cells`.
pub data Request { action: Action, type_name: Text, id: Int, cells: Cells }

// Makes the change, or else returns the statuses with which it may be refused.
pub fn Model.apply(edit self, request: Request) -> Set<Int> {
  var next = copy self
  if request.action is :add {
    next.last_ids.increment(request.type_name)
    id = next.last_ids.get(request.type_name) else panic("it was just set")
    next.rows.push(Row { type_name: request.type_name, id, cells: request.cells })
  } else if request.action is :reset {
    at = @find(request.type_name, request.id)
    row = @generated.first_where(it => it.type_name == request.type_name and it.id == request.id)
      else return Set.of([if at is none { 404 } else { 409 }])

    if at is some(index) { _ = next.rows.remove(index) }
    next.rows.push(row)
    next.rows.sort_by(it => it.id)
    next.edited.swap_remove((request.type_name, request.id))
  } else {
    at = @find(request.type_name, request.id) else return Set.of([404])
    if request.action is :update {
      for name, cell in request.cells { next.rows[at].cells[name] = cell }
      next.edited.add((request.type_name, request.id))
    } else {
      _ = next.rows.remove(at)
    }
  }

  while request.action is :delete_with_descendants
      and next.rows.find_where(row => next.is_orphan(row)) is some(orphan) {
    _ = next.rows.remove(orphan)
  }

  faults = next.faults()
  if faults.is_empty() { self = next }
  faults
}

// Returns how much of the quota is used: one for each generated record that's edited or deleted,
// and one for each added record that's still there.
pub fn Model.changes_counted(self) -> Int {
  keys = @rows.map(row => (copy row.type_name, row.id))
  generated = @generated.map(row => (copy row.type_name, row.id))
  generated.count(key => @edited.has(key) or not keys.has(key))
    + keys.count(key => not generated.has(key))
}

// Returns what each list has to hold, by its path, such as "customers" or "customers/1/orders".
pub fn Model.lists(self) -> Map<Text, List<Row>> {
  var lists = Map<Text, List<Row>>()
  for child in @definition.types {
    rows = @rows.filter(row => row.type_name == child.name)
    lists[child.name] = rows
    for field in child.fields {
      (parent_type, list_name) = link_of(child, field) else continue
      for parent in @rows.filter(row => row.type_name == parent_type) {
        path = "{parent_type}/{parent.id}/{list_name}"
        order = copy @generated_order.get(path) else []
        lists[path] = rows
          .filter(row => id_in(row.cell(field.name)) == parent.id)
          .sorted_by(row => order.find(row.id) else order.size)
      }
    }
  }

  lists
}

// Returns a value that's in the field's range or just outside it.
fn Model.draw_cell(self, edit rng: Rng, kind: Kind) -> Text {
  match kind {
    :number(it) => {
      unit = 0.1.powi(it.places)
      (low, high) = (number_in(it.min.source), number_in(it.max.source))
      steps = ((high - low) / unit).round().to_int() else panic("the range is small")
      cell = (low + unit * F64(rng.between(-1, steps + 1))).to_fixed(it.places)
      if number_in(cell) == 0.0 { cell.trim_prefix("-") } else { cell }
    }
    :boolean(_) => "{rng.chance(0.5)}"
    :choice(it) => "\"{it.options.get(rng.below(it.options.size + 1))?.value else "other"}\""
    :date(it) => {
      first = it.from?.day_number() else it.to.day_number() - 4
      "\"{time.Date.from_day_number(rng.between(first - 1, it.to.day_number() + 1))}\""
    }
    :text(_) => "\"c{rng.below(11)}\""
    :parent(it) => "{@draw_id(edit rng, it.type_name)}"
    :reference(it) => "{@draw_id(edit rng, it.type_name)}"
  }
}

// Now and then, it's 0 or an id that isn't in use.
fn Model.draw_id(self, edit rng: Rng, type_name: Str) -> Int {
  ids = @rows.filter(row => row.type_name == type_name).map(row => row.id)
  any_id = rng.between(0, (@last_ids.get(type_name) else 0) + 1)
  if rng.chance(0.2) { any_id } else { rng.choice(ids) else any_id }
}

// An update gives only some of the fields, and a reset is mostly of a record that has changed.
pub fn Model.draw_request(self, edit rng: Rng, action: Action) -> Request {
  if action is :reset and rng.chance(0.7) {
    if rng.choice(@generated.filter(row => not @rows.has(row))) is some(row) {
      return Request { action, type_name: row.type_name, id: row.id, cells: Cells() }
    }
  }

  wanted = @definition.types[rng.below(@definition.types.size)]
  var cells = Cells()
  for field in wanted.fields {
    if action is :add or rng.below(wanted.fields.size) == 0 {
      cells[field.name] = @draw_cell(edit rng, field.kind.value)
    }
  }

  Request { action, type_name: wanted.name, id: @draw_id(edit rng, wanted.name), cells }
}

// Deletes are rare, so that a long run doesn't end up with no records.
pub fn draw_action(edit rng: Rng) -> Action {
  match rng.below(23) {
    0 => :delete_with_descendants
    1..=2 => :delete
    3..=8 => :add
    9..=11 => :reset
    else => :update
  }
}

// `ending` is is, min, max or has, and each of `sort` is a field's name and whether it descends.
pub data PlainFilter { field: Text, ending: Text, values: List<Text> }
pub data PlainQuery { filters: List<PlainFilter>, sort: List<(Text, Bool)> }

pub fn PlainQuery.source(self) -> Text {
  var pairs = List<Text>()
  for filter in @filters {
    for index, value in filter.values {
      ending = if filter.ending == "is" and index % 2 == 0 { "" } else { ".{filter.ending}" }
      pairs.push("{filter.field}{ending}={value.percent_encode()}")
    }
  }

  names = @sort.map(((name, descends)) => if descends { "-{name}" } else { "{name}" })
  if not names.is_empty() { pairs.push("sort={names.join(",")}") }
  pairs.join("&")
}

fn Row.unquoted(self, name: Str) -> Text {
  if name == "id" { "{@id}" } else { @cell(name).trim_chars(`"`) }
}

// Only numbers read as floats here. Dates and booleans are in the order of their texts.
fn is_less(a: Str, b: Str) -> Bool {
  if (a.to_float(), b.to_float()) is (some(x), some(y)) { x < y } else { a < b }
}

fn Row.passes(self, filter: PlainFilter) -> Bool {
  own = @unquoted(filter.field)
  filter.values.any(value => match filter.ending {
    "is" => not is_less(own, value) and not is_less(value, own)
    "min" => not is_less(own, value)
    "max" => not is_less(value, own)
    else => own.upper_ascii().contains(value.upper_ascii())
  })
}

// Returns the whole answer, given the plain list.
pub fn PlainQuery.answer(self, rows: [Row]) -> List<Row> {
  var kept = rows.filter(row => @filters.all(filter => row.passes(filter)))
  for (name, descends) in reverse @sort {
    kept.sort_with((a, b) => {
      (first, second) = (a.unquoted(name), b.unquoted(name))
      if descends { is_less(second, first) } else { is_less(first, second) }
    })
  }

  kept
}

// A number sometimes has more places than its field.
fn Model.draw_filter_value(self, edit rng: Rng, kind: Kind, ending: Str) -> Text {
  var value: Text = @draw_cell(edit rng, kind).trim_chars(`"`)
  if kind is :choice(it) { value = it.options[rng.below(it.options.size)].value }
  if ending == "has" { return value.last_bytes(rng.below(3)).upper_ascii() }
  if value.to_float() is none or rng.chance(0.7) { return value }
  "{value}{if value.contains(".") { "" } else { "." }}{5 * rng.below(2)}"
}

table endings_for(kind: Kind) -> Str {
  :boolean(_)            => "is"
  :choice(_) or :text(_) => "is has"
  else                   => "is min max"
}

// Returns a query with no mistakes, for a list that has this row.
pub fn Model.draw_query(self, edit rng: Rng, row: Row) -> PlainQuery {
  var query = PlainQuery { filters: [], sort: [] }
  var fields = @type_named(row.type_name).fields.map(it => (copy it.name, copy it.kind.value))
  fields.push(("id", :reference(ReferenceKind { type_name: row.type_name, listed_as: none })))
  rng.shuffle(edit fields)
  for (name, kind) in fields {
    if query.sort.size < 3 and rng.chance(0.3) { query.sort.push((name, rng.chance(0.5))) }
    for ending in endings_for(kind).words() {
      if rng.below(3 * fields.size) > 0 { continue }
      var values: List<Text> = [@draw_filter_value(edit rng, kind, ending)]
      if ending == "is" and rng.chance(0.5) { values.push(row.unquoted(name)) }
      query.filters.push(PlainFilter { field: name, ending, values })
    }
  }

  rng.shuffle(edit query.filters)
  query
}
