// Compares a View and its edits with the plain model in model.tests.
import error
import json
import random { Rng }
import ./compile { compile }
import ./definition { Definition }
import ./edits
import ./model { Action, Cells, Model, Request, Row }
import ./query { Query }
import ./schema { RecordKey }
import ./search { ListKey }
import ./view { Change, Page, View }

// A type that refers twice to the same one, and children that have children.
const review_site = `
  {"seed": 0, "types": [
    {"name": "customers", "count": 3, "fields": [
      {"name": "code", "kind": "text", "pattern": "c{digit}", "unique": true},
      {"name": "day", "kind": "date", "from": "2024-01-01", "to": "2024-01-03"}
    ]},
    {"name": "orders", "fields": [
      {"name": "customer", "kind": "parent", "type": "customers", "max": 3},
      {"name": "day", "kind": "date", "after": "customer.day", "to": "2024-01-05"}
    ]},
    {"name": "reviews", "count": 4, "fields": [
      {"name": "customer", "kind": "reference", "type": "customers"},
      {"name": "liked", "kind": "reference", "type": "customers", "listed_as": "likes"},
      {"name": "code", "kind": "text", "pattern": "c{digit}", "unique": true}
    ]},
    {"name": "notes", "fields": [{"name": "order", "kind": "parent", "type": "orders", "max": 1}]}
  ]}
  `

// Each kind of field, unique and not, and each way for one date to follow another.
pub const club = `
  {"seed": 0, "types": [
    {"name": "teams", "count": 2, "fields": [
      {"name": "rating", "kind": "number", "min": -0.2, "max": 0.3, "places": 1, "unique": true},
      {"name": "founded", "kind": "date", "from": "2024-02-26", "to": "2024-03-01", "unique": true},
      {"name": "opened", "kind": "date", "after": "founded", "to": "2024-03-03"}
    ]},
    {"name": "players", "fields": [
      {"name": "goals", "kind": "number", "min": 0, "max": 9},
      {"name": "team", "kind": "parent", "type": "teams", "min": 1, "max": 3, "listed_as": "squad"},
      {"name": "joined", "kind": "date", "after": "team.founded", "within_days": 3, "to": "2024-03-02"},
      {"name": "played", "kind": "date", "after": "team.opened", "to": "2024-03-05"}
    ]},
    {"name": "badges", "fields": [
      {"name": "player", "kind": "parent", "type": "players", "max": 2},
      {"name": "won", "kind": "date", "after": "player.played", "to": "2024-03-07"},
      {"name": "sewn", "kind": "date", "after": "won", "within_days": 2, "to": "2024-03-08"}
    ]},
    {"name": "kits", "count": 1, "fields": [
      {"name": "team", "kind": "reference", "type": "teams"},
      {"name": "is_home", "kind": "boolean", "unique": true},
      {"name": "color", "kind": "choice", "unique": true, "options": [
        {"value": "red"}, {"value": "blue"}, {"value": "green"}
      ]},
      {"name": "size", "kind": "choice", "options": [{"value": "s", "weight": 0}, {"value": "m"}]}
    ]}
  ]}
  `

pub fn seeded(source: Str, seed: Int) -> Definition {
  Definition { ..json.decode_strict<Definition>(source), seed }
}

fn find_list(view: View, path: Str) -> ListKey {
  parts = path.split('/').list()
  type_index = view.schema.find_type(parts[0]) else panic("it has that type")
  [_, id, list_name] = parts else return :of_type(type_index)
  field = view.schema.find_list(type_index, list_name) else panic("it has that list")
  :of_parent(field, id.to_int() else panic("it's an id"))
}

// Reads a list by its path and any query, such as "customers" or "customers/1/orders?sort=day".
fn read_page(view: View, target: Str, offset: Size = 0, limit: Size = 999) -> Page {
  (path, source) = target.cut('?')
  list = find_list(view, path)
  query = Query.parse(view.schema.types[list.type_index()], source else "")
  search.page(view, list, query, offset, limit)
}

fn rows_of(view: View, keys: [RecordKey]) -> List<Row> {
  keys.map(key => {
    record = json.parse(view.schema.record_json(key, view.values(key)).json())
    var cells = Cells()
    for member in record.root().entries() {
      if member.name != "id" { cells[member.name] = member.value.json() }
    }

    Row { type_name: view.schema.types[key.type_index].name, id: record.at("id").int(), cells }
  })
}

// Returns a model that holds the generated records.
pub fn model_of(definition: Definition) -> Model {
  view = View(compile(definition))
  var model = Model { definition, rows: [], last_ids: Map(), generated: [], generated_order: Map() }
  for wanted in definition.types {
    rows = rows_of(view, read_page(view, wanted.name).keys)
    expect rows.map(row => row.id) == List.filled_by(wanted.count else rows.size, i => i + 1)
    model.last_ids[wanted.name] = rows.size
    model.rows.append(rows)
  }

  model.generated = model.rows
  for path, _ in model.lists() {
    model.generated_order[path] = read_page(view, path).keys.map(key => key.id)
  }

  expect model.faults().is_empty() and model.has_its_least_children()
  model
}

// How an added record is deleted. The current release drops it and retires its id. Earlier ones
// marked it as deleted, and overlays that they saved still have such marks.
pub type Release = current | earlier

// What the server stores of an overlay. `retired_ids` is by type, as in `State.retired_ids`.
data Stored { view: View, retired_ids: List<Int>, release: Release }

fn Stored.delete(edit self, key: RecordKey) {
  if @view.schema.generates(key) or @release is :earlier {
    @view.apply(key, Frozen.of(Change.deleted))
  } else {
    @view.revert(key)
    @retired_ids[key.type_index] = max(@retired_ids[key.type_index], key.id)
  }
}

// Makes the change, or else fails as the route would.
fn Stored.apply(edit self, request: Request) {
  body = json.parse(model.json_of(request.cells))
  type_index = error.found(@view.schema.find_type(request.type_name))
  match request.action {
    :add => {
      (key, values) = edits.add(@view, type_index, @retired_ids[type_index], body.root())
      @view.apply(key, Frozen.of(Change.saved(values)))
    }
    :update => {
      key = error.found(@view.find(request.type_name, request.id))
      @view.apply(key, Frozen.of(Change.saved(edits.update(@view, key, body.root()))))
    }
    :delete | :delete_with_descendants => {
      key = error.found(@view.find(request.type_name, request.id))
      most = if request.action is :delete { 1 } else { 999 }
      keys = edits.with_descendants(@view, key, most) else fail error.conflict("it has children")
      for doomed in keys { @delete(doomed) }
    }
    :reset => {
      key = RecordKey { type_index, id: request.id }
      values = edits.reset(@view, key)
      @view.revert(key)
      expect @view.values(key) == values
    }
  }
}

fn expect_pages(view: View, target: Str, rows: [Row]) {
  whole = read_page(view, target)
  expect rows_of(view, whole.keys) == rows and whole.total == rows.size
  for offset in 0..=rows.size {
    expect read_page(view, target, offset, 2)
      == Page { keys: whole.keys[offset..].first_items(2), total: rows.size }
  }
}

// Compares each list, both plain and with a drawn query.
fn expect_same(view: View, model: Model, edit rng: Rng) {
  for path, rows in model.lists() {
    expect_pages(view, path, rows)
    query = model.draw_query(edit rng, rng.choice(rows) else continue)
    expect_pages(view, "{path}?{query.source()}", query.answer(rows))
  }
}

// `details` is the seed from which the rest of the request is drawn.
pub data Step { action: Action, details: u16 }

// Takes the steps in both, and returns how many were accepted.
pub fn compare(definition: Definition, steps: [Step], release: Release) -> Int {
  retired_ids = List.filled(definition.types.size, 0)
  var stored = Stored { view: View(compile(definition)), retired_ids, release }
  var plain = model_of(definition), accepted = 0, queries = random.new(definition.seed)
  expect_same(stored.view, plain, edit queries)
  for step in steps {
    var rng = random.new(step.details)
    request = plain.draw_request(edit rng, step.action)
    faults = plain.apply(request)
    stored.apply(request) catch error.Error(refusal) {
      expect faults.has(refusal.status)
      continue
    }

    expect faults.is_empty()
    expect_same(stored.view, plain, edit queries)
    accepted += 1
  }

  accepted
}

pub fn long_run(seed: Int, size: Size) -> List<Step> {
  var rng = random.new(seed)
  List.filled_by(size, _ => Step {
    action: model.draw_action(edit rng),
    details: u16(rng.below(65_536)),
  })
}

test "an overlay agrees with the model" (seed: Int, steps: List<Step>) {
  for source in [review_site, club] {
    for release in Release.all { _ = compare(seeded(source, seed), steps, release) }
  }
}

// Generated lists are short, so these are long.
test "an overlay agrees with the model over long runs" {
  (source, seed) = (each(review_site, club), each(0..20))
  expect compare(seeded(source, seed), long_run(seed, 150), each(Release.all)) >= 10
}
