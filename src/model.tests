// Compares an overlay with a plain model, which stores every record and checks the whole data set
// after each change. The model's rules are written from the definition below, and share no code.
import json { Json }
import random
import ./compile { compile }
import ./definition { Definition }
import ./edits
import ./schema { FieldKey, RecordKey }
import ./view { Change, View }

const shop = `
  {"seed": 0, "types": [
    {"name": "customers", "count": 3, "fields": [
      {"name": "code", "kind": "text", "pattern": "c{digit}", "unique": true},
      {"name": "day", "kind": "date", "from": "2024-01-01", "to": "2024-01-03"}
    ]},
    {"name": "orders", "fields": [
      {"name": "customer", "kind": "parent", "type": "customers", "max": 3},
      {"name": "day", "kind": "date", "after": "customer.day", "to": "2024-01-05"}
    ]},
    {"name": "reviews", "count": 4, "fields": [
      {"name": "customer", "kind": "reference", "type": "customers"},
      {"name": "liked", "kind": "reference", "type": "customers", "listed_as": "likes"},
      {"name": "code", "kind": "text", "pattern": "c{digit}", "unique": true}
    ]},
    {"name": "notes", "fields": [{"name": "order", "kind": "parent", "type": "orders", "max": 1}]}
  ]}
  `

type Kind = customers | orders | reviews | notes

// A record of any of those types. The fields that its type lacks are none.
data Row is Json { id: Int?, code: Text?, day: Text?, customer: Int?, liked: Int?, order: Int? }

type Model { rows: List<(Kind, Row)>, last_ids: List<Int> }

fn Model.all(self, kind: Kind) -> List<Row> {
  @rows.filter(it => it.0 == kind).map(it => it.1).sorted_by(row => row.id else 0)
}

fn Model.get(self, kind: Kind, id: Int?) -> Row? { @all(kind).first_where(row => row.id == id) }

fn Model.is_orphan(self, row: Row) -> Bool {
  [(Kind.customers, row.customer), (Kind.customers, row.liked), (Kind.orders, row.order)].any(
    ((kind, id)) => id is not none and @get(kind, id) is none
  )
}

fn Model.is_valid(self) -> Bool {
  @rows.all(((kind, row)) => {
    peers = @all(kind)
    day = row.day else ""
    not @is_orphan(row) and match kind {
      :customers => peers.count(it => it.code == row.code) == 1 and day <= "2024-01-03"
      :orders => peers.count(it => it.customer == row.customer) <= 3
        and (@get(:customers, row.customer)?.day else "") < day <= "2024-01-05"
      :reviews => peers.count(it => it.code == row.code) == 1
      :notes => peers.count(it => it.order == row.order) <= 1
    }
  })
}

type Small = Int where 1 <= it <= 6
data Draft { code: Small, day: Small, parent: Small, liked: Small }

type Step =
  | add(Kind, Draft)
  | update(Kind, Small, Draft)
  | delete(Kind, Small)
  | delete_with_descendants(Kind, Small)

fn Draft.row(self, kind: Kind) -> Row {
  (code, day) = ("c{@code}", "2024-01-0{@day}")
  blank = Row { id: none, code: none, day: none, customer: none, liked: none, order: none }
  match kind {
    :customers => Row { ..blank, code, day }
    :orders => Row { ..blank, customer: @parent, day }
    :reviews => Row { ..blank, customer: @parent, liked: @liked, code }
    :notes => Row { ..blank, order: @parent }
  }
}

// Returns the model after the step, or none if the step has to be refused.
fn Model.after(self, step: Step) -> Model? {
  var next = copy self
  if step is :update(kind, id, _) | :delete(kind, id) | :delete_with_descendants(kind, id) {
    _ = try @get(kind, id)
    next.rows.retain(it => it.0 != kind or it.1.id != id)
  }

  match step {
    :add(kind, draft) => {
      next.last_ids[Int(kind)] += 1
      next.rows.push((kind, Row { ..draft.row(kind), id: next.last_ids[Int(kind)] }))
    }
    :update(kind, id, draft) => next.rows.push((kind, Row { ..draft.row(kind), id }))
    :delete(_, _) => {}
    :delete_with_descendants(_, _) => while next.rows.find_where(it => next.is_orphan(it.1))
        is some(at) {
      _ = next.rows.remove(at)
    }
  }

  if next.is_valid() { next } else { none }
}

// Returns the changes that the real code makes for the step, or none if it refuses.
fn changes_for(view: View, step: Step) -> List<(RecordKey, Change)>? {
  match step {
    :add(kind, draft) => {
      body = json.parse(json.encode(draft.row(kind)))
      (key, values) = edits.add(view, Int(kind), body.root()) catch _ { return none }
      [(key, Change.saved(values))]
    }
    :update(kind, id, draft) => {
      key = try view.find(kind.name, id)
      body = json.parse(json.encode(draft.row(kind)))
      [(key, Change.saved(edits.update(view, key, body.root()) catch _ { return none }))]
    }
    :delete(kind, id) | :delete_with_descendants(kind, id) => {
      most = if step is :delete(_, _) { 1 } else { 999 }
      keys = try edits.with_descendants(view, try view.find(kind.name, id), most)
      keys.map(key => (key, Change.deleted))
    }
  }
}

fn rows_of(view: View, keys: [RecordKey]) -> List<Row> {
  keys.map(key => json.decode<Row>(view.schema.record_json(key, view.values(key)).json()))
}

fn expect_same(view: View, model: Model) {
  for kind in Kind.all {
    page = view.page(Int(kind), 0, 999)
    expect rows_of(view, page.keys) == model.all(kind) and page.total == page.keys.size
  }

  for (kind, row) in model.rows {
    if kind is :orders {
      expect_children(view, kind, row, "notes", model.all(:notes).filter(it => it.order == row.id))
    }

    if kind is not :customers { continue }
    expect_children(
      view,
      kind,
      row,
      "orders",
      model.all(:orders).filter(it => it.customer == row.id),
    )
    expect_children(
      view,
      kind,
      row,
      "reviews",
      model.all(:reviews).filter(it => it.customer == row.id),
    )
    expect_children(view, kind, row, "likes", model.all(:reviews).filter(it => it.liked == row.id))
  }
}

fn expect_children(view: View, kind: Kind, parent: Row, list_name: Str, expected: [Row]) {
  field: FieldKey = view.schema.find_list(Int(kind), list_name) else panic("it has that list")
  page = view.children(field, parent.id else panic("it has an id"), 0, 999)
  expect rows_of(view, page.keys.sorted_by(key => key.id)) == expected
  expect page.total == expected.size
}

// Takes the steps in both, and returns how many were accepted.
fn compare(seed: Int, steps: [Step]) -> Int {
  var view = View(compile(Definition { ..json.decode<Definition>(shop), seed }))
  var model = Model { rows: [], last_ids: [] }, accepted = 0
  for kind in Kind.all {
    rows = rows_of(view, view.page(Int(kind), 0, 999).keys)
    model.rows.append(rows.map(row => (kind, row)))
    model.last_ids.push(rows.size)
  }

  expect model.is_valid()
  expect_same(view, model)
  for step in steps {
    (next, changes) = (model.after(step), changes_for(view, step))
    expect (next is none) == (changes is none)
    model = next else continue
    for (key, change) in changes else [] { view.apply(key, Frozen.of(change)) }
    expect_same(view, model)
    accepted += 1
  }

  accepted
}

test "an overlay agrees with the model" (seed: Int, steps: List<Step>) { _ = compare(seed, steps) }

// Generated lists are short and mostly refused, so these are long and seldom delete.
test "an overlay agrees with the model over long runs" {
  seed = each(0..20)
  var rng = random.new(seed)
  steps = List.filled_by(150, _ => {
    (kind, id) = (Kind.all[rng.below(4)], rng.between(1, 6))
    draft = Draft {
      code: rng.between(1, 6),
      day: rng.between(1, 6),
      parent: rng.between(1, 6),
      liked: rng.between(1, 6),
    }

    match rng.below(20) {
      0 => Step.delete_with_descendants(kind, id)
      1..=2 => Step.delete(kind, id)
      3..=8 => Step.add(kind, draft)
      else => Step.update(kind, id, draft)
    }
  })

  expect compare(seed, steps) >= 10
}
