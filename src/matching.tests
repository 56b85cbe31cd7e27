import json
import ./compile { compile }
import ./definition { Definition }
import ./query { Query }
import ./view { Change }

// There are 10^12 cards, and each bank has 10,000.
const banks = `
  {"seed": 1, "types": [
    {"name": "banks", "count": 100000000, "fields": []},
    {"name": "brands", "count": 2, "fields": []},
    {"name": "cards", "fields": [
      {"name": "bank", "kind": "parent", "type": "banks", "min": 10000, "max": 10000},
      {"name": "brand", "kind": "reference", "type": "brands"},
      {"name": "code", "kind": "text", "pattern": "{hex*12}", "unique": true}
    ]},
    {"name": "most", "count": 5000000, "fields": []},
    {"name": "too_many", "count": 5000001, "fields": []}
  ]}
  `

fn new_view() -> View { View(compile(json.decode<Definition>(banks))) }

// `path` is a type's name and a query.
fn View.read_path(self, path: Str) -> (Size, List<Filter>) {
  (name, source) = path.cut('?')
  type_index = error.found(@schema.find_type(name))
  (type_index, Query.parse(@schema.types[type_index], source else "").filters)
}

fn View.found(self, path: Str) -> List<Int> {
  (type_index, filters) = @read_path(path)
  matches(self, type_index, filters, []).ids.sorted()
}

fn View.visits(self, path: Str) -> Int {
  (type_index, filters) = @read_path(path)
  choose_lookup(@schema, type_index, filters).size(@schema)
}

fn View.put(edit self, type_name: Str, id: Int, take change: Change) {
  @apply(RecordKey { type_index: error.found(@schema.find_type(type_name)), id }, Frozen.of(change))
}

test "an id, a unique value or a parent finds its records among 10^12" {
  view = new_view()
  expect view.found("cards?id=7&id=3&id=7.0&id=0&id=-1&id=1000000000001") == [3, 7]
  expect view.found("cards?code=4ee5cb532c0a&code=other") == [999_999_999_999]
  expect view.found("cards?bank=5&bank=0&bank=-1&bank=100000001").size == 10_000
  expect view.found("cards?id=7&id=3&id.min=4") == [7]
  for path in ["cards?id=1.5", "cards?brand=3", "cards?code=4ee5cb532c0a&id=1"] {
    expect view.found(path).is_empty()
  }
}

test "a lookup goes by the records as they are now" {
  var view = new_view()
  (last, added) = (999_999_999_999, 1_000_000_000_001)
  gone = view.found("cards?bank=5")[0]
  view.put("cards", gone, :deleted)
  view.put("cards", last, :saved([:number(5), :number(1), :text("edited")]))
  view.put("cards", added, :saved([:number(6), :number(1), :text("added")]))
  expect view.found("cards?code=4ee5cb532c0a").is_empty()
  expect view.found("cards?code=added&code=edited") == [last, added]
  expect view.found("cards?id={gone}&id={added}") == [added]
  family = view.found("cards?bank=5")
  expect family.size == 10_000 and family.has(last) and not family.has(gone)
}

test "a list's size is what was generated, whatever a tester has added or deleted" {
  var view = new_view()
  view.put("most", 5_000_001, :saved([]))
  view.put("too_many", 1, :deleted)
  expect view.visits("most?id.min=1") == 5_000_000
  expect view.found("too_many?id.min=1") fails error.Error { status: 422, .. }
}

test "one is filter has to leave at most 5,000,000 by itself, and the narrowest is used" {
  view = new_view()
  most_banks = List.filled_by(500, i => "bank={i + 1}").join("&")
  expect view.visits("cards?brand=1&{most_banks}&bank.is=1.0&bank=0") == 5_000_000
  expect view.visits("cards?bank=1&code=a&brand=1") == 1 and view.visits("most?id=1") == 1
  for source in [
    "{most_banks}&bank.is=501",
    "brand=1&brand=2",
    "id.max=1",
    "code.has=4ee5cb532c0a",
  ] {
    expect view.found("cards?{source}") fails error.Error { status: 422, .. }
  }
}
