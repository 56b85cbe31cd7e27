import json
import ./compile { compile }
import ./definition { Definition }

const teams = `
  {"seed": 1, "types": [
    {"name": "teams", "count": 2, "fields": []},
    {"name": "players", "fields": [
      {"name": "team", "kind": "parent", "type": "teams", "min": 2, "max": 2}
    ]}
  ]}
  `

fn new_view() -> View { View(compile(json.decode<Definition>(teams))) }

fn player(id: Int) -> RecordKey { RecordKey { type_index: 1, id } }

fn View.players_of(self, team: Int) -> List<Int> {
  @children(FieldKey { type_index: 1, field_index: 0 }, team, 0, 99).keys.map(key => key.id)
}

fn View.sign(edit self, id: Int, team: Int) {
  @apply(player(id), Frozen.of(Change.saved([:number(team)])))
}

test "a list skips what's deleted, and ends with what's added" {
  var view = new_view()
  view.sign(6, 1)
  view.sign(3, 1)
  for id in [5, 2] { view.apply(player(id), Frozen.of(Change.deleted)) }
  expect view.page(1, 0, 99)
    == Page { keys: [player(1), player(3), player(4), player(6)], total: 4 }
  expect view.page(1, 1, 2) == Page { keys: [player(3), player(4)], total: 4 }
  expect view.page(1, 9, 2) == Page { keys: [], total: 4 }
  expect view.has(player(6)) and not view.has(player(2)) and not view.has(player(5))
}

test "a child that moves is listed by its new parent, and gets its old place if it moves back" {
  var view = new_view()
  (first, second) = (view.players_of(1), view.players_of(2))
  view.sign(first[0], 2)
  expect view.players_of(1) == [first[1]] and view.players_of(2) == second + [first[0]]
  view.sign(first[0], 1)
  expect view.players_of(1) == first and view.players_of(2) == second
}
