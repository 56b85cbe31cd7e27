// These tests break each rule in `State.rules` on purpose. The routes never do, so nothing else
// would notice if a rule were weakened or removed.

// A State in which Ann has one row in each table.
fn state_with_ann() -> State {
  var state = State {}
  put_dataset(edit state, "ann", "0")
  put_overlay(edit state, "ann", "0")
  state
}

// Returns whether the rules let `user_id` make this edit to `state_with_ann()`.
fn is_allowed(user_id: Str, make_edit: fn(edit State)) -> Bool {
  before = state_with_ann()
  var after = copy before, tx = saved_state.fake_tx(user_id, Moment.epoch())
  make_edit(edit after)
  saved_state.run_rules(before, after, edit tx)
  tx.broken_rule is none
}

fn put_dataset(edit state: State, owner: Str, id: Str, definition: Str = "first") {
  state.datasets.put(id, Private(owner, Dataset { definition }))
}

fn put_overlay(edit state: State, owner: Str, id: Str) {
  state.overlays.put((owner, id), Private(owner, Overlay {
    dataset: "0",
    name: "a",
    definition: "",
  }))
}

test "a member can add and remove only their own data sets" {
  expect is_allowed("ann", state => state.datasets.remove("0"))
  expect not is_allowed("bo", state => state.datasets.remove("0"))
  expect not is_allowed("bo", state => put_dataset(edit state, "ann", "1"))
}

test "a data set is never edited" {
  expect not is_allowed("ann", state => put_dataset(edit state, "ann", "0", "second"))
}

test "a member has at most 100 data sets" {
  expect is_allowed("ann", state => for i in 1..100 { put_dataset(edit state, "ann", "{i}") })
  expect not is_allowed("ann", state => for i in 1..101 { put_dataset(edit state, "ann", "{i}") })
}

test "a member can change only their own overlays" {
  expect is_allowed("ann", state => state.overlays.remove(("ann", "0")))
  expect not is_allowed("bo", state => state.overlays.remove(("ann", "0")))
  planted = Private("ann", Overlay { dataset: "0", name: "a", definition: "" })
  expect not is_allowed("bo", state => state.overlays.put(("bo", "1"), planted))
}

test "a member has at most 100 overlays" {
  expect is_allowed("ann", state => for i in 1..100 { put_overlay(edit state, "ann", "{i}") })
  expect not is_allowed("ann", state => for i in 1..101 { put_overlay(edit state, "ann", "{i}") })
}

test "a removed member's rows are deleted, and nobody else's are" {
  var state = state_with_ann(), tx = saved_state.fake_tx("ann", Moment.epoch())
  put_dataset(edit state, "bo", "1")
  put_overlay(edit state, "bo", "1")
  state.remove_member(edit tx, "ann")
  expect state.datasets.all().keys() == ["1"]
  expect state.overlays.all().keys() == [("bo", "1")]
}
