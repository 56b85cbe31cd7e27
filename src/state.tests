// These tests break each part of `State.rules` on purpose. The routes never do, so nothing else
// would notice if a rule were weakened or removed.

// A State in which Ann has one row in each table.
fn state_with_ann() -> State {
  var state = State {}
  put_dataset(edit state, "ann", "0")
  put_overlay(edit state, "ann", "0")
  put_change(edit state, "ann", "0", 0)
  put_retired_id(edit state, "ann", "0")
  state
}

// Returns whether the rules let `user_id` make this edit to `state_with_ann()`.
fn is_allowed(user_id: Str, make_edit: fn(edit State)) -> Bool {
  before = state_with_ann()
  var after = copy before, tx = saved_state.fake_tx(user_id, Moment.epoch())
  make_edit(edit after)
  saved_state.run_rules(before, after, edit tx)
  tx.broken_rule is none
}

fn put_dataset(edit state: State, owner: Str, id: Str, definition: Str = "first") {
  state.datasets.put(id, Private(owner, Dataset { definition }))
}

fn put_overlay(edit state: State, owner: Str, id: Str) {
  state.overlays.put((owner, id), Private(owner, Overlay {
    dataset: "0",
    name: "a",
    definition: "",
  }))
}

fn put_change(edit state: State, owner: Str, overlay: Str, id: Int, text: Str = "") {
  state.changes.put((owner, overlay, 0, id), Private(owner, Frozen.of(Change.saved([:text(text)]))))
}

fn put_retired_id(edit state: State, owner: Str, overlay: Str) {
  state.retired_ids.put((owner, overlay, 0), Private(owner, 7))
}

test "a member can add and remove only their own data sets" {
  expect is_allowed("ann", state => state.datasets.remove("0"))
  expect not is_allowed("bo", state => state.datasets.remove("0"))
  expect not is_allowed("bo", state => put_dataset(edit state, "ann", "1"))
}

test "a data set is never edited" {
  expect not is_allowed("ann", state => put_dataset(edit state, "ann", "0", "second"))
}

test "a member has at most 100 data sets" {
  expect is_allowed("ann", state => for i in 1..100 { put_dataset(edit state, "ann", "{i}") })
  expect not is_allowed("ann", state => for i in 1..101 { put_dataset(edit state, "ann", "{i}") })
}

fn remove_overlay(edit state: State) {
  state.changes.remove(("ann", "0", 0, 0))
  state.retired_ids.remove(("ann", "0", 0))
  state.overlays.remove(("ann", "0"))
}

test "a member can change only their own overlays" {
  expect is_allowed("ann", state => put_overlay(edit state, "ann", "1"))
  expect not is_allowed("bo", state => remove_overlay(edit state))
  expect not is_allowed("bo", state => put_overlay(edit state, "ann", "1"))
  planted = Private("ann", Overlay { dataset: "0", name: "a", definition: "" })
  expect not is_allowed("bo", state => state.overlays.put(("bo", "1"), planted))
}

test "a member has at most 100 overlays" {
  expect is_allowed("ann", state => for i in 1..100 { put_overlay(edit state, "ann", "{i}") })
  expect not is_allowed("ann", state => for i in 1..101 { put_overlay(edit state, "ann", "{i}") })
}

test "a member can change only their own records" {
  expect is_allowed("ann", state => state.changes.remove(("ann", "0", 0, 0)))
  expect not is_allowed("bo", state => state.changes.remove(("ann", "0", 0, 0)))
  planted = Private("bo", Frozen.of(Change.deleted))
  expect not is_allowed("ann", state => state.changes.put(("ann", "0", 0, 1), planted))
}

test "every change is in an overlay" {
  expect is_allowed("ann", state => remove_overlay(edit state))
  expect not is_allowed("ann", state => {
    remove_overlay(edit state)
    put_change(edit state, "ann", "0", 0)
  })

  expect not is_allowed("ann", state => put_change(edit state, "ann", "1", 0))
}

test "a member can change only their own retired ids" {
  expect is_allowed("ann", state => state.retired_ids.remove(("ann", "0", 0)))
  expect not is_allowed("bo", state => state.retired_ids.remove(("ann", "0", 0)))
  expect not is_allowed("ann", state => state.retired_ids.put(("ann", "0", 1), Private("bo", 7)))
}

test "every retired id is in an overlay" {
  expect not is_allowed("ann", state => {
    remove_overlay(edit state)
    put_retired_id(edit state, "ann", "0")
  })

  expect not is_allowed("ann", state => put_retired_id(edit state, "ann", "1"))
}

test "a member has at most 10,000 changed records, with 20 MB of text" {
  expect is_allowed("ann", state => for id in 1..10_000 { put_change(edit state, "ann", "0", id) })
  expect not is_allowed(
    "ann",
    state => for id in 1..10_001 { put_change(edit state, "ann", "0", id) },
  )
  expect is_allowed("ann", state => put_change(edit state, "ann", "0", 1, "a".repeat(20_000_000)))
  expect not is_allowed(
    "ann",
    state => put_change(edit state, "ann", "0", 1, "a".repeat(20_000_001)),
  )
}

test "a removed member's rows are deleted, and nobody else's are" {
  var state = state_with_ann(), tx = saved_state.fake_tx("ann", Moment.epoch())
  put_dataset(edit state, "bo", "1")
  put_overlay(edit state, "bo", "1")
  put_change(edit state, "bo", "1", 0)
  put_retired_id(edit state, "bo", "1")
  state.remove_member(edit tx, "ann")
  expect state.datasets.all().keys() == ["1"]
  expect state.overlays.all().keys() == [("bo", "1")]
  expect state.changes.all().keys() == [("bo", "1", 0, 0)]
  expect state.retired_ids.all().keys() == [("bo", "1", 0)]
}
