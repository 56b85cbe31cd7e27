// The routes that change an overlay's records. Each checks and saves in one change to the store, so
// two requests can't both take the last place or the same unique value.
import error
import json
import server/http { Created, Reply, Request, Response, SignedIn }
import server/private_rows { Private }
import server/saved_state { Tx }
import server/verbs { Verbs }
import ./access
import ./edits
import ./schema { RecordKey }
import ./state as states { database, State }
import ./stray_input
import ./values { Value }
import ./view { Change, View }

pub fn add_routes(edit router: http.Router<Text>) {
  // There's room for a record whose every field has the longest text, with every byte escaped.
  router.with(http.Options { max_body: 1 << 20 }, group => {
    group.write("POST /overlays/:overlay/records/:type_name", add)
    group.write("PATCH /overlays/:overlay/records/:type_name/:id", update)
  })

  router.write("DELETE /overlays/:overlay/records/:type_name/:id", delete)
  router.write("POST /overlays/:overlay/records/:type_name/:id/reset", reset)
}

fn add(
  caller: SignedIn<Text>,
  request: Request,
  overlay: Str,
  type_name: Str,
  body: json.Doc,
) -> Response {
  database.write(request, caller, (state, tx) => {
    viewer = access.writer_for(tx)
    view = access.overlay_view(state, viewer, overlay)
    type_index = error.found(view.schema.find_type(type_name))
    retired_id = access.retired_id(state, viewer, overlay, type_index)
    (key, values) = edits.add(view, type_index, retired_id, body.root())
    save_record(edit state, tx, overlay, view, key, values)
    Created(view.schema.record_json(key, values)).respond()
  })
}

fn update(
  caller: SignedIn<Text>,
  request: Request,
  overlay: Str,
  type_name: Str,
  id: Int,
  body: json.Doc,
) -> Response {
  database.write(request, caller, (state, tx) => {
    view = access.overlay_view(state, access.writer_for(tx), overlay)
    key = error.found(view.find(type_name, id))
    values = edits.update(view, key, body.root())
    save_record(edit state, tx, overlay, view, key, values)
    http.json_of(200, view.schema.record_json(key, values))
  })
}

// This counts added records too, though deleting those uses none of a member's quota.
const max_deleted_at_once = 10_000

data DeleteOptions is http.Query { cascade: Bool = false }

fn delete(
  caller: SignedIn<Text>,
  request: Request,
  overlay: Str,
  type_name: Str,
  id: Int,
  options: DeleteOptions,
) -> Response {
  stray_input.refuse(request, known_names: ["cascade"])
  database.write(request, caller, (state, tx) => {
    view = access.overlay_view(state, access.writer_for(tx), overlay)
    key = error.found(view.find(type_name, id))
    keys = if options.cascade {
      edits.with_descendants(view, key, max_deleted_at_once) else fail error.conflict(
        "that would delete over {max_deleted_at_once} records",
        code: "too_many_changes",
      )
    } else {
      edits.with_descendants(view, key, 1) else fail error.conflict(
        "other records name this one, and cascade=true deletes them too",
        code: "has_children",
      )
    }

    save_deletions(edit state, tx, overlay, view, keys)
    http.empty(204)
  })
}

fn reset(
  caller: SignedIn<Text>,
  request: Request,
  overlay: Str,
  type_name: Str,
  id: Int,
) -> Response {
  stray_input.refuse(request)
  database.write(request, caller, (state, tx) => {
    view = access.overlay_view(state, access.writer_for(tx), overlay)
    key = RecordKey { type_index: error.found(view.schema.find_type(type_name)), id }
    values = edits.reset(view, key)
    drop_change(edit state, tx, overlay, view, key)
    http.json_of(200, view.schema.record_json(key, values))
  })
}

// `view` is the overlay as it was when the record was checked.
fn save_record(
  edit state: State,
  tx: Tx,
  overlay: Str,
  view: View,
  key: RecordKey,
  values: [Value],
) {
  proved require state.shows(tx.user_id, overlay, view) and edits.is_safe_to_save(view, key, values)
  claim state.change(tx.user_id, overlay, key.type_index, key.id) is some(:saved(saved))
    and saved == values
  claim if (old state).is_valid() { state.is_valid() }

  save(edit state, tx, overlay, key, :saved(values))
  proof states.saving_keeps_it_valid(old state, state, tx.user_id, overlay, view, key, values)
}

fn save_deletions(edit state: State, tx: Tx, overlay: Str, view: View, keys: [RecordKey]) {
  proved require state.shows(tx.user_id, overlay, view) and edits.is_safe_to_delete(view, keys)
  claim identical(state, State {
    ..old state,
    changes: state.changes,
    retired_ids: state.retired_ids,
  })

  claim state.has_deleted(old state, tx.user_id, overlay, view.schema, keys)
  claim state.only_raises_retired_ids(old state, tx.user_id, overlay)
  claim if (old state).is_valid() { state.is_valid() }

  for done, key in keys {
    invariant state.has_deleted(old state, tx.user_id, overlay, view.schema, keys[..done])
    invariant state.only_raises_retired_ids(old state, tx.user_id, overlay)

    if key.id <= view.schema.types[key.type_index].count {
      save(edit state, tx, overlay, key, :deleted)
    } else {
      retire(edit state, tx, overlay, key)
    }
  }

  proof states.deleting_keeps_it_valid(old state, state, tx.user_id, overlay, view, keys)
}

// Drops an added record, and keeps its id from being used again.
fn retire(edit state: State, tx: Tx, overlay: Str, key: RecordKey) {
  highest = max(key.id, access.retired_id(state, access.writer_for(tx), overlay, key.type_index))
  state.retired_ids.put((tx.user_id, overlay, key.type_index), Private(tx.user_id, highest))
  state.changes.remove((tx.user_id, overlay, key.type_index, key.id))
}

fn drop_change(edit state: State, tx: Tx, overlay: Str, view: View, key: RecordKey) {
  proved require state.shows(tx.user_id, overlay, view) and edits.is_safe_to_revert(view, key)
  proved require 1 <= key.id <= view.schema.count(key.type_index)

  // No row is left to count toward a quota, and a request sees just the generated record.
  claim state.changes.row((tx.user_id, overlay, key.type_index, key.id)) is none
  claim every next: View {
    if state.shows(tx.user_id, overlay, next) { next.has_as_generated(key) }
  }

  // Every other change stays, in this overlay and in all the others.
  claim identical(state, State { ..old state, changes: state.changes })
  claim state.changes.differs_only_at(
    (old state).changes,
    (tx.user_id, overlay, key.type_index, key.id),
  )

  claim if (old state).is_valid() { state.is_valid() }

  state.changes.remove((tx.user_id, overlay, key.type_index, key.id))
  proof states.reverting_keeps_it_valid(old state, state, tx.user_id, overlay, view, key)
}

fn save(edit state: State, tx: Tx, overlay: Str, key: RecordKey, take change: Change) {
  claim state.change(tx.user_id, overlay, key.type_index, key.id) == old change

  row = Private(tx.user_id, Frozen.of(change))
  state.changes.put((tx.user_id, overlay, key.type_index, key.id), row)
}
