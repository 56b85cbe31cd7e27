// The routes for overlays. An overlay is one tester's private version of a data set.
import json { Json }
import server/http { Created, Reply, Request, Response, SignedIn }
import server/private_rows { Private }
import server/saved_state { Tx }
import server/verbs { Verbs }
import ./access
import ./state as states { database, Overlay, OverlayName, State }
import ./stray_input
import ./validity
import ./view { View }

pub fn add_routes(edit router: http.Router<Text>) {
  router.write("POST /overlays", create)
  router.read("GET /overlays", list)
  router.write("POST /overlays/:overlay/reset", reset)
  router.write("DELETE /overlays/:overlay", delete)
}

data NewOverlay is Json { dataset: Text, name: OverlayName }
data OverlayResponse is Json { id: Text, dataset: Text, name: Text }
data OverlaysResponse is Json { overlays: List<OverlayResponse> }

fn describe(id: Str, overlay: Overlay) -> OverlayResponse {
  OverlayResponse { id, dataset: overlay.dataset, name: overlay.name }
}

fn create(caller: SignedIn<Text>, request: Request, new: NewOverlay) -> Response {
  database.write(request, caller, (state, tx) => {
    definition = json.encode(access.shared_definition(state, new.dataset))
    overlay = Overlay { dataset: new.dataset, name: new.name, definition }
    id = tx.new_id()
    insert(edit state, tx, id, overlay)
    Created(describe(id, overlay)).respond()
  })
}

fn insert(edit state: State, tx: Tx, id: Str, overlay: Overlay) {
  claim if (old state).is_valid() { state.is_valid() and state.has_no_changes_in(tx.user_id, id) }

  state.overlays.insert((tx.user_id, id), Private(tx.user_id, overlay))
  proof states.creating_keeps_it_valid(old state, state, tx.user_id, id)
}

fn list(caller: SignedIn<Text>, request: Request) -> OverlaysResponse {
  database.read(request, state => {
    viewer = access.viewer_for(caller)
    keys = state.overlays.all().under(caller.id).keys()
    OverlaysResponse {
      overlays: keys.map(((_, id)) => describe(id, access.overlay(state, viewer, id))),
    }
  })
}

fn reset(caller: SignedIn<Text>, request: Request, overlay: Str) -> Response {
  stray_input.refuse(request)
  database.write(request, caller, (state, tx) => {
    undo_changes(edit state, tx, overlay)
    http.empty(204)
  })
}

fn delete(caller: SignedIn<Text>, request: Request, overlay: Str) -> Response {
  stray_input.refuse(request)
  database.write(request, caller, (state, tx) => {
    undo_changes(edit state, tx, overlay)
    state.overlays.remove((tx.user_id, overlay))
    http.empty(204)
  })
}

fn undo_changes(edit state: State, tx: Tx, overlay: Str) {
  // Its owner always may, and nobody else can.
  claim succeeds == ((old state).overlays.row((tx.user_id, overlay)) is not none)

  // No change is left, so a request sees just the generated records.
  claim if succeeds { state.is_reset(tx.user_id, overlay) }
  claim every view: View {
    if succeeds and state.shows(tx.user_id, overlay, view) { validity.has_no_changes(view) }
  }

  // The overlay stays, and every other keeps its changes, even if it's the same member's.
  claim identical(state, State {
    ..old state,
    changes: state.changes,
    retired_ids: state.retired_ids,
  })

  claim state.touches_only(old state, tx.user_id, overlay)
  claim if (old state).is_valid() { state.is_valid() }

  _ = access.overlay(state, access.writer_for(tx), overlay)
  _ = state.changes.remove_range(:under((tx.user_id, overlay)))
  _ = state.retired_ids.remove_range(:under((tx.user_id, overlay)))
  proof states.emptying_keeps_it_valid(old state, state)
}
