// Who may see what. Handlers look inside stored rows only through these functions.
import error
import json
import server/http
import server/private_rows { Private, Reader }
import server/saved_state { Tx }
import ./compile { compile }
import ./definition { Definition }
import ./schema { RecordKey, Schema }
import ./state { Dataset, Overlay, State }
import ./validity
import ./view { View }

pub fn shared_definition(state: State, id: Str) -> Definition {
  stored = shared_json(state, id)
  json.decode<Definition>(stored) catch _ { panic("a stored definition was accepted") }
}

// A data set is shared by its id, which can't be guessed, so this doesn't ask who is calling.
fn shared_json(state: State, id: Str) -> Text { open_dataset(error.found(state.datasets.get(id))) }

// This reads as someone other than the caller, so it's given one data set's row and nothing else.
pub fn open_dataset(stored: Private<Dataset>) -> Text {
  dataset = stored.read(private_rows.read_as(stored.owner)) else panic("its owner can read a row")
  dataset.definition
}

pub fn shared_view(state: State, id: Str) -> View {
  claim if succeeds {
    validity.has_no_changes(result) and validity.is_valid(result)
  }

  view = unchanged_view(shared_json(state, id))
  proof validity.generated_records_are_valid(view)
  view
}

// Fails unless the change is being made for the member who created this data set.
pub fn require_designer(state: State, tx: Tx, id: Str) {
  if error.found(state.datasets.get(id)).owner != tx.user_id {
    fail error.forbidden("only its designer can delete a data set")
  }
}

// Who is asking. The field is private, so that handlers can't read a row themselves.
pub check Viewer { reader: Reader }

pub spec fn Viewer.member(self) -> Text { @reader.owner }

pub fn viewer_for(caller: http.SignedIn<Text>) -> Viewer {
  claim result.reader.owner == caller.id

  Viewer { reader: private_rows.read_as(caller.id) }
}

// Who a change is for, which a handler can't set.
pub fn writer_for(tx: Tx) -> Viewer {
  claim result.reader.owner == tx.user_id

  Viewer { reader: private_rows.read_as(tx.user_id) }
}

// Someone else's overlay gets 404, as if it didn't exist.
pub fn overlay(state: State, viewer: Viewer, id: Str) -> Overlay {
  claim succeeds == (state.overlays.row((viewer.member(), id)) is not none)
  claim if fails refusal { identical(refusal, error.not_found()) }

  stored = error.found(state.overlays.get((viewer.reader.owner, id)))
  stored.read(viewer.reader) else panic("a row is kept under its owner")
}

pub fn overlay_view(state: State, viewer: Viewer, id: Str) -> View {
  // Nobody else's rows have any part in the view, or in a refusal.
  claim succeeds == (state.overlays.row((viewer.member(), id)) is not none)
  claim if fails refusal { identical(refusal, error.not_found()) }
  claim if succeeds { state.shows(viewer.member(), id, result) }
  claim if succeeds and state.is_valid() { validity.is_valid(result) }

  definition = overlay(state, viewer, id).definition
  var view = unchanged_view(definition)
  for row in state.changes.all().under((viewer.reader.owner, id)) {
    invariant identical(schema_of(definition), some(view.schema))
    invariant every type_index: Size {
      every record_id: Int {
        if _rest.rows_left().has((viewer.member(), id, type_index, record_id)) {
          true
        } else {
          identical(
            view.change(type_index, record_id),
            state.change(viewer.member(), id, type_index, record_id),
          )
        }
      }
    }

    (_, _, type_index, record_id) = row.key()
    stored = row.value()
    change = stored.read(viewer.reader) else panic("a row is kept under its owner")
    view.apply(RecordKey { type_index, id: record_id }, change)
  }

  view
}

// Returns the highest id that was added to this type and then deleted, or 0 if there's none.
pub fn retired_id(state: State, viewer: Viewer, overlay_id: Str, type_index: Size) -> Int {
  claim result == state.retired_id(viewer.member(), overlay_id, type_index)

  stored = state.retired_ids.get((viewer.reader.owner, overlay_id, type_index)) else return 0
  stored.read(viewer.reader) else panic("a row is kept under its owner")
}

// A claim can name what this returns, since it doesn't panic.
pub fn schema_of(stored: Str) -> Schema? {
  compile(json.decode<Definition>(stored)) catch _ { return none }
}

fn unchanged_view(stored: Str) -> View {
  View(schema_of(stored) else panic("a stored definition was accepted"))
}
