// Who may see what. Handlers look inside stored rows only through these functions.
import error
import json
import server/private_rows
import server/saved_state { Tx }
import ./compile { compile }
import ./definition { Definition }
import ./schema { Schema }
import ./state { State }

// A data set is shared by its id, which can't be guessed, so this doesn't ask who is calling.
pub fn shared_definition(state: State, id: Str) -> Definition {
  stored = error.found(state.datasets.get(id))
  dataset = stored.read(private_rows.read_as(stored.owner)) else panic("its owner can read a row")
  json.decode<Definition>(dataset.definition) catch _ { panic("a stored definition was accepted") }
}

pub fn shared_schema(state: State, id: Str) -> Schema {
  definition = shared_definition(state, id)
  compile(definition) catch _ { panic("a stored definition was accepted") }
}

// Fails unless the change is being made for the member who created this data set.
pub fn require_designer(state: State, tx: Tx, id: Str) {
  if error.found(state.datasets.get(id)).owner != tx.user_id {
    fail error.forbidden("only its designer can delete a data set")
  }
}
