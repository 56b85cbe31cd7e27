// The routes for data sets. A data set is a definition that has been given an id.
import json { Json }
import server/http { Created, Reply, Request, Response, SignedIn }
import server/private_rows { Private }
import server/verbs { Verbs }
import ./definition { Definition }
import ./state { database, Dataset }

pub fn add_routes(edit router: http.Router<Text>) { router.write("POST /datasets", create) }

data DatasetResponse is Json { id: Text, definition: Definition }

fn create(caller: SignedIn<Text>, request: Request, definition: Definition) -> Response {
  database.write(request, caller, (state, tx) => {
    id = tx.new_id()
    state.datasets.insert(id, Private(tx.user_id, Dataset { definition: json.encode(definition) }))
    Created(DatasetResponse { id, definition }).respond()
  })
}
