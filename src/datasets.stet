// The routes for data sets. A data set is a definition that has been given an id.
import json { Json }
import server/http { Created, IfSignedIn, Reply, Request, Response, SignedIn }
import server/private_rows { Private }
import server/verbs { Verbs }
import ./access
import ./compile { compile }
import ./definition { Definition }
import ./state { database, Dataset }
import ./stray_input

pub fn add_routes(edit router: http.Router<Text>) {
  router.write("POST /datasets", create)
  router.read("GET /datasets", list)
  router.read("GET /datasets/:dataset", show)
  router.write("DELETE /datasets/:dataset", delete)
}

data DatasetResponse is Json { id: Text, definition: Definition }

fn create(caller: SignedIn<Text>, request: Request, definition: Definition) -> Response {
  _ = compile(definition)  // This is what refuses a bad one.
  database.write(request, caller, (state, tx) => {
    id = tx.new_id()
    state.datasets.insert(id, Private(tx.user_id, Dataset { definition: json.encode(definition) }))
    Created(DatasetResponse { id, definition }).respond()
  })
}

data DatasetsResponse is Json { datasets: List<DatasetResponse> }

// The list may be 10 MB, so it's written as JSON inside the read, which may take longer.
fn list(caller: SignedIn<Text>, request: Request) -> Response {
  database.read(request, state => {
    ids = state.datasets.all_with_key(it => it.owner, caller.id).keys()
    datasets =
      ids.map(id => DatasetResponse { id, definition: access.shared_definition(state, id) })
    http.json_of(200, DatasetsResponse { datasets })
  })
}

fn show(_: IfSignedIn<Text>, request: Request, dataset: Str) -> DatasetResponse {
  database.read(request, state => {
    DatasetResponse { id: dataset, definition: access.shared_definition(state, dataset) }
  })
}

fn delete(caller: SignedIn<Text>, request: Request, dataset: Str) -> Response {
  stray_input.refuse(request)
  database.write(request, caller, (state, tx) => {
    access.require_designer(state, tx, dataset)
    state.datasets.remove(dataset)
    http.empty(204)
  })
}
