// The list and detail routes of each type in a data set.
import error
import json { Json, RawJson }
import server/http { Anyone, Request }
import server/verbs { Verbs }
import ./access
import ./schema { RecordKey, Schema }
import ./state { database }

pub fn add_routes(edit router: http.Router<Text>) {
  router.read("GET /datasets/:dataset/records/:type_name", list_shared)
  router.read("GET /datasets/:dataset/records/:type_name/:id", show_shared)
  router.read("GET /datasets/:dataset/records/:type_name/:id/:list_name", list_shared_children)
}

type PageSize = Int where 1 <= it <= 200
data Paging is http.Query { offset: Size = 0, limit: PageSize = 50 }
data PageResponse is Json { items: List<RawJson>, total: Int }

fn list_shared(
  _: Anyone,
  request: Request,
  dataset: Str,
  type_name: Str,
  paging: Paging,
) -> PageResponse {
  database.read(request, state => {
    schema = access.shared_schema(state, dataset)
    type_index = error.found(schema.find_type(type_name))
    total = schema.types[type_index].count
    var items = List<RawJson>()
    for position in paging.offset..min(paging.offset + paging.limit, total) {
      items.push(record_json(schema, RecordKey { type_index, id: position + 1 }))
    }

    PageResponse { items, total }
  })
}

fn show_shared(_: Anyone, request: Request, dataset: Str, type_name: Str, id: Int) -> RawJson {
  database.read(request, state => {
    schema = access.shared_schema(state, dataset)
    key = RecordKey { type_index: error.found(schema.find_type(type_name)), id }
    if not schema.generates(key) { fail error.not_found() }
    record_json(schema, key)
  })
}

fn list_shared_children(
  _: Anyone,
  request: Request,
  dataset: Str,
  type_name: Str,
  id: Int,
  list_name: Str,
  paging: Paging,
) -> PageResponse {
  database.read(request, state => {
    schema = access.shared_schema(state, dataset)
    parent = RecordKey { type_index: error.found(schema.find_type(type_name)), id }
    if not schema.generates(parent) { fail error.not_found() }
    field = error.found(schema.find_list(parent.type_index, list_name))
    relation = schema.link(field).relation
    total = relation.family_size(id - 1)
    var items = List<RawJson>()
    for rank in paging.offset..min(paging.offset + paging.limit, total) {
      child = RecordKey { type_index: field.type_index, id: relation.child_at(id - 1, rank) + 1 }
      items.push(record_json(schema, child))
    }

    PageResponse { items, total }
  })
}

fn record_json(schema: Schema, key: RecordKey) -> RawJson {
  values = schema.generate(key)
  var object = json.object().int("id", key.id)
  for index, field in schema.types[key.type_index].fields {
    object = object.raw(field.name, field.notation.json_of(values[index]))
  }

  object.finish_raw()
}
