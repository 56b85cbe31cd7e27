// The list and detail routes of each type. A data set and an overlay have the same ones.
import error
import json { RawJson }
import server/http { IfSignedIn, Request, Response, SignedIn }
import server/verbs { Verbs }
import ./access
import ./query { Query }
import ./query_string
import ./search { ListKey }
import ./state { database }
import ./view { Page, View }

pub fn add_routes(edit router: http.Router<Text>) {
  router.read("GET /datasets/:dataset/records/:type_name", list_shared)
  router.read("GET /datasets/:dataset/records/:type_name/:id", show_shared)
  router.read("GET /datasets/:dataset/records/:type_name/:id/:list_name", children_shared)
  router.read("GET /overlays/:overlay/records/:type_name", list_own)
  router.read("GET /overlays/:overlay/records/:type_name/:id", show_own)
  router.read("GET /overlays/:overlay/records/:type_name/:id/:list_name", children_own)
}

type PageSize = Int where 1 <= it <= 200
data Paging is http.Query { offset: Size = 0, limit: PageSize = 50 }

fn list_shared(
  _: IfSignedIn<Text>,
  request: Request,
  dataset: Str,
  type_name: Str,
  paging: Paging,
) -> Response {
  query = query_string.of(request)
  database.read(
    request,
    state => list(access.shared_view(state, dataset), type_name, query, paging),
  )
}

fn show_shared(
  _: IfSignedIn<Text>,
  request: Request,
  dataset: Str,
  type_name: Str,
  id: Int,
) -> RawJson {
  database.read(request, state => show(access.shared_view(state, dataset), type_name, id))
}

fn children_shared(
  _: IfSignedIn<Text>,
  request: Request,
  dataset: Str,
  type_name: Str,
  id: Int,
  list_name: Str,
  paging: Paging,
) -> Response {
  query = query_string.of(request)
  database.read(request, state => {
    children(access.shared_view(state, dataset), type_name, id, list_name, query, paging)
  })
}

fn list_own(
  caller: SignedIn<Text>,
  request: Request,
  overlay: Str,
  type_name: Str,
  paging: Paging,
) -> Response {
  query = query_string.of(request)
  database.read(request, state => {
    list(access.overlay_view(state, access.viewer_for(caller), overlay), type_name, query, paging)
  })
}

fn show_own(
  caller: SignedIn<Text>,
  request: Request,
  overlay: Str,
  type_name: Str,
  id: Int,
) -> RawJson {
  database.read(request, state => {
    show(access.overlay_view(state, access.viewer_for(caller), overlay), type_name, id)
  })
}

fn children_own(
  caller: SignedIn<Text>,
  request: Request,
  overlay: Str,
  type_name: Str,
  id: Int,
  list_name: Str,
  paging: Paging,
) -> Response {
  query = query_string.of(request)
  database.read(request, state => {
    view = access.overlay_view(state, access.viewer_for(caller), overlay)
    children(view, type_name, id, list_name, query, paging)
  })
}

fn list(view: View, type_name: Str, query: Str, paging: Paging) -> Response {
  type_index = error.found(view.schema.find_type(type_name))
  answer(view, :of_type(type_index), query, paging)
}

fn show(view: View, type_name: Str, id: Int) -> RawJson {
  key = error.found(view.find(type_name, id))
  view.schema.record_json(key, view.values(key))
}

fn children(
  view: View,
  type_name: Str,
  id: Int,
  list_name: Str,
  query: Str,
  paging: Paging,
) -> Response {
  parent = error.found(view.find(type_name, id))
  field = error.found(view.schema.find_list(parent.type_index, list_name))
  answer(view, :of_parent(field, parent.id), query, paging)
}

fn answer(view: View, key: ListKey, source: Str, paging: Paging) -> Response {
  query = Query.parse(view.schema.types[key.type_index()], source)
  page_response(view, search.page(view, key, query, paging.offset, paging.limit))
}

// A page may be 120 MB. So it's written here, inside `database.read`, which may take longer than
// the rest of a request, and a record at a time, so that it's only in memory once.
fn page_response(view: View, page: Page) -> Response {
  var body = `{"items":[`
  for index, key in page.keys {
    if index > 0 { body.push(',') }
    body.add(view.schema.record_json(key, view.values(key)).text())
  }

  body.add("],\"total\":{page.total}}")
  http.json(200, body)
}
