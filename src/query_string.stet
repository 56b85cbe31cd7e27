// A request's query string, for the routes whose names no `http.Query` record can declare: a list's
// depend on its definition, and a reset or a delete has to see those that it doesn't know.
import url
import server/http { Request }

// Returns what follows the `?`.
pub fn of(request: Request) -> Text { request.target().cut('?').1 else "" }

// Returns each name, in the order that it first came, with all of the values that it was given.
pub fn parse(source: Str) -> Map<Text, List<List<u8>>> {
  var given = Map<Text, List<List<u8>>>()
  for param in url.parse_query_bytes(source, :ampersand) {
    given.get_or_insert(param.name.utf8_lossy(), []).push(param.value)
  }

  given
}

// Whether a route that doesn't know this name may ignore it. Pages add such names to defeat caches.
pub fn is_ignorable(name: Str) -> Bool { name.starts_with("_") }
