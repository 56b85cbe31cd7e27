// A reset or a delete can't be undone, and whatever else it's sent may have been meant to narrow
// it. So each one refuses what it has no use for.
import error
import json
import url
import server/http { Request }

// Call this before looking anything up, so that a refusal says nothing about what's there.
pub fn refuse(request: Request, known_names: [Str] = [], has_read_body: Bool = false) {
  for param in url.parse_query_bytes(request.target().cut('?').1 else "", :ampersand) {
    name = param.name.utf8_lossy()

    // Pages add such names to defeat caches.
    if name.starts_with("_") or known_names.has(name) { continue }
    fail error.with_field(error.bad_request("this route takes no such name"), name)
  }

  // If a handler took an `http.Body`, the tests that find routes by themselves would always send it
  // one, and never get past here.
  error.check(has_read_body or is_empty(request.any_sent().body()), "this route takes no such body")
}

fn is_empty(body: [u8]) -> Bool {
  document = json.parse(body) catch _ { return body.is_empty() }
  document.root().as_object() is some(members) and members.count() == 0
}
