// Refuses a query name or a body that a route has no use for. A reset or a delete can't be undone,
// and whatever else it's sent may have been meant to narrow it.
//
// Call these before looking anything up, so that a refusal says nothing about what's there.
import error
import json
import server/http { Request }
import ./query_string

pub fn refuse(request: Request, known_names: [Str] = []) {
  refuse_query_names(request, known_names)
  refuse_body(request)
}

pub fn refuse_query_names(request: Request, known_names: [Str] = []) {
  for name, _ in query_string.parse(query_string.of(request)) {
    if known_names.has(name) or query_string.is_ignorable(name) { continue }
    fail error.with_field(error.bad_request("this route takes no such name"), name)
  }
}

// A handler usually gets its body by declaring an `http.Body`. But the tests in every_route.tests
// make up a body for each route that declares one, so all of their resets and deletes would be
// refused here, and go untested. `any_sent` reads the body without declaring it.
pub fn refuse_body(request: Request) {
  error.check(is_empty(request.any_sent().body()), "this route takes no such body")
}

fn is_empty(body: [u8]) -> Bool {
  document = json.parse(body) catch _ { return body.is_empty() }
  document.root().as_object() is some(members) and members.count() == 0
}
