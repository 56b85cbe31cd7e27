// Starts the built server and calls it, for the scripts here and in slow/.
import exec
import json { Json }
import settings
import web

data Login is Json { name: Text, password: Text }
data Joined is Json { token: Text }
data Made is Json { id: Text }
pub data Identified { id: Int }
pub Identified is Json
pub data Page<T> { items: List<T>, total: Int }
pub Page<T: Json> is Json

pub fn ensure(holds: Bool, what: Str) {
  if not holds { panic("this doesn't hold: {what}") }
}

// Starts the server, and waits until it says that it's ready.
pub fn start() -> exec.Child {
  program = settings.program("PROGRAM") else panic("PROGRAM isn't set")
  options = exec.Start { output: :pipe, error: :inherit, overrides: exec.any_environment() }
  :started(server) = exec.start(program, options) else panic("the server didn't start")
  if Exec.stream(server, :output)?.next() is none { panic("the server didn't start") }
  server
}

// Returns a client that's signed in as a new member.
pub fn join() -> web.Client {
  url = settings.url("URL") else panic("URL isn't set")
  var api = web.Client { site: web.site(url) }
  login = Login { name: "ann", password: "a long password" }
  token = api.post_json<Joined>("/join", json.encode(login)).token
  api.auth = web.bearer_from_secret(copy token, url)
  api
}

// Each of these two returns the new one's id.
pub fn create_dataset(api: web.Client, definition: Str) -> Text {
  api.post_json<Made>("/datasets", definition).id
}

pub fn create_overlay_on(api: web.Client, dataset: Str) -> Text {
  body = json.object().put("dataset", dataset).put("name", "a").finish()
  api.post_json<Made>("/overlays", body).id
}

pub fn create_overlay(api: web.Client, definition: Str) -> Text {
  create_overlay_on(api, create_dataset(api, definition))
}

pub fn reset_overlay(api: web.Client, overlay: Str) {
  _ = api.request("/overlays/{overlay}/reset", web.Request { method: "POST" })
}

// Runs the check in a new overlay. That's then deleted, so that its changes don't use up the quota.
pub fn with_overlay<E>(api: web.Client, definition: Str, check: fn(Str) fails E) {
  overlay = create_overlay(api, definition)
  check(overlay)
  _ = api.request("/overlays/{overlay}", web.Request { method: "DELETE" })
}

// This waits for as long as the server may take. Without --thorough it's a development build, which
// needs about four times as long for a query.
pub fn ensure_answer(api: web.Client, list: Url, ids: [Int], total: Int) {
  page = json.decode<Page<Identified>>(api.request(list, web.Request { timeout: 1m }).body)
  ensure(page.items.map(it => it.id) == ids and page.total == total, "it gives {ids} of {total}")
}

fn time_to_answer(api: web.Client, list: Url) -> Duration {
  began = Clock.monotonic()
  _ = api.request(list, web.Request { timeout: 1m })
  Clock.monotonic() - began
}

// Working a field out twice takes twice as long. A busy machine may upset any one try.
pub fn ensure_as_quick(api: web.Client, list: Url, yardstick: Url) {
  for _ in 0..5 {
    if time_to_answer(api, list) < time_to_answer(api, yardstick) * 3 / 2 { return }
  }

  ensure(false, "{Str(list)} takes about as long as {Str(yardstick)}")
}
