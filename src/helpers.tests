// What the tests of the running server share. main.tests starts that server.
import json
import server/scenarios { Reply, TestClient, anonymous, as_user }
import ./samples { shop }

pub fn sign_up(name: Str) -> TestClient { enter("/join", name) }

pub fn log_in(name: Str) -> TestClient { enter("/login", name) }

fn enter(route: Str, name: Str) -> TestClient {
  as_user(name).with_login(anonymous().post(route, "name={name}&password={name}+password", :form))
}

// Creates a data set, and returns its path.
pub fn create_dataset(designer: TestClient, definition: Str) -> Text {
  "/datasets/{designer.post("/datasets", definition).text_at("id")}"
}

// Creates an overlay on the data set at this path, and returns the overlay's path.
pub fn create_overlay(tester: TestClient, dataset: Str) -> Text {
  body = json.object().put("dataset", dataset.trim_prefix("/datasets/")).put("name", tester.name)
  "/overlays/{tester.post("/overlays", body.finish()).text_at("id")}"
}

// A data set or an overlay, and who is calling it. `path` is what README.md calls BASE, and the
// methods take what follows "BASE/records/".
pub data Base { client: TestClient, path: Text, dataset: Text }

// Returns a new data set, as a guest reads it.
pub fn public_dataset(definition: Str = shop) -> Base {
  dataset = create_dataset(sign_up("designer"), definition)
  Base { client: anonymous(), path: dataset, dataset }
}

// Signs Ann up, and returns her overlay on a new data set of her own.
pub fn anns_overlay(definition: Str = shop) -> Base {
  ann = sign_up("ann")
  dataset = create_dataset(ann, definition)
  Base { client: ann, path: create_overlay(ann, dataset), dataset }
}

// Returns a new overlay on the same data set.
pub fn Base.new_overlay(self, tester: TestClient) -> Base {
  Base { ..self, client: tester, path: create_overlay(tester, @dataset) }
}

pub fn Base.under_key(self, key: Str) -> Base {
  Base { ..self, client: @client.with_header("idempotency-key", key) }
}

// Returns a path that matches a route's pattern, and names this record of the shop.
pub fn Base.fill_in(self, pattern: Str, record: Str) -> Text {
  pattern
    .replace("/datasets/:dataset", @dataset)
    .replace("/overlays/:overlay", @path)
    .replace(":type_name/:id", record)
    .replace(":type_name", record.cut('/').0)
    .replace(":list_name", "orders")
}

pub fn Base.call(self, method: Str, path: Str, body: Str = "") -> Reply {
  @client.call(method, "{@path}/records/{path}", body)
}

pub fn Base.get(self, path: Str) -> Reply { @call("GET", path) }

// Returns the new record's id.
pub fn Base.add(self, type_name: Str, body: Str = "\{}") -> Int {
  reply = @call("POST", type_name, body)
  expect reply.status() == 201
  reply.int_at("id")
}

pub fn Base.set(self, path: Str, body: Str) { expect @call("PATCH", path, body).status() == 200 }

pub fn Base.delete(self, path: Str) { expect @call("DELETE", path).status() == 204 }

pub fn Base.reset(self, path: Str) -> Reply { @call("POST", "{path}/reset") }

pub fn Base.reset_all(self) { expect @client.post("{@path}/reset", "").status() == 204 }

pub fn Base.generated(self, path: Str) -> Text { @client.get("{@dataset}/records/{path}").body }

// Resets the record, and expects the data set's own, both in the reply and afterward.
pub fn Base.restore(self, path: Str) {
  reply = @reset(path)
  expect reply.status() == 200 and reply.body == @generated(path) and @get(path).body == reply.body
}

// Returns the page's ids and its total, or else how it's refused.
pub fn Base.ask(self, list: Str) -> Text {
  reply = @get(list)
  if reply.status() != 200 { return refusal(reply) }
  ids = List.filled_by(reply.int_at("items.size"), i => reply.int_at("items.{i}.id"))
  "{ids} of {reply.int_at("total")}"
}

pub fn refusal(reply: Reply) -> Text { "{reply.status()} {reply.text_at("error")}" }

// Adds a customer to an overlay on `samples.mailing_list`. Each `i` has its own idempotency key.
pub fn add_customer(tester: TestClient, overlay: Str, i: Int) -> Reply {
  body = json.object().put("age", 30).put("email", "{tester.name}{i}").finish()
  tester.with_header("idempotency-key", "key-{i}").post("{overlay}/records/customers", body)
}

const dev_server = "http://localhost:3000"

pub fn from_a_page(client: TestClient, origin: Str = dev_server) -> TestClient {
  client.with_header("origin", origin)
}

// Asks what a browser does before it lets a page make this call with these headers.
pub fn preflight(method: Str, path: Str, headers: Str, origin: Str = dev_server) -> Reply {
  from_a_page(anonymous(), origin)
    .with_header("access-control-request-method", method)
    .with_header("access-control-request-headers", headers)
    .call("OPTIONS", path, "")
}

pub fn stored_in(table: Str) -> List<Text> { scenarios.stored_rows(table).map(row => row.value) }

// Returns the rows of each of State's tables, by its name.
pub fn stored_tables() -> Map<Text, List<Text>> {
  names: List<Text> = ["datasets", "overlays", "changes", "retired_ids"]
  Map.of(names, name => (copy name, stored_in(name)))
}

// This includes what the library stores, such as the replies that it keeps.
pub fn stored_bytes() -> Int { scenarios.stored_rows().sum(row => row.value.size) }
