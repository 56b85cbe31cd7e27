// One tester's overlay on a running server, for the tests that change records.
import server/scenarios { Reply, TestClient }
import ./main { create_dataset, create_overlay, sign_up }
import ./samples { shop }

// Its methods take a path that follows "/overlays/ID/records/".
pub data Overlay { client: TestClient, path: Text, dataset: Text }

pub fn Overlay.new(definition: Str = shop) -> Overlay {
  ann = sign_up("ann")
  dataset = create_dataset(ann, definition)
  Overlay { client: ann, path: create_overlay(ann, dataset), dataset }
}

pub fn Overlay.under_key(self, key: Str) -> Overlay {
  Overlay { ..self, client: @client.with_header("idempotency-key", key) }
}

// Returns a path that matches a route's pattern, and names this record of the shop.
pub fn Overlay.fill_in(self, pattern: Str, record: Str) -> Text {
  pattern
    .replace("/datasets/:dataset", @dataset)
    .replace("/overlays/:overlay", @path)
    .replace(":type_name/:id", record)
    .replace(":type_name", record.cut('/').0)
    .replace(":list_name", "orders")
}

pub fn Overlay.call(self, method: Str, path: Str, body: Str = "") -> Reply {
  @client.call(method, "{@path}/records/{path}", body)
}

pub fn Overlay.get(self, path: Str) -> Reply { @call("GET", path) }

pub fn Overlay.set(self, path: Str, body: Str) { expect @call("PATCH", path, body).status() == 200 }

pub fn Overlay.delete(self, path: Str) { expect @call("DELETE", path).status() == 204 }

pub fn Overlay.reset(self, path: Str) -> Reply { @call("POST", "{path}/reset") }

pub fn Overlay.generated(self, path: Str) -> Text { @client.get("{@dataset}/records/{path}").body }

// Resets the record, and expects the data set's own, both in the reply and afterward.
pub fn Overlay.restore(self, path: Str) {
  reply = @reset(path)
  expect reply.status() == 200 and reply.body == @generated(path) and @get(path).body == reply.body
}

// Returns the page's ids and its total.
pub fn Overlay.ask(self, list: Str) -> Text {
  reply = @get(list)
  ids = List.filled_by(reply.int_at("items.size"), i => reply.int_at("items.{i}.id"))
  "{ids} of {reply.int_at("total")}"
}

pub fn refusal(reply: Reply) -> Text { "{reply.status()} {reply.text_at("error")}" }

pub fn stored_changes() -> List<Text> { scenarios.stored_rows("changes").map(row => row.value) }
