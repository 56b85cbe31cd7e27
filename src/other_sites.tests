// What a browser asks before a page on another site may send its token.
import server/scenarios { TestClient, anonymous }
import ./main { with_server }
import ./tester { Overlay }

fn from_a_page(client: TestClient) -> TestClient {
  client.with_header("origin", "http://localhost:3000")
}

// Returns the headers that a page may send with this call, given those that it wants to.
fn allowed_headers(method: Str, path: Str, wanted: Str) -> List<Text> {
  reply = from_a_page(anonymous())
    .with_header("access-control-request-method", method)
    .with_header("access-control-request-headers", wanted)
    .call("OPTIONS", path, "")

  expect reply.status() == 204 and reply.header("access-control-allow-origin") == "*"
  reply.header("access-control-allow-headers").split(',').map(name => copy name.trim())
}

test "a page may send a data set its token, and a header of its own" with scenarios {
  with_server(() => {
    dataset = Overlay().dataset
    for path in ["", "/records/customers", "/records/customers/7", "/records/customers/7/orders"] {
      allowed = allowed_headers("GET", dataset + path, "authorization,x-requested-with")
      expect allowed.has("authorization") and allowed.has("x-requested-with")
    }
  })
}

test "a data set reads the same with a good token, a wrong one or none" with scenarios {
  with_server(() => {
    mine = Overlay()
    mine.set("customers/7", `{"city":"Oslo"}`)
    for client in [
      anonymous(),
      anonymous().with_header("authorization", "Bearer nonsense"),
      mine.client,
    ] {
      reply = from_a_page(client).get("{mine.dataset}/records/customers/7")
      expect ["first_name", "last_name", "city"].map(name => reply.text_at(name))
        == ["Anders", "Lopez", "Seoul"]
    }
  })
}
