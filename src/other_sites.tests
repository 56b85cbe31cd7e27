// Calls from pages on other sites, and what a browser asks before it makes them.
import codec
import server/scenarios { anonymous }
import ./helpers {
  Base, anns_overlay, create_dataset, create_overlay, from_a_page, preflight, sign_up,
}
import ./main { with_proxied_server, with_server }
import ./samples { mailing_list }

// Returns the headers that a page may send with this call, given those that it wants to.
fn allowed_headers(method: Str, path: Str, wanted: Str) -> List<Text> {
  reply = preflight(method, path, wanted)
  expect reply.status() == 204 and reply.header("access-control-allow-origin") == "*"
  reply.header("access-control-allow-headers").split(',').map(name => copy name.trim())
}

test "a page on another site can read records, and change them with a token" with scenarios {
  with_server(() => {
    ann = sign_up("ann")
    dataset = create_dataset(ann, mailing_list)
    record = create_overlay(ann, dataset) + "/records/customers/1"
    site = "https://screens.example"
    page = from_a_page(anonymous(), site)
    expect page.get("{dataset}/records/customers").header("access-control-allow-origin") == "*"

    allowed = preflight("PATCH", record, "authorization, content-type, idempotency-key", site)
    expect allowed.header("access-control-allow-methods").contains("PATCH")
    expect allowed.header("access-control-allow-headers").contains("idempotency-key")
    expect page.patch(record, `{"age":20}`).status() == 401
    expect from_a_page(ann, site).patch(record, `{"age":20}`).status() == 200
  })
}

test "a page may send a data set its token, and a header of its own" with scenarios {
  with_server(() => {
    dataset = anns_overlay().dataset
    for path in ["", "/records/customers", "/records/customers/7", "/records/customers/7/orders"] {
      allowed = allowed_headers("GET", dataset + path, "authorization,x-requested-with")
      expect allowed.has("authorization") and allowed.has("x-requested-with")
    }
  })
}

test "a page may send an overlay its token, but no header of its own" with scenarios {
  with_server(() => {
    record = "{anns_overlay().path}/records/customers/7"
    allowed = allowed_headers("GET", record, "authorization,x-requested-with")
    expect allowed.has("authorization") and not allowed.has("x-requested-with")
  })
}

test "a data set reads the same with a good token, a wrong one or none" with scenarios {
  with_server(() => {
    mine = anns_overlay()
    mine.set("customers/7", `{"city":"Oslo"}`)
    for client in [
      anonymous(),
      anonymous().with_header("authorization", "Bearer nonsense"),
      mine.client,
    ] {
      reply = from_a_page(client).get("{mine.dataset}/records/customers/7")
      expect ["first_name", "last_name", "city"].map(name => reply.text_at(name))
        == ["Anders", "Lopez", "Seoul"]
    }
  })
}

// Each route under /datasets and /overlays, as its method and a path that it finds.
// These come from the server, so the tests below cover routes that are added later.
fn routes_for_pages(mine: Base) -> List<(Text, Text)> {
  scenarios.served_routes()
    .filter(((_, pattern)) => pattern.starts_with("/datasets") or pattern.starts_with("/overlays"))
    .map(((method, pattern)) => (method, mine.fill_in(pattern, "customers/7")))
}

test "a page may send its token, and the usual headers, to every route" with scenarios {
  with_server(() => {
    routes = routes_for_pages(anns_overlay())
    expect routes.size >= 18
    for (method, path) in routes {
      wanted: List<Text> = ["authorization", "content-type", "idempotency-key"]
      allowed = allowed_headers(method, path, wanted.join(","))
      expect wanted.filter(name => not allowed.has(name)) == []
    }
  })
}

test "no credential changes what a route that needs none answers, however often it's sent"
    with scenarios {
  // Wrong tokens are only counted against a public address, which takes a proxy.
  with_proxied_server(() => {
    (mine, bo) = (anns_overlay(), sign_up("bo"))
    mine.set("customers/7", `{"city":"Oslo"}`)
    expect bo.post("/logout", "").status() == 204
    wrong = [
      "Bearer nonsense",
      "Bearer {"x".repeat(99)}",
      "Bearer",
      "Bearer a b",
      "Basic YTpi",
      "junk",
    ]
    clients = [copy mine.client, bo] + wrong.map(it => anonymous().with_header("authorization", it))
    for (method, path) in routes_for_pages(mine) {
      if method != "GET" or not path.starts_with(mine.dataset) { continue }
      plain = from_a_page(anonymous()).get(path)
      expect plain.status() == 200
      for client in clients {
        for _ in 0..20 {
          reply = from_a_page(client).with_header("x-forwarded-for", "8.8.8.8").get(path)
          expect reply.status() == 200 and reply.body == plain.body
        }
      }
    }
  })
}

// The library's limit on guessing short credentials is off, so none of them may be worth guessing.
test "a password signs in only at /login, where wrong ones are still slowed down" with scenarios {
  with_proxied_server(() => {
    _ = sign_up("ann")
    guesser = anonymous().with_header("x-forwarded-for", "8.8.8.8")
    for credential in ["Basic {codec.base64("ann:ann password")}", "Bearer ann"] {
      expect guesser.with_header("authorization", credential).get("/overlays").status() == 401
    }

    began = Clock.monotonic()
    for i in 0..100 {
      expect guesser.post("/login", "name=ann&password=guess+{i}", :form).status() == 401
    }

    expect Clock.monotonic() - began > 30m
  })
}
