// Nobody else can tell what's in an overlay, whether by reading or by how a write is answered.
import server/scenarios { Reply, TestClient, anonymous }
import server/two_worlds
import ./helpers { create_dataset, create_overlay, sign_up }
import ./main { with_server }

// Deleting a customer changes 4 records, and deleting a shop changes 9,998.
const market = `
  {"seed": 1, "types": [
    {"name": "customers", "count": 5, "fields": [
      {"name": "email", "kind": "text", "pattern": "c{digit}", "unique": true}
    ]},
    {"name": "orders", "fields": [
      {"name": "customer", "kind": "parent", "type": "customers", "min": 3, "max": 3}
    ]},
    {"name": "shops", "count": 2, "fields": []},
    {"name": "sales", "fields": [
      {"name": "shop", "kind": "parent", "type": "shops", "min": 9997, "max": 9997}
    ]}
  ]}
  `

// Bo designed the data set. He and Ann each have an overlay on it.
data Paths { dataset: Text, anns: Text, bos: Text }

// Returns how each read and write of an overlay is answered. It ends with a reset.
fn try_overlay(client: TestClient, base: Str) -> List<Reply> {
  records = "{base}/records"
  var replies = try_reads(client, base)
  replies.append([
    client.patch("{records}/customers/3", `{"email":"secret"}`),
    client.post("{records}/customers", `{"email":"added"}`),
    client.post("{records}/orders", `{"customer":1}`),
    client.post("{records}/orders", `{"customer":7}`),
    client.delete("{records}/customers/2"),
    client.delete("{records}/customers/2?cascade=true"),
    client.post("{records}/customers/1/reset", ""),
    client.post("{records}/customers/7/reset", ""),
  ])

  replies + try_reads(client, base) + [client.post("{base}/reset", "")]
}

fn try_reads(client: TestClient, base: Str) -> List<Reply> {
  paths = [
    "customers", "customers/1", "customers/2", "customers/6", "customers/2/orders", "orders",
    "shops", "sales?limit=1",
  ]

  paths.map(path => client.get("{base}/records/{path}"))
}

fn outcomes(replies: [Reply]) -> List<(Int, Text)> { replies.map(it => (it.status(), it.body)) }

fn all_that_outsiders_learn(bo: TestClient, paths: Paths) -> List<(Int, Text)> {
  var replies = List<Reply>()
  for outsider in [copy bo, anonymous()] {
    for path in ["/datasets", "/overlays", copy paths.dataset] { replies.push(outsider.get(path)) }
    replies.append(try_reads(outsider, paths.dataset))
    for base in [paths.anns, paths.bos] { replies.append(try_overlay(outsider, base)) }
    replies.push(outsider.delete(paths.anns))
  }

  outcomes(replies)
}

fn set_up(ann: TestClient, bo: TestClient) -> Paths {
  dataset = create_dataset(bo, market)
  Paths { anns: create_overlay(ann, dataset), bos: create_overlay(bo, dataset), dataset }
}

test "nobody else can tell that Ann has edited, added, deleted, reset or run out of room"
    with scenarios {
  with_server(() => {
    (ann, bo) = (sign_up("ann"), sign_up("bo"))
    paths = set_up(ann, bo)
    at_first = all_that_outsiders_learn(bo, paths)
    for (method, path, body, status) in [
      ("PATCH", "/records/customers/1", `{"email":"secret"}`, 200),
      ("POST", "/records/customers", `{"email":"added"}`, 201),
      ("POST", "/records/customers", `{"email":"seventh"}`, 201),
      ("DELETE", "/records/customers/2?cascade=true", "", 204),
      ("POST", "/records/customers/2/reset", "", 200),
      ("POST", "/reset", "", 204),
      ("DELETE", "/records/shops/1?cascade=true", "", 204),
      ("PATCH", "/records/customers/1", `{"email":"secret"}`, 200),
      ("POST", "/records/customers", `{"email":"added"}`, 201),
      ("POST", "/records/customers", `{"email":"one too many"}`, 409),
      ("DELETE", "", "", 204),
    ] {
      expect ann.call(method, paths.anns + path, body).status() == status
      anns_own = outcomes(try_reads(ann, paths.anns))
      expect all_that_outsiders_learn(bo, paths) == at_first
      expect outcomes(try_reads(ann, paths.anns)) == anns_own
    }
  })
}

test "Ann's full quotas leave Bo all of his own" with scenarios {
  with_server(() => {
    (ann, bo) = (sign_up("ann"), sign_up("bo"))
    paths = set_up(ann, bo)
    new_overlay =
      `{"name":"a","dataset":"ID"}`.replace("ID", paths.dataset.trim_prefix("/datasets/"))
    for (member, base) in [(ann, paths.anns), (bo, paths.bos)] {
      expect member.delete("{base}/records/shops/1?cascade=true").status() == 204
      for status in [201, 201, 409] {
        expect member.post("{base}/records/shops", "\{}").status() == status
      }

      for _ in 1..100 { expect member.post("/overlays", new_overlay).status() == 201 }
      expect member.post("/overlays", new_overlay).status() == 409
    }
  })
}

test "repeating Ann's request with her idempotency key doesn't get her reply" with scenarios {
  with_server(() => {
    (ann, bo) = (sign_up("ann"), sign_up("bo"))
    paths = set_up(ann, bo)
    for (member, base, status) in [
      (ann, paths.anns, 200),
      (bo, paths.anns, 404),
      (bo, paths.bos, 200),
    ] {
      keyed = member.with_header("idempotency-key", "same")
      expect keyed.patch("{base}/records/customers/1", "\{}").status() == status
    }
  })
}

// This finds the routes by itself, so it covers those that are added later. It tries each id and
// word of the scene in each part of every path, so a larger definition takes gigabytes.
test "no route answers an outsider differently for Ann's changes" with scenarios {
  set_time_limit(5m)
  two_worlds.run(with_server, worlds => {
    (ann, bo) = (sign_up("ann"), sign_up("bo"))
    dataset = create_dataset(bo, `{"seed":1,"types":[{"name":"t","count":2,"fields":[]}]}`)
    records = create_overlay(ann, dataset) + "/records/t"
    _ = worlds.secretly(owner: ann, outsiders: [bo, anonymous()], () => {
      expect ann.post(records, "\{}").status() == 201
      ann.delete("{records}/1")
    })

    worlds.also_get([records, "{dataset}/records/t"])
  })
}
