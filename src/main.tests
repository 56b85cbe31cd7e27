// These tests run the real server on a simulated network, disk and clock.
import json
import tasks
import server/access_test { Customer }
import server/request_search
import server/scenarios { Reply, TestClient, anonymous, as_user, day, kill, start, wait }
import ./compile { compile }
import ./definition { Definition }
import ./helpers {
  add_customer, create_dataset, create_overlay, from_a_page, log_in, preflight, sign_up,
  stored_bytes, stored_tables,
}
import ./samples { mailing_list, school, shop }
import ./schema { RecordKey }

pub fn with_server(scenario: fn()) { scenarios.run(main, scenario) }

// A client's address is then the one in its x-forwarded-for header.
pub fn with_proxied_server(scenario: fn()) {
  scenarios.run(main, settings: ["STET_BEHIND_PROXY=http"], scenario)
}

test "a member can create a data set, and a guest can't" with scenarios {
  with_server(() => {
    created = sign_up("ann").post("/datasets", mailing_list)
    expect created.status() == 201 and created.int_at("definition.types.0.count") == 1_000_000
    expect anonymous().post("/datasets", mailing_list).status() == 401
  })
}

test "a malformed definition is refused, and the reply says where" with scenarios {
  with_server(() => {
    refused = sign_up("ann").post("/datasets", mailing_list.replace("customers", "a/b"))
    expect refused.status() == 400 and refused.text_at("field") == "types[0].name"
  })
}

test "anyone with its id can read a data set, but only its designer lists or deletes it"
    with scenarios {
  with_server(() => {
    (ann, bo) = (sign_up("ann"), sign_up("bo"))
    dataset = create_dataset(ann, mailing_list)
    kill()
    start([])

    expect anonymous().get(dataset).int_at("definition.seed") == 1
    expect ann.get("/datasets").int_at("datasets.size") == 1
    expect bo.get("/datasets").int_at("datasets.size") == 0
    expect bo.delete(dataset).status() == 403
    expect ann.delete(dataset).status() == 204
    expect anonymous().get(dataset).status() == 404
  })
}

test "a record is the same in a list, alone, after a restart and in a twin data set"
    with scenarios {
  with_server(() => {
    ann = sign_up("ann")
    (dataset, twin) = (create_dataset(ann, mailing_list), create_dataset(ann, mailing_list))
    page = anonymous().get("{dataset}/records/customers?offset=999997&limit=5")
    expect page.int_at("total") == 1_000_000 and page.int_at("items.size") == 3
    kill()
    start([])

    for index in reverse 0..3 {
      for path in [twin, dataset] {
        alone = anonymous().get("{path}/records/customers/{999_998 + index}")
        expect alone.body == page.json_at("items.{index}")
      }
    }
  })
}

test "an order's customer lists that order, and no other customer's" with scenarios {
  with_server(() => {
    records = create_dataset(sign_up("ann"), mailing_list) + "/records"
    order = anonymous().get("{records}/orders/4000000")
    customer = order.int_at("customer_id")
    listed = anonymous().get("{records}/customers/{customer}/orders")
    expect listed.body.contains(order.body)
    for index in 0..listed.int_at("total") {
      expect listed.int_at("items.{index}.customer_id") == customer
    }
  })
}

test "a record or a type that isn't there gets 404" with scenarios {
  with_server(() => {
    dataset = create_dataset(sign_up("ann"), mailing_list)
    for path in [
      "customers/0", "customers/1000001", "customers/x", "cats", "cats/1", "customers/0/orders",
      "orders/1/orders",
    ] {
      expect anonymous().get("{dataset}/records/{path}").status() == 404
    }
  })
}

test "only its owner lists or deletes an overlay" with scenarios {
  with_server(() => {
    (ann, bo) = (sign_up("ann"), sign_up("bo"))
    overlay = create_overlay(bo, create_dataset(ann, mailing_list))
    expect bo.post("/overlays", `{"dataset":"none","name":"a"}`).status() == 404
    expect bo.get("/overlays").text_at("overlays.0.name") == "bo"
    expect ann.get("/overlays").int_at("overlays.size") == 0
    expect ann.delete(overlay).status() == 404
    expect bo.delete(overlay).status() == 204
    expect bo.get("/overlays").int_at("overlays.size") == 0
  })
}

test "a new overlay has its data set's records, for its owner alone, even once that's deleted"
    with scenarios {
  with_server(() => {
    (ann, bo) = (sign_up("ann"), sign_up("bo"))
    dataset = create_dataset(ann, mailing_list)
    overlay = create_overlay(bo, dataset)
    paths = ["/records/customers", "/records/orders/7", "/records/customers/7/orders"]
    shared = paths.map(path => ann.get(dataset + path).body)
    expect ann.delete(dataset).status() == 204
    for index, path in paths {
      expect bo.get(overlay + path).body == shared[index]
      expect ann.get(overlay + path).status() == 404
      expect anonymous().get(overlay + path).status() == 401
    }
  })
}

test "an edit shows in its own overlay alone, survives a crash, and is undone by a reset"
    with scenarios {
  with_server(() => {
    (ann, bo) = (sign_up("ann"), sign_up("bo"))
    dataset = create_dataset(ann, mailing_list)
    (edited, other) = (create_overlay(bo, dataset), create_overlay(bo, dataset))
    record = "/records/customers/7"
    generated = bo.get(dataset + record).body
    expect bo.patch(other + "/records/customers/8", `{"email":"eight"}`).status() == 200
    expect bo.patch(edited + record, `{"email":"seven"}`).text_at("email") == "seven"
    expect ann.patch(edited + record, `{"email":"ann"}`).status() == 404
    expect ann.post("{edited}/reset", "").status() == 404
    kill()
    start([])

    expect bo.get(edited + record).text_at("email") == "seven"
    expect bo.get("{edited}/records/customers").text_at("items.6.email") == "seven"
    for base in [dataset, other] { expect bo.get(base + record).body == generated }
    expect bo.post("{edited}/reset", "").status() == 204
    expect bo.get(edited + record).body == generated
    expect bo.get(other + "/records/customers/8").text_at("email") == "eight"
    expect bo.delete(other).status() == 204
  })
}

test "a refused edit says which field is wrong, and changes nothing" with scenarios {
  with_server(() => {
    ann = sign_up("ann")
    record = create_overlay(ann, create_dataset(ann, mailing_list)) + "/records/customers/7"
    before = ann.get(record).body
    for age in ["91", `"old"`] {
      refused = ann.patch(record, "\{\"email\":\"a\",\"age\":{age}}")
      expect refused.status() == 400 and refused.text_at("field") == "age"
    }

    expect ann.patch(record, "[]").status() == 400
    expect ann.get(record).body == before
  })
}

test "when three requests want the same unique value, only one gets it" with scenarios {
  with_server(() => {
    ann = sign_up("ann")
    customers = create_overlay(ann, create_dataset(ann, mailing_list)) + "/records/customers"
    statuses = simulate(only: [], () => tasks.map_index(3, i => {
      ann.patch("{customers}/{i + 1}", `{"email":"same"}`).status()
    }))

    expect statuses.sorted() == [200, 409, 409]
  })
}

// This runs many times, each with a different fault inside `simulate`: a crash, a power loss, a
// full disk or a failed sync.
test "whatever fails, an acknowledged record is kept and a retry doesn't add it twice"
    with scenarios {
  with_server(() => {
    ann = sign_up("ann")
    overlay = create_overlay(ann, create_dataset(ann, mailing_list))
    replies = simulate(() => tasks.map_index(3, i => add_customer(ann, overlay, i)))
    for reply in replies {
      if reply.end is :status(201) {
        expect ann.get("{overlay}/records/customers/{reply.int_at("id")}").body == reply.body
      }
    }

    retries = tasks.map_index(3, i => add_customer(ann, overlay, i))
    expect retries.map(reply => reply.int_at("id")).sorted() == [1_000_001, 1_000_002, 1_000_003]
    expect ann.get("{overlay}/records/customers").int_at("total") == 1_000_003
  })
}

test "a parent is deleted only along with its children" with scenarios {
  with_server(() => {
    ann = sign_up("ann")
    records = create_overlay(ann, create_dataset(ann, mailing_list)) + "/records"
    orders = ann.get("{records}/customers/1/orders")
    total = ann.get("{records}/orders").int_at("total")
    expect ann.delete("{records}/customers/1").text_at("error") == "has_children"
    expect ann.delete("{records}/customers/1?cascade=true").status() == 204

    expect ann.get("{records}/orders").int_at("total") == total - orders.int_at("total")
    expect ann.get("{records}/customers").int_at("items.0.id") == 2
    for path in ["customers/1", "orders/{orders.int_at("items.0.id")}"] {
      expect ann.get("{records}/{path}").status() == 404
      expect ann.patch("{records}/{path}", "\{}").status() == 404
      expect ann.delete("{records}/{path}").status() == 404
    }
  })
}

test "a child can't be added to a parent while that's being deleted" with scenarios {
  with_server(() => {
    ann = sign_up("ann")
    overlay = create_overlay(ann, create_dataset(ann, mailing_list))
    id = add_customer(ann, overlay, 0).int_at("id")
    statuses = simulate(only: [], () => tasks.map_index(2, i => {
      if i == 0 {
        return ann.delete("{overlay}/records/customers/{id}").status()
      }

      ann.post("{overlay}/records/orders", json.object().put("customer_id", id).finish()).status()
    }))

    expect statuses == [204, 409] or statuses == [409, 201]
  })
}

test "a cascade to billions of records is refused" with scenarios {
  with_server(() => {
    ann = sign_up("ann")
    huge = `
      {"seed": 1, "types": [
        {"name": "shops", "count": 1, "fields": []},
        {"name": "sales", "count": 1000000000000, "fields": [
          {"name": "shop", "kind": "reference", "type": "shops"}
        ]}
      ]}
      `

    record = create_overlay(ann, create_dataset(ann, huge)) + "/records/shops/1"
    expect ann.delete("{record}?cascade=true").text_at("error") == "too_many_changes"
    expect ann.get("{record}/sales?offset=999999999999").int_at("items.size") == 1
  })
}

test "a page on another site can read records, and change them with a token" with scenarios {
  with_server(() => {
    ann = sign_up("ann")
    dataset = create_dataset(ann, mailing_list)
    record = create_overlay(ann, dataset) + "/records/customers/1"
    site = "https://screens.example"
    page = from_a_page(anonymous(), site)
    expect page.get("{dataset}/records/customers").header("access-control-allow-origin") == "*"

    allowed = preflight("PATCH", record, "authorization, content-type, idempotency-key", site)
    expect allowed.header("access-control-allow-methods").contains("PATCH")
    expect allowed.header("access-control-allow-headers").contains("idempotency-key")
    expect page.patch(record, `{"age":20}`).status() == 401
    expect from_a_page(ann, site).patch(record, `{"age":20}`).status() == 200
  })
}

// A definition is written as JSON and read back, once for its data set and again for an overlay.
test "storing a definition loses none of its settings" with scenarios {
  with_server(() => {
    ann = sign_up("ann")
    dataset = create_dataset(ann, school)
    schema = compile(json.decode_strict<Definition>(school))
    for base in [copy dataset, create_overlay(ann, dataset)] {
      for type_index, record_type in schema.types {
        page = ann.get("{base}/records/{record_type.name}")
        expect page.int_at("total") == record_type.count
        for index in 0..min(record_type.count, 50) {
          key = RecordKey { type_index, id: index + 1 }
          expect page.json_at("items.{index}")
            == schema.record_json(key, schema.generate(key)).json()
        }
      }

      expect ann.get("{base}/records/courses/316/roll").contains("Zoe Flores")
    }
  })
}

// Creates one member for the tests below, which find each route by themselves.
fn set_up_customer(name: Str) -> Customer {
  (owner, spare) = (sign_up(name), log_in(name))
  _ = create_dataset(owner, shop.replace("products", "products_of_{name}"))
  dataset = create_dataset(owner, mailing_list.replace("example.com", name))
  overlay = create_overlay(owner, dataset)
  edit_body = json.object().put("email", name).finish()
  expect owner.patch("{overlay}/records/customers/1", edit_body).status() == 200
  expect add_customer(owner, overlay, 0).status() == 201
  expect owner.delete("{overlay}/records/customers/2?cascade=true").status() == 204
  expect owner.post("{overlay}/records/customers/3/reset", "").status() == 200
  for path in ["customers", "customers/1", "customers/1/orders"] {
    for base in [dataset, overlay] { expect owner.get("{base}/records/{path}").status() == 200 }
  }

  Customer { people: [owner], leavers: [(spare, spare.new_request("POST", "/logout", ""))] }
}

test "each route keeps customers apart" with scenarios {
  set_time_limit(5m)

  // A data set is open to whoever has its id, signed in or not.
  access_test.run(with_server, set_up_customer, [
    :shared_input("GET /datasets/:dataset/*", "dataset"),
    :shared_input("POST /overlays", "dataset"),
    :outlives_removal("GET /datasets/:dataset/*"),
  ])
}

// This fails if a generated request breaks a rule in state.stet, causes a panic or gets a 500.
test "no sequence of requests breaks a rule" (seed: request_search.Seed) with scenarios {
  set_time_limit(5m)
  request_search.run(with_server, seed, set_up_customer)
}

test "an old session needs the password to delete the account" with scenarios {
  with_server(() => {
    ann = sign_up("ann")
    wait(day)
    expect ann.delete("/me").status() == 403
    expect ann.call("DELETE", "/me", `{"password":"ann password"}`).status() == 204
  })
}

// Each record has this many fields of 1,000 bytes.
fn long_records(field_count: Size) -> Text {
  fields = List.filled_by(field_count, i => {
    field = json.object().put("name", "f{i}").put("kind", "text")
    field.put("pattern", if i == 0 { "x".repeat(1000) } else { `{@f0}` }).finish()
  })

  record_type = json.object().put("name", "t").put("count", 1).raw_list("fields", fields)
  json.object().put("seed", 1).raw_list("types", [record_type.finish()]).finish()
}

// No quota counts the replies that are kept for repeated requests.
test "a request with an idempotency key can't leave a large reply in the store" with scenarios {
  with_server(() => {
    ann = sign_up("ann")
    overlay = create_overlay(ann, create_dataset(ann, long_records(100)))
    before = stored_bytes()
    for i in 0..10 {
      reply = ann.with_header("idempotency-key", "key-{i}").patch("{overlay}/records/t/1", "\{}")
      expect reply.status() == 200 and reply.body.size > 100_000
    }

    expect ann.post("{overlay}/reset", "").status() == 204
    expect stored_bytes() - before < 10 * 4096
  })
}

test "a repeated add is made once, and gets its first reply unless that was large" with scenarios {
  with_server(() => {
    ann = sign_up("ann")
    for (field_count, is_kept) in [(4, true), (5, false), (100, false)] {
      records = create_overlay(ann, create_dataset(ann, long_records(field_count))) + "/records/t"
      body = ann.get("{records}/1").body.replace(`"id":1,`, "")
      keyed = ann.with_header("idempotency-key", "key-{field_count}")
      first = keyed.post(records, body)
      expect first.status() == 201

      repeat = keyed.post(records, body)
      if is_kept {
        expect repeat.status() == 201 and repeat.body == first.body
      } else {
        expect repeat.status() == 409 and repeat.text_at("error") == "already_done"
      }

      expect ann.get(records).int_at("total") == 2
    }
  })
}

// The access test lets a data set outlive its designer's session, so it wouldn't notice this.
test "deleting an account removes all that it stored, and spares others' overlays" with scenarios {
  with_server(() => {
    (ann, bo) = (sign_up("ann"), sign_up("bo"))
    dataset = create_dataset(ann, mailing_list)
    (anns, bos) = (create_overlay(ann, dataset), create_overlay(bo, dataset))
    expect add_customer(ann, anns, 0).status() == 201
    expect add_customer(ann, anns, 1).status() == 201
    expect ann.delete("{anns}/records/customers/1000002").status() == 204
    added = add_customer(bo, bos, 0)
    expect ann.delete("/me").status() == 204

    // The rows are deleted just after the reply.
    expect scenarios.becomes_true(10s, () => anonymous().get(dataset).status() == 404)
    expect stored_tables().map((name, rows) => "{rows.size} {name}")
      == ["0 datasets", "1 overlays", "1 changes", "0 retired_ids"]
    expect bo.get("{bos}/records/customers/{added.int_at("id")}").body == added.body
  })
}
