// Resetting one record, through the server. Drawn resets are in server_model.tests.
import tasks
import server/scenarios { anonymous, kill, start }
import ./helpers { Base, anns_overlay, from_a_page, preflight, refusal, sign_up, stored_in }
import ./main { with_server }
import ./samples { quota_filler }

test "an edited record is put back for good, and another's edit stays" with scenarios {
  with_server(() => {
    mine = anns_overlay()
    mine.set("customers/7", `{"plan":"team","email":"Ann@example.org"}`)
    mine.set("customers/8", `{"city":"Oslo"}`)
    mine.restore("customers/7")
    for _ in 0..2 {
      expect mine.get("customers/7").text_at("plan") == "free"
      expect mine.get("customers/7").text_at("email") == "anders.lopez956104@example.com"
      expect mine.ask("customers?plan=team&limit=3") == "[24, 29, 31] of 29993"
      expect mine.ask("customers?email=Ann@example.org") == "[] of 0"
      expect mine.get("customers/8").text_at("city") == "Oslo"
      kill()
      start([])
    }
  })
}

test "the records that a cascade deleted come back one at a time, in their places" with scenarios {
  with_server(() => {
    mine = anns_overlay()
    mine.delete("customers/8?cascade=true")
    mine.restore("customers/8")
    expect ["first_name", "last_name", "city"].map(name => mine.get("customers/8").text_at(name))
      == ["Haruto", "Walker", "Kyoto"]
    expect mine.ask("customers?offset=6&limit=3") == "[7, 8, 9] of 1000000"
    expect mine.ask("customers/8/orders") == "[] of 0"

    for id in [674860, 951276] { mine.restore("orders/{id}") }
    expect mine.ask("customers/8/orders") == "[951276, 674860] of 2"
    expect mine.get("orders/1274823").status() == 404
    expect mine.get("orders").int_at("total") == 4_499_999
  })
}

test "a child that was moved goes back to its place under its own parent" with scenarios {
  with_server(() => {
    mine = anns_overlay()
    mine.set("orders/859086", `{"customer_id":8,"quantity":1}`)
    mine.restore("orders/859086")
    expect ["customer_id", "quantity"].map(name => mine.get("orders/859086").int_at(name)) == [9, 5]
    expect mine.ask("customers/9/orders") == "[859086, 3886384, 1246265, 3242451, 698640] of 5"
    expect mine.ask("customers/8/orders") == "[951276, 1274823, 674860] of 3"
  })
}

const new_customer = `
  {"first_name": "Bo", "last_name": "Li", "email": "bo", "city": "Oslo", "plan": "team",
    "newsletter": false, "signup": "2024-01-01"}
  `

test "an unchanged record is left as it is, and an added one can't be reset" with scenarios {
  with_server(() => {
    mine = anns_overlay()
    for _ in 0..2 { mine.restore("customers/7") }
    expect stored_in("changes").is_empty()

    added = mine.call("POST", "customers", new_customer)
    expect added.int_at("id") == 1_000_001
    expect refusal(mine.reset("customers/1000001")) == "409 not_generated"
    expect mine.get("customers/1000001").body == added.body
    mine.delete("customers/1000001")
    expect refusal(mine.reset("customers/1000001")) == "404 not_found"
    expect mine.call("POST", "customers", new_customer).int_at("id") == 1_000_002
    for path in ["customers/0", "customers/-1", "customers/x", "customers/1000003", "people/7"] {
      expect refusal(mine.reset(path)) == "404 not_found"
    }
  })
}

test "only the owner can reset a record, and only in the overlay that they name" with scenarios {
  with_server(() => {
    (first, bo) = (anns_overlay(), sign_up("bo"))
    second = first.new_overlay(first.client)
    for overlay in [first, second] { overlay.set("customers/7", `{"plan":"team"}`) }
    refused = Base { ..first, client: bo }.reset("customers/7")
    missing = Base { ..first, client: bo, path: "/overlays/none" }.reset("customers/7")
    expect refused.status() == 404 and missing.status() == 404 and refused.body == missing.body
    expect Base { ..first, client: anonymous() }.reset("customers/7").status() == 401
    expect first.get("customers/7").text_at("plan") == "team"

    first.restore("customers/7")
    expect [first, second].map(it => it.get("customers/7").text_at("plan")) == ["free", "team"]
  })
}

test "a repeated reset gets its first reply, even if that found nothing to undo" with scenarios {
  was_edited = each(true, false)
  with_server(() => {
    mine = anns_overlay()
    if was_edited { mine.set("customers/7", `{"plan":"team"}`) }
    first = mine.under_key("once").reset("customers/7")
    mine.set("customers/7", `{"plan":"pro"}`)
    repeat = mine.under_key("once").reset("customers/7")
    expect repeat.status() == 200 and repeat.body == first.body and first.text_at("plan") == "free"
    expect mine.get("customers/7").text_at("plan") == "pro"
  })
}

test "a reset works when the quota is full, and frees one change" with scenarios {
  with_server(() => {
    mine = anns_overlay(quota_filler)
    mine.delete("shops/1?cascade=true")
    expect mine.call("POST", "shops", "\{}").status() == 409
    mine.restore("shops/1")
    added = mine.call("POST", "shops", "\{}")
    expect added.status() == 201 and added.int_at("id") == 2
    expect mine.call("POST", "shops", "\{}").status() == 409
  })
}

test "a reset that clashes with another change gets an edit's 409, and changes nothing"
    with scenarios {
  with_server(() => {
    mine = anns_overlay()
    mine.delete("customers/8?cascade=true")
    mine.set("customers/7", `{"email":"seven"}`)
    mine.set("customers/6", `{"email":"anders.lopez956104@example.com"}`)
    mine.set("customers/9", `{"signup":"2020-01-01"}`)
    mine.set("orders/859086", `{"placed":"2020-01-02","shipped":"2020-01-03"}`)
    stored = stored_in("changes")
    for (path, code, field) in [
      ("orders/674860", "no_such_parent", "customer_id"),
      ("customers/7", "not_unique", "email"),
      ("customers/9", "date_too_early", "orders/859086.placed"),
    ] {
      before = mine.get(path).body
      refused = mine.reset(path)
      expect refusal(refused) == "409 {code}" and refused.text_at("field") == field
      expect mine.get(path).body == before and stored_in("changes") == stored
    }

    for path in [
      "customers/8", "orders/674860", "customers/6", "customers/7", "orders/859086", "customers/9",
    ] {
      mine.restore(path)
    }
  })
}

test "two records that have swapped a unique value block each other's reset" with scenarios {
  with_server(() => {
    mine = anns_overlay()
    mine.set("customers/7", `{"first_name":"Bo"}`)
    expect mine.get("customers/7").text_at("email") == "anders.lopez956104@example.com"
    mine.set("customers/7", `{"email":"x"}`)
    mine.set("customers/8", `{"email":"anders.lopez956104@example.com"}`)
    mine.set("customers/7", `{"email":"haruto.walker970377@example.com"}`)
    for id in [7, 8] {
      expect refusal(mine.reset("customers/{id}")) == "409 not_unique"
    }

    mine.set("customers/7", `{"email":"x"}`)
    for id in [8, 7] { mine.restore("customers/{id}") }
  })
}

test "a reset and an edit that race for a unique value can't both have it" with scenarios {
  with_server(() => {
    mine = anns_overlay()
    mine.set("customers/7", `{"email":"seven"}`)
    statuses = simulate(only: [], () => tasks.map_index(2, i => {
      if i == 0 { return mine.reset("customers/7").status() }
      mine.call("PATCH", "customers/6", `{"email":"anders.lopez956104@example.com"}`).status()
    }))

    expect statuses.sorted() == [200, 409]
    expect mine.get("customers?email=anders.lopez956104@example.com").int_at("total") == 1
  })
}

test "whatever fails, an acknowledged reset is kept, and so is every other change" with scenarios {
  with_server(() => {
    mine = anns_overlay()
    for id in 1..=3 {
      mine.set("products/{id}", `{"sku":"?"}`.replace("?", "{id}"))
    }

    replies = simulate(() => tasks.map_index(2, i => mine.reset("products/{i + 1}")))
    for i, reply in replies {
      if reply.end is :status(200) {
        expect mine.get("products/{i + 1}").body == mine.generated("products/{i + 1}")
      }
    }

    expect mine.get("products/3").text_at("sku") == "3"
  })
}

test "a page on another site can reset a record, and a list may still be named reset"
    with scenarios {
  with_server(() => {
    mine = anns_overlay(`
      {"seed": 1, "types": [
        {"name": "shops", "count": 1, "fields": []},
        {"name": "reset", "count": 1, "fields": [
          {"name": "shop", "kind": "reference", "type": "shops"}
        ]}
      ]}
      `)

    site = "https://screens.example"
    page = Base { ..mine, client: from_a_page(mine.client, site) }
    mine.delete("reset/1")
    reply = page.reset("reset/1")
    expect reply.status() == 200 and reply.header("access-control-allow-origin") == "*"
    expect page.ask("shops/1/reset") == "[1] of 1"
    for method in ["GET", "POST"] {
      allowed = preflight(
        method,
        "{mine.path}/records/shops/1/reset",
        "authorization, idempotency-key",
        site,
      )
      expect allowed.header("access-control-allow-methods").contains(method)
      expect allowed.header("access-control-allow-headers").contains("idempotency-key")
    }
  })
}
