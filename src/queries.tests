// Queries through the server. The slowest ones are in test/run.stet.
import server/scenarios
import ./helpers { anns_overlay, public_dataset, sign_up }
import ./main { with_server }

test "a record has to pass every filter, and total counts them all" with scenarios {
  with_server(() => {
    base = public_dataset()
    expect base.ask("customers?plan=team&limit=3") == "[24, 29, 31] of 29993"
    expect base.ask("customers?plan=team&limit=3&offset=29991") == "[999899, 999917] of 29993"
    expect base.ask("customers?plan=team&plan.is=pro&newsletter=true&city=Buenos%20Aires&limit=3")
      == "[258, 344, 449] of 1227"
    expect base.ask("customers?email=anders.lopez956104@example.com") == "[7] of 1"
    expect base.ask("customers?email=Anders.lopez956104@example.com") == "[] of 0"
  })
}

test "bounds are exact and inclusive, and ties keep their order when descending" with scenarios {
  with_server(() => {
    (base, dearest) = (public_dataset(), "products?price.min=10&sort=-price")
    expect base.ask("{dearest}&price.max=20.5&limit=5") == "[482, 3232, 3902, 1076, 1918] of 196"
    expect base.ask("{dearest}&price.max=20.459&limit=4") == "[3232, 3902, 1076, 1918] of 195"
    expect base.ask("{dearest}&price.max=20.46&offset={1 << 56}") == "[] of 196"
    expect base.ask("{dearest}&price.max=9") == "[] of 0"
    expect base.ask("products?price.min=9999") == "[] of 0"
  })
}

test "a query goes by its own overlay's changes, and saves nothing" with scenarios {
  with_server(() => {
    (base, ann) = (public_dataset(), sign_up("ann"))
    (changed, other) = (base.new_overlay(ann), base.new_overlay(ann))
    changed.set("customers/7", `{"plan":"team","email":"Ann@example.org"}`)
    changed.delete("customers/24?cascade=true")
    _ = changed.add(
      "customers",
      `
        {"first_name": "Bo", "last_name": "Li", "email": "bo", "city": "Oslo", "plan": "team",
          "newsletter": false, "signup": "2024-01-01"}
        `,
    )

    stored = scenarios.stored_rows().map(row => row.value)
    old_email = "customers?email=anders.lopez956104@example.com"
    expect changed.ask("customers?plan=team&limit=3") == "[7, 29, 31] of 29994"
    expect changed.ask("customers?plan=team&sort=-id&limit=2") == "[1000001, 999917] of 29994"
    expect changed.ask("customers?email=Ann@example.org") == "[7] of 1"
    expect changed.ask(old_email) == "[] of 0"
    expect scenarios.stored_rows().map(row => row.value) == stored

    for unchanged in [base, other, copy changed] {
      if unchanged.path == changed.path { changed.reset_all() }
      expect unchanged.ask("customers?plan=team&limit=3") == "[24, 29, 31] of 29993"
      expect unchanged.ask("customers?email=Ann@example.org") == "[] of 0"
      expect unchanged.ask(old_email) == "[7] of 1"
    }
  })
}

test "a type's list and a parent's each keep their own usual order" with scenarios {
  with_server(() => {
    base = public_dataset().new_overlay(sign_up("ann"))
    base.set("orders/859086", `{"customer_id":8}`)
    expect base.ask("orders?customer_id=8") == "[674860, 859086, 951276, 1274823] of 4"
    expect base.ask("customers/8/orders?sort=-quantity") == "[951276, 859086, 674860, 1274823] of 4"
    expect base.ask("customers/9/orders?quantity=5") == "[1246265, 698640] of 2"
  })
}

test "records that tie on a bounded date keep their list's usual order" with scenarios {
  with_server(() => {
    mine = anns_overlay()
    mine.set("orders/698640", `{"placed":"2026-02-25","shipped":"2026-03-01"}`)
    order = `
      {"customer_id": 9, "product_id": 1, "quantity": 5, "placed": "2026-02-28",
        "shipped": "2026-03-01"}
      `

    expect mine.add("orders", order) == 4_500_001
    query = "shipped.min=2025-12-12&shipped.max=2026-03-01&sort=-quantity,-shipped"
    expect mine.ask("customers/9/orders?{query}") == "[859086, 698640, 4500001, 3886384] of 4"
    expect mine.ask("orders?customer_id=9&{query}") == "[698640, 859086, 4500001, 3886384] of 4"
  })
}

test "a mistake gets 400 and names its field, unless the list isn't the caller's" with scenarios {
  with_server(() => {
    (base, bo) = (public_dataset(), sign_up("bo"))
    anns = base.new_overlay(sign_up("ann"))
    for mistake in [
      "paln=team", "plan=gold", "city.min=A", "signup.has=2024", "signup.min=2024-02-30",
      "newsletter=yes", "sort=age", "sort=city,-city",
    ] {
      reply = bo.get("{base.path}/records/customers?{mistake}")
      expect reply.status() == 400 and reply.text_at("field") == mistake.cut('=').0
      expect bo.get("{anns.path}/records/customers?{mistake}").status() == 404
    }

    expect base.ask("customers?_=123") == base.ask("customers")
  })
}

test "texts and choices go by code points, either way" with scenarios {
  with_server(() => {
    base = public_dataset(`
      {"seed": 1, "types": [{"name": "t", "count": 0, "fields": [
        {"name": "text", "kind": "text", "pattern": ""},
        {"name": "choice", "kind": "choice", "options": [
          {"value": "a"}, {"value": "😀"}, {"value": ""}, {"value": "ab"}, {"value": "\uff21"},
          {"value": "a\u0000"}, {"value": "é"}, {"value": "Z"}
        ]}
      ]}]}
      `)
      .new_overlay(sign_up("ann"))

    for text in ["ab", "é", "", "😀", "Z", `a\u0000`, `\uff21`, "a"] {
      _ = base.add("t", `{"text":"?","choice":"?"}`.replace("?", text))
    }

    for field in ["text", "choice"] {
      expect base.ask("t?sort={field}") == "[3, 5, 8, 6, 1, 2, 7, 4] of 8"
      expect base.ask("t?sort=-{field}") == "[4, 7, 2, 1, 6, 8, 5, 3] of 8"
      expect base.ask("t?{field}=") == "[3] of 1" and base.ask("t?{field}=a%00") == "[6] of 1"
    }
  })
}

const cards = `
  {"seed": 1, "types": [{"name": "cards", "count": 1000000000000, "fields": [
    {"name": "code", "kind": "text", "pattern": "{hex*12}", "unique": true},
    {"name": "active", "kind": "boolean"}
  ]}]}
  `

test "a huge list takes only a query that has a lookup" with scenarios {
  with_server(() => {
    base = public_dataset(cards)
    expect base.ask("cards?code=4ee5cb532c0a&active=false") == "[999999999999] of 1"
    expect base.ask("cards?code=4ee5cb532c0a&active=true") == "[] of 0"
    expect base.ask("cards?active=true") == "422 list_too_large"
    expect base.ask("cards?sort=code") == "422 list_too_large"
    expect base.ask("cards?active=yes") == "400 bad_request"
    for ignored in ["", "&_=1"] {
      expect base.ask("cards?offset=999999999998{ignored}")
        == "[999999999999, 1000000000000] of 1000000000000"
    }
  })
}

const sales = `
  {"seed": 1, "types": [
    {"name": "shops", "count": 1, "fields": []},
    {"name": "clerks", "count": 2, "fields": []},
    {"name": "tills", "count": 100000000000, "fields": []},
    {"name": "sales", "fields": [
      {"name": "shop", "kind": "reference", "type": "shops"},
      {"name": "clerk", "kind": "reference", "type": "clerks"},
      {"name": "till", "kind": "parent", "type": "tills", "min": 10, "max": 10}
    ]}
  ]}
  `

test "a parent's list goes by its own size, and not by its type's" with scenarios {
  with_server(() => {
    base = public_dataset(sales)
    expect base.ask("tills/5/sales?shop=1") == base.ask("tills/5/sales")
    expect base.ask("shops/1/sales?till=5&sort=-id") == base.ask("tills/5/sales?sort=-id")
    expect base.ask("shops/1/sales?till=5").ends_with("of 10")
    expect base.ask("shops/1/sales?id=7") == "[7] of 1"
    expect base.ask("clerks/1/sales?clerk=2") == "[] of 0"
    expect base.ask("shops/2/sales?shop=2") == "404 not_found"
    for source in ["sort=id", "shop=1", "shop.min=2", "clerk=2"] {
      expect base.ask("shops/1/sales?{source}") == "422 list_too_large"
    }
  })
}
