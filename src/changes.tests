// Editing, adding and deleting records, through the server. Resets are in resets.tests.
import tasks
import server/scenarios
import ./helpers { add_customer, anns_overlay, create_dataset, create_overlay, refusal, sign_up }
import ./main { with_server }
import ./samples { mailing_list, quota_filler }

test "a refused edit says which field is wrong, and changes nothing" with scenarios {
  with_server(() => {
    ann = sign_up("ann")
    record = create_overlay(ann, create_dataset(ann, mailing_list)) + "/records/customers/7"
    before = ann.get(record).body
    for age in ["91", `"old"`] {
      refused = ann.patch(record, "\{\"email\":\"a\",\"age\":{age}}")
      expect refused.status() == 400 and refused.text_at("field") == "age"
    }

    expect ann.patch(record, "[]").status() == 400
    expect ann.get(record).body == before
  })
}

test "when three requests want the same unique value, only one gets it" with scenarios {
  with_server(() => {
    ann = sign_up("ann")
    customers = create_overlay(ann, create_dataset(ann, mailing_list)) + "/records/customers"
    statuses = simulate(only: [], () => tasks.map_index(3, i => {
      ann.patch("{customers}/{i + 1}", `{"email":"same"}`).status()
    }))

    expect statuses.sorted() == [200, 409, 409]
  })
}

// This runs many times, each with a different fault inside `simulate`: a crash, a power loss, a
// full disk or a failed sync.
test "whatever fails, an acknowledged record is kept and a retry doesn't add it twice"
    with scenarios {
  with_server(() => {
    ann = sign_up("ann")
    overlay = create_overlay(ann, create_dataset(ann, mailing_list))
    replies = simulate(() => tasks.map_index(3, i => add_customer(ann, overlay, i)))
    for reply in replies {
      if reply.end is :status(201) {
        expect ann.get("{overlay}/records/customers/{reply.int_at("id")}").body == reply.body
      }
    }

    retries = tasks.map_index(3, i => add_customer(ann, overlay, i))
    expect retries.map(reply => reply.int_at("id")).sorted() == [1_000_001, 1_000_002, 1_000_003]
    expect ann.get("{overlay}/records/customers").int_at("total") == 1_000_003
  })
}

test "a parent is deleted only along with its children" with scenarios {
  with_server(() => {
    ann = sign_up("ann")
    records = create_overlay(ann, create_dataset(ann, mailing_list)) + "/records"
    orders = ann.get("{records}/customers/1/orders")
    total = ann.get("{records}/orders").int_at("total")
    expect ann.delete("{records}/customers/1").text_at("error") == "has_children"
    expect ann.delete("{records}/customers/1?cascade=true").status() == 204

    expect ann.get("{records}/orders").int_at("total") == total - orders.int_at("total")
    expect ann.get("{records}/customers").int_at("items.0.id") == 2
    for path in ["customers/1", "orders/{orders.int_at("items.0.id")}"] {
      expect ann.get("{records}/{path}").status() == 404
      expect ann.patch("{records}/{path}", "\{}").status() == 404
      expect ann.delete("{records}/{path}").status() == 404
    }
  })
}

test "a delete cascades only if cascade is true, and is sent once" with scenarios {
  with_server(() => {
    mine = anns_overlay()
    for query in ["cascade=maybe", "cascade=true&cascade=true"] {
      refused = mine.call("DELETE", "customers/8?{query}")
      expect refused.status() == 400 and refused.text_at("field") == "cascade"
    }

    expect refusal(mine.call("DELETE", "customers/8?cascade=false")) == "409 has_children"
    expect mine.get("customers/8").status() == 200
  })
}

test "a child can't be added to a parent while that's being deleted" with scenarios {
  with_server(() => {
    ann = sign_up("ann")
    overlay = create_overlay(ann, create_dataset(ann, mailing_list))
    id = add_customer(ann, overlay, 0).int_at("id")
    statuses = simulate(only: [], () => tasks.map_index(2, i => {
      if i == 0 {
        return ann.delete("{overlay}/records/customers/{id}").status()
      }

      ann.post("{overlay}/records/orders", json.object().put("customer_id", id).finish()).status()
    }))

    expect statuses == [204, 409] or statuses == [409, 201]
  })
}

test "one delete takes at most 10,000 records, counting added ones" with scenarios {
  with_server(() => {
    mine = anns_overlay(quota_filler)
    note = mine.add("notes", `{"shop":1}`)
    expect refusal(mine.call("DELETE", "shops/1?cascade=true")) == "409 too_many_changes"
    expect mine.get("sales").int_at("total") == 9999
    mine.delete("notes/{note}")
    mine.delete("shops/1?cascade=true")
  })
}

test "a cascade to billions of records is refused" with scenarios {
  with_server(() => {
    ann = sign_up("ann")
    huge = `
      {"seed": 1, "types": [
        {"name": "shops", "count": 1, "fields": []},
        {"name": "sales", "count": 1000000000000, "fields": [
          {"name": "shop", "kind": "reference", "type": "shops"}
        ]}
      ]}
      `

    record = create_overlay(ann, create_dataset(ann, huge)) + "/records/shops/1"
    expect ann.delete("{record}?cascade=true").text_at("error") == "too_many_changes"
    expect ann.get("{record}/sales?offset=999999999999").int_at("items.size") == 1
  })
}
