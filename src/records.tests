// Reading records and plain lists, through the server. Queries are in queries.tests.
import server/scenarios { anonymous, kill, start }
import ./helpers { anns_overlay, create_dataset, sign_up }
import ./main { with_server }
import ./samples { mailing_list }

test "a record is the same in a list, alone, after a restart and in a twin data set"
    with scenarios {
  with_server(() => {
    ann = sign_up("ann")
    (dataset, twin) = (create_dataset(ann, mailing_list), create_dataset(ann, mailing_list))
    page = anonymous().get("{dataset}/records/customers?offset=999997&limit=5")
    expect page.int_at("total") == 1_000_000 and page.int_at("items.size") == 3
    kill()
    start([])

    for index in reverse 0..3 {
      for path in [twin, dataset] {
        alone = anonymous().get("{path}/records/customers/{999_998 + index}")
        expect alone.body == page.json_at("items.{index}")
      }
    }
  })
}

test "an order's customer lists that order, and no other customer's" with scenarios {
  with_server(() => {
    records = create_dataset(sign_up("ann"), mailing_list) + "/records"
    order = anonymous().get("{records}/orders/4000000")
    customer = order.int_at("customer_id")
    listed = anonymous().get("{records}/customers/{customer}/orders")
    expect listed.body.contains(order.body)
    for index in 0..listed.int_at("total") {
      expect listed.int_at("items.{index}.customer_id") == customer
    }
  })
}

test "a record or a type that isn't there gets 404" with scenarios {
  with_server(() => {
    dataset = create_dataset(sign_up("ann"), mailing_list)
    for path in [
      "customers/0", "customers/1000001", "customers/x", "cats", "cats/1", "customers/0/orders",
      "orders/1/orders",
    ] {
      expect anonymous().get("{dataset}/records/{path}").status() == 404
    }
  })
}

test "a page has 50 records, unless it's given a limit of 1 to 200" with scenarios {
  with_server(() => {
    mine = anns_overlay()
    expect mine.get("customers").int_at("items.size") == 50
    expect mine.get("customers?limit=200").int_at("items.size") == 200
    expect mine.ask("customers?offset=1000000") == "[] of 1000000"
    for mistake in ["limit=0", "limit=201", "limit=1&limit=2", "offset=-1"] {
      refused = mine.get("customers?{mistake}")
      expect refused.status() == 400 and refused.text_at("field") == mistake.cut('=').0
    }
  })
}
