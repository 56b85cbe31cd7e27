// A record that was added and then deleted takes no room, and its id isn't used again.
import tasks
import server/scenarios { kill, start }
import ./helpers { Base, anns_overlay, stored_bytes }
import ./main { with_server }
import ./samples { quota_filler }

const kite = `{"title": "Kite", "sku": "KITE-1", "price": 19.99}`

test "a product can be added and deleted more times than the quota has changes" with scenarios {
  set_time_limit(5m)
  with_server(() => {
    mine = anns_overlay()
    for id in 5001..=15_001 {
      expect mine.add("products", kite) == id
      mine.delete("products/{id}")
    }

    expect mine.get("products").int_at("total") == 5000
    kill()
    start([])

    expect mine.get("products/15001").status() == 404
      and mine.reset("products/15001").status() == 404
    mine.set("customers/7", `{"city":"Oslo"}`)
    expect mine.add("products", kite) == 15_002
    mine.reset_all()
    expect mine.add("products", kite) == 5001
  })
}

test "deleting an added record frees its place, whether directly or by a cascade" with scenarios {
  with_server(() => {
    mine = anns_overlay(quota_filler)
    mine.delete("shops/1?cascade=true")
    mine.restore("shops/1")
    expect mine.add("shops") == 2 and is_full(mine)
    mine.delete("shops/2")
    expect mine.add("shops") == 3 and is_full(mine)

    mine.restore("sales/1")
    expect mine.add("sales", `{"shop":3}`) == 10_000 and is_full(mine)
    mine.delete("shops/3?cascade=true")
    expect mine.add("shops") == 4 and mine.add("sales", `{"shop":4}`) == 10_001 and is_full(mine)
  })
}

fn is_full(mine: Base) -> Bool { mine.call("POST", "shops", "\{}").status() == 409 }

fn add_and_delete(mine: Base, sku: Str) -> Int {
  id = mine.add("products", kite.replace("Kite", sku).replace("KITE-1", sku))
  mine.delete("products/{id}")
  id
}

test "what's stored doesn't grow as records are added and deleted" with scenarios {
  with_server(() => {
    mine = anns_overlay()
    _ = add_and_delete(mine, "a")
    at_first = stored_bytes()
    for _ in 0..100 { _ = add_and_delete(mine, "a") }
    expect stored_bytes() == at_first
  })
}

test "an id stays used through other deletes and resets, but only in its own overlay"
    with scenarios {
  with_server(() => {
    mine = anns_overlay()
    other = mine.new_overlay(mine.client)
    expect mine.add("products", kite) == 5001 and add_and_delete(mine, "a") == 5002
    mine.delete("products/5001")
    mine.delete("orders/1")
    mine.restore("orders/1")
    expect add_and_delete(other, "a") == 5001
    other.reset_all()
    expect mine.add("products", kite) == 5003
  })
}

test "adds and deletes that race never get the same id" with scenarios {
  with_server(() => {
    mine = anns_overlay()
    ids = simulate(only: [], () => tasks.map_index(3, i => add_and_delete(mine, "{i}")))
    expect ids.sorted() == [5001, 5002, 5003]
  })
}

test "whatever fails during a delete, the record's id isn't used again" with scenarios {
  with_server(() => {
    mine = anns_overlay()
    expect mine.add("products", kite) == 5001
    _ = simulate(() => mine.call("DELETE", "products/5001"))
    expect add_and_delete(mine, "a") == 5002
  })
}
