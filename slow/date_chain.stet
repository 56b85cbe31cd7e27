// Bounds and sorts the dates that follow the shop's orders, which is too slow for the gate.
// README.md says how to run it.
import exec
import /test/built_server { create_overlay, ensure_answer, ensure_as_quick }
import /test/definitions { child_type, date_after, shop_and }

// It has one record for each of its parent type's, dated within a week after that one's `anchor`.
fn next_stage(name: Str, parent_type: Str, anchor: Str, last_day: Str) -> Text {
  date = date_after("on", "of.{anchor}", last_day, within_days: 7)
  child_type(name, parent_type, 1, [date], link: "of")
}

fn main() {
  server = built_server.start()
  api = built_server.join()
  overlay = create_overlay(api, shop_and([
    next_stage("shipments", "orders", "shipped", "2027-01-31"),
    next_stage("deliveries", "shipments", "on", "2027-02-28"),
    next_stage("reviews", "deliveries", "on", "2027-03-31"),
  ]))

  for (name, ids, total) in [
    ("shipments", [23_600, 35_270], 4_263_666),
    ("reviews", [198_921, 2_308_106], 4_269_257),
  ] {
    sorted: Url = "/overlays/{overlay}/records/{name}?sort=-on&limit=2"
    bounded: Url = "{sorted}&on.min=2022-01-01&on.max=2026-12-31"
    ensure_answer(api, bounded, ids, total)
    ensure_as_quick(api, bounded, sorted)
  }

  _ = exec.stop(server, :term, 10s)
}
