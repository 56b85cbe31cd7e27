// Bounds and sorts the dates that follow the shop's orders, which is too slow for the gate.
// README.md says how to run it.
import exec
import /test/run { create_overlay, ensure_answer, ensure_as_quick }

// Each has one record for each of the type before it, dated within a week after that one.
const later_types = `
  {"name": "shipments", "fields": [
    {"name": "of", "kind": "parent", "type": "orders", "min": 1, "max": 1},
    {"name": "on", "kind": "date", "after": "of.shipped", "within_days": 7, "to": "2027-01-31"}
  ]},
  {"name": "deliveries", "fields": [
    {"name": "of", "kind": "parent", "type": "shipments", "min": 1, "max": 1},
    {"name": "on", "kind": "date", "after": "of.on", "within_days": 7, "to": "2027-02-28"}
  ]},
  {"name": "reviews", "fields": [
    {"name": "of", "kind": "parent", "type": "deliveries", "min": 1, "max": 1},
    {"name": "on", "kind": "date", "after": "of.on", "within_days": 7, "to": "2027-03-31"}
  ]}
  `

fn main() {
  server = run.start()
  api = run.join()
  shop = run.example.utf8_lossy()
  overlay = create_overlay(api, "{shop.cut_last(']').0},{later_types}]}")
  for (name, ids, total) in [
    ("shipments", [23_600, 35_270], 4_263_666),
    ("reviews", [198_921, 2_308_106], 4_269_257),
  ] {
    sorted: Url = "/overlays/{overlay}/records/{name}?sort=-on&limit=2"
    bounded: Url = "{sorted}&on.min=2022-01-01&on.max=2026-12-31"
    ensure_answer(api, bounded, ids, total)
    ensure_as_quick(api, bounded, sorted)
  }

  _ = exec.stop(server, :term, 10s)
}
