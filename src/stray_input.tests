// A reset or a delete refuses whatever it would otherwise ignore.
import json
import server/scenarios
import ./helpers { Base, anns_overlay, refusal, sign_up, stored_tables }
import ./main { with_server }

fn cities(mine: Base) -> List<Text> { [7, 8].map(id => mine.get("customers/{id}").text_at("city")) }

test "an overlay's reset that names one record is refused" with scenarios {
  with_server(() => {
    mine = anns_overlay()
    for id in [7, 8] { mine.set("customers/{id}", `{"city":"Oslo"}`) }
    for body in [`{"type": "customers", "id": 7}`, "junk"] {
      expect mine.client.post("{mine.path}/reset", body).status() == 400
    }

    refused = mine.client.post("{mine.path}/reset?id=7", "")
    expect refusal(refused) == "400 bad_request" and refused.text_at("field") == "id"
    expect cities(mine) == ["Oslo", "Oslo"]

    expect mine.client.post("{mine.path}/reset?_=1", "\{}").status() == 204
    expect cities(mine) == ["Seoul", "Kyoto"]
  })
}

test "a record's reset and each delete refuse a setting that they don't have" with scenarios {
  with_server(() => {
    (mine, bo) = (anns_overlay(), sign_up("bo"))
    mine.set("customers/7", `{"city":"Oslo"}`)
    (reset, fields) = ("/records/customers/7/reset", `{"fields": ["plan"]}`)
    for reply in [
      mine.client.post(mine.path + reset, fields),
      mine.call("POST", "customers/7/reset?cascade=true"),
      mine.call("DELETE", "orders/7?dry_run=true"),
      mine.client.delete("{mine.path}?type=customers"),
      mine.client.call("DELETE", mine.dataset, `{"type": "customers"}`),
    ] {
      expect reply.status() == 400
    }

    expect mine.get("customers/7").text_at("city") == "Oslo"
    expect mine.get("orders/7").status() == 200 and bo.get(mine.dataset).status() == 200

    (refused, missing) =
      (bo.post(mine.path + reset, fields), bo.post("/overlays/none{reset}", fields))
    expect refused.status() == missing.status() and refused.body == missing.body
    mine.delete("customers/8?cascade=true&_=1")
  })
}

// Something that no reset or delete has a use for.
type Stray = query_name(Text) | json_body(json.Sample) | text_body(Text)

// Each route that resets or deletes, as its method and a path that it would succeed on.
fn destructive_routes(mine: Base) -> List<(Text, Text)> {
  scenarios.served_routes()
    .filter(((method, pattern)) => method == "DELETE" or pattern.ends_with("/reset"))
    .map(((method, pattern)) => (method, mine.fill_in(pattern, "orders/7")))
}

// This finds the routes by itself, so it covers those that are added later.
test "no reset or delete goes ahead while ignoring something" (stray: Stray) with scenarios {
  (query, body) = match stray {
    :query_name(name) => ("?_=1&{name.percent_encode()}=1", "")
    :json_body(sample) => ("", json.encode(sample.tree()))
    :text_body(text) => ("", copy text)
  }

  // These ask for nothing, and the next test has them.
  if stray is :query_name(name) and name.starts_with("_") { return }
  if query.is_empty() and (body.is_empty() or body.words().list().join("") == "\{}") { return }

  with_server(() => {
    mine = anns_overlay()
    mine.set("orders/7", `{"quantity":1}`)
    (before, routes) = (stored_tables(), destructive_routes(mine))
    expect routes.size >= 6
    for (method, path) in routes {
      if stray == :query_name("cascade") and path.ends_with("/orders/7") { continue }
      reply = mine.client.call(method, path + query, body)

      // An account's delete takes any text but a JSON object for a form that's wrongly labeled.
      is_form = path == "/me" and not body.is_blank() and not body.trim().starts_with("\{")
      expect reply.status() == if is_form { 415 } else { 400 }
      if stray is :query_name(name) and name != "" { expect reply.text_at("field") == name }
      expect stored_tables() == before
    }
  })
}

test "an empty object, and a name that begins with _, stop no reset or delete" with scenarios {
  (index, body) = (each(0..6), each("", "\{}", " \{ }\n"))
  with_server(() => {
    mine = anns_overlay()
    (method, path) = destructive_routes(mine)[index]
    expect mine.client.call(method, "{path}?_=1&&_cache", body).status() is 200 | 204
  })
}
