// A reset or a delete refuses whatever it would otherwise ignore.
import server/scenarios
import ./main { sign_up, with_server }
import ./tester { Overlay, refusal }

fn cities(mine: Overlay) -> List<Text> {
  [7, 8].map(id => mine.get("customers/{id}").text_at("city"))
}

test "an overlay's reset that names one record is refused" with scenarios {
  with_server(() => {
    mine = Overlay()
    for id in [7, 8] { mine.set("customers/{id}", `{"city":"Oslo"}`) }
    for body in [`{"type": "customers", "id": 7}`, "junk"] {
      expect mine.client.post("{mine.path}/reset", body).status() == 400
    }

    refused = mine.client.post("{mine.path}/reset?id=7", "")
    expect refusal(refused) == "400 bad_request" and refused.text_at("field") == "id"
    expect cities(mine) == ["Oslo", "Oslo"]

    expect mine.client.post("{mine.path}/reset?_=1", "\{}").status() == 204
    expect cities(mine) == ["Seoul", "Kyoto"]
  })
}

test "a record's reset and each delete refuse a setting that they don't have" with scenarios {
  with_server(() => {
    (mine, bo) = (Overlay(), sign_up("bo"))
    mine.set("customers/7", `{"city":"Oslo"}`)
    (reset, fields) = ("/records/customers/7/reset", `{"fields": ["plan"]}`)
    for reply in [
      mine.client.post(mine.path + reset, fields),
      mine.call("POST", "customers/7/reset?cascade=true"),
      mine.call("DELETE", "orders/7?dry_run=true"),
      mine.client.delete("{mine.path}?type=customers"),
      mine.client.call("DELETE", mine.dataset, `{"type": "customers"}`),
    ] {
      expect reply.status() == 400
    }

    expect mine.get("customers/7").text_at("city") == "Oslo"
    expect mine.get("orders/7").status() == 200 and bo.get(mine.dataset).status() == 200

    (refused, missing) =
      (bo.post(mine.path + reset, fields), bo.post("/overlays/none{reset}", fields))
    expect refused.status() == missing.status() and refused.body == missing.body
    mine.delete("customers/8?cascade=true&_=1")
  })
}
