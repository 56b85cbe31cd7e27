// Creating, resetting and deleting overlays, through the server.
import json
import server/scenarios { anonymous, kill, start }
import ./helpers { anns_overlay, create_dataset, create_overlay, sign_up }
import ./main { with_server }
import ./samples { mailing_list }

test "only its owner lists or deletes an overlay" with scenarios {
  with_server(() => {
    (ann, bo) = (sign_up("ann"), sign_up("bo"))
    overlay = create_overlay(bo, create_dataset(ann, mailing_list))
    expect bo.post("/overlays", `{"dataset":"none","name":"a"}`).status() == 404
    expect bo.get("/overlays").text_at("overlays.0.name") == "bo"
    expect ann.get("/overlays").int_at("overlays.size") == 0
    expect ann.delete(overlay).status() == 404
    expect bo.delete(overlay).status() == 204
    expect bo.get("/overlays").int_at("overlays.size") == 0
  })
}

test "an overlay's name has 1 to 200 bytes" with scenarios {
  with_server(() => {
    mine = anns_overlay()
    longest = "é".repeat(100)
    for name in [copy longest, longest + "a", ""] {
      body = json.object().put("dataset", mine.dataset.trim_prefix("/datasets/")).put("name", name)
      reply = mine.client.post("/overlays", body.finish())
      if name == longest {
        expect reply.status() == 201
      } else {
        expect reply.status() == 400 and reply.text_at("field") == "name"
      }
    }
  })
}

test "a new overlay has its data set's records, for its owner alone, even once that's deleted"
    with scenarios {
  with_server(() => {
    (ann, bo) = (sign_up("ann"), sign_up("bo"))
    dataset = create_dataset(ann, mailing_list)
    overlay = create_overlay(bo, dataset)
    paths = ["/records/customers", "/records/orders/7", "/records/customers/7/orders"]
    shared = paths.map(path => ann.get(dataset + path).body)
    expect ann.delete(dataset).status() == 204
    for index, path in paths {
      expect bo.get(overlay + path).body == shared[index]
      expect ann.get(overlay + path).status() == 404
      expect anonymous().get(overlay + path).status() == 401
    }
  })
}

test "an edit shows in its own overlay alone, survives a crash, and is undone by a reset"
    with scenarios {
  with_server(() => {
    (ann, bo) = (sign_up("ann"), sign_up("bo"))
    dataset = create_dataset(ann, mailing_list)
    (edited, other) = (create_overlay(bo, dataset), create_overlay(bo, dataset))
    record = "/records/customers/7"
    generated = bo.get(dataset + record).body
    expect bo.patch(other + "/records/customers/8", `{"email":"eight"}`).status() == 200
    expect bo.patch(edited + record, `{"email":"seven"}`).text_at("email") == "seven"
    expect ann.patch(edited + record, `{"email":"ann"}`).status() == 404
    expect ann.post("{edited}/reset", "").status() == 404
    kill()
    start([])

    expect bo.get(edited + record).text_at("email") == "seven"
    expect bo.get("{edited}/records/customers").text_at("items.6.email") == "seven"
    for base in [dataset, other] { expect bo.get(base + record).body == generated }
    expect bo.post("{edited}/reset", "").status() == 204
    expect bo.get(edited + record).body == generated
    expect bo.get(other + "/records/customers/8").text_at("email") == "eight"
    expect bo.delete(other).status() == 204
  })
}
