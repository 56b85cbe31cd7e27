// Creating, listing and deleting data sets, through the server.
import server/scenarios { anonymous, kill, start }
import ./helpers { create_dataset, create_overlay, sign_up }
import ./main { with_server }
import ./samples { mailing_list, school }
import ./schema { RecordKey }

test "a member can create a data set, and a guest can't" with scenarios {
  with_server(() => {
    created = sign_up("ann").post("/datasets", mailing_list)
    expect created.status() == 201 and created.int_at("definition.types.0.count") == 1_000_000
    expect anonymous().post("/datasets", mailing_list).status() == 401
  })
}

test "a malformed definition is refused, and the reply says where" with scenarios {
  with_server(() => {
    refused = sign_up("ann").post("/datasets", mailing_list.replace("customers", "a/b"))
    expect refused.status() == 400 and refused.text_at("field") == "types[0].name"
  })
}

test "anyone with its id can read a data set, but only its designer lists or deletes it"
    with scenarios {
  with_server(() => {
    (ann, bo) = (sign_up("ann"), sign_up("bo"))
    dataset = create_dataset(ann, mailing_list)
    kill()
    start([])

    expect anonymous().get(dataset).int_at("definition.seed") == 1
    expect ann.get("/datasets").int_at("datasets.size") == 1
    expect bo.get("/datasets").int_at("datasets.size") == 0
    expect bo.delete(dataset).status() == 403
    expect ann.delete(dataset).status() == 204
    expect anonymous().get(dataset).status() == 404
  })
}

// A definition is written as JSON and read back, once for its data set and again for an overlay.
test "storing a definition loses none of its settings" with scenarios {
  with_server(() => {
    ann = sign_up("ann")
    dataset = create_dataset(ann, school)
    schema = compile(json.decode_strict<Definition>(school))
    for base in [copy dataset, create_overlay(ann, dataset)] {
      for type_index, record_type in schema.types {
        page = ann.get("{base}/records/{record_type.name}")
        expect page.int_at("total") == record_type.count
        for index in 0..min(record_type.count, 50) {
          key = RecordKey { type_index, id: index + 1 }
          expect page.json_at("items.{index}")
            == schema.record_json(key, schema.generate(key)).json()
        }
      }

      expect ann.get("{base}/records/courses/316/roll").contains("Zoe Flores")
    }
  })
}
