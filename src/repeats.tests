// Writes that are repeated under an idempotency key.
import json
import server/scenarios
import ./helpers { create_dataset, create_overlay, sign_up, stored_bytes }
import ./main { with_server }

// Each record has this many fields of 1,000 bytes.
fn long_records(field_count: Size) -> Text {
  fields = List.filled_by(field_count, i => {
    field = json.object().put("name", "f{i}").put("kind", "text")
    field.put("pattern", if i == 0 { "x".repeat(1000) } else { `{@f0}` }).finish()
  })

  record_type = json.object().put("name", "t").put("count", 1).raw_list("fields", fields)
  json.object().put("seed", 1).raw_list("types", [record_type.finish()]).finish()
}

// No quota counts the replies that are kept for repeated requests.
test "a request with an idempotency key can't leave a large reply in the store" with scenarios {
  with_server(() => {
    ann = sign_up("ann")
    overlay = create_overlay(ann, create_dataset(ann, long_records(100)))
    before = stored_bytes()
    for i in 0..10 {
      reply = ann.with_header("idempotency-key", "key-{i}").patch("{overlay}/records/t/1", "\{}")
      expect reply.status() == 200 and reply.body.size > 100_000
    }

    expect ann.post("{overlay}/reset", "").status() == 204
    expect stored_bytes() - before < 10 * 4096
  })
}

test "a repeated add is made once, and gets its first reply unless that was large" with scenarios {
  with_server(() => {
    ann = sign_up("ann")
    for (field_count, is_kept) in [(4, true), (5, false), (100, false)] {
      records = create_overlay(ann, create_dataset(ann, long_records(field_count))) + "/records/t"
      body = ann.get("{records}/1").body.replace(`"id":1,`, "")
      keyed = ann.with_header("idempotency-key", "key-{field_count}")
      first = keyed.post(records, body)
      expect first.status() == 201

      repeat = keyed.post(records, body)
      if is_kept {
        expect repeat.status() == 201 and repeat.body == first.body
      } else {
        expect repeat.status() == 409 and repeat.text_at("error") == "already_done"
      }

      expect ann.get(records).int_at("total") == 2
    }
  })
}
