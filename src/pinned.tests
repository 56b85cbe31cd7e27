// People write generated values into their own tests, and an overlay's changes were checked against
// them, so no release may change them. compile.tests pins the shop, and this pins the school, which
// has each kind of field and each setting that the shop lacks.
import fnv
import json
import ./compile { compile }
import ./definition { Definition }
import ./samples { school }
import ./schema { RecordKey }
import ./view { View }

fn school_view() -> View { View(compile(json.decode_strict<Definition>(school))) }

fn record_json(view: View, key: RecordKey) -> Text {
  view.schema.record_json(key, view.values(key)).json()
}

// The first 500 records of a type, and the last 500.
fn both_ends(view: View, type_index: Size) -> List<RecordKey> {
  first = view.page(type_index, 0, 500)
  first.keys + view.page(type_index, max(first.total - 500, 0), 500).keys
}

test "the school's last records are the same as they always were" {
  view = school_view()
  last_records = List.filled_by(view.schema.types.size, type_index => {
    record_json(view, RecordKey { type_index, id: view.schema.types[type_index].count })
  })

  expect last_records == [
    `{"id":2,"is_main":true,"address":"32 Cedar Court, Stockholm, United Kingdom"}`,
    `{"id":3,"campus":2,"mascot":"hare","sponsor":"Ironbark Builders {blue}"}`,
    `{"id":1001,"number":1650,"curve":2.265,"opens":"1970-07-06","closes":"1973-04-22","level":"basic"}`,
    `{"id":17516,"name":"Zoe Flores","course":316,"house":1,"boards":true,"enrolled":"1969-10-18"}`,
    `{"id":35032,"student":9689,"sat":"1972-03-30"}`,
    `{"id":1000000000000,"student":6950,"token":"dd41b3f9328166663c32890a67f38f10","ticket":-124856701964101}`,
  ]
}

test "each of the school's types has the records that it always had" {
  view = school_view()
  digests = List.filled_by(view.schema.types.size, type_index => {
    fnv.hash_64(both_ends(view, type_index).map(key => record_json(view, key)).join(","))
  })

  expect digests == [
    1459326564454466993, 8761319901692190679, 4026873381234305163, 9739780988106400349,
    14097056761969892280, 1626277015891548449,
  ]
}

test "each of the school's parents lists the children that it always did, in the same order" {
  view = school_view()
  var listed = ""
  for type_index in 0..view.schema.types.size {
    for field in view.schema.links_to(type_index) {
      for parent in both_ends(view, type_index) {
        page = view.children(field, parent.id, 0, 10)
        listed.add("{page.total}:{page.keys.map(key => key.id)};")
      }
    }
  }

  expect fnv.hash_64(listed) == 6856031421283944349
}
