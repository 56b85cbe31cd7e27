import json
import ./definition { Definition }
import ./schema { RecordKey }

fn compile_types(types: Str) -> Schema {
  compile(json.decode_strict<Definition>("\{\"seed\":1,\"types\":[{types}]}"))
}

// A type named t that has these fields.
fn type_with(fields: Str, count: Int = 1000) -> Text {
  "\{\"name\":\"t\",\"count\":{count},\"fields\":[{fields}]}"
}

// Returns what the designer is told, or "" if the definition is accepted.
fn refusal(types: Str) -> Text {
  _ = compile_types(types) catch e {
    return match e {
      error.Error(refused) => refused.public_message()
      json.Error(malformed) => malformed.public_message()
    }
  }

  ""
}

// Returns the last field of each record of the last type, as JSON.
fn column(types: Str) -> List<Text> {
  schema = compile_types(types)
  type_index = schema.types.size - 1
  fields = schema.types[type_index].fields
  List.filled_by(schema.types[type_index].count, position => {
    value = schema.generate_value(RecordKey { type_index, id: position + 1 }, fields.size - 1)
    fields[fields.size - 1].notation.json_of(value)
  })
}

fn values_seen(types: Str) -> List<Text> { Set.of(column(types)).keys().sorted() }

const age = `{"name":"age","kind":"number","min":18,"max":90}`

test "a number takes every value in its range, and no other" {
  price = `{"name":"price","kind":"number","min":-0.01,"max":0.02,"places":2}`
  expect values_seen(type_with(price)) == ["-0.01", "0.00", "0.01", "0.02"]
}

test "adding a field leaves the others' values as they were" {
  expect column(type_with(age)) == column(type_with(age.replace("age", "size") + "," + age))
}

test "a number's range has to make sense" {
  expect refusal(type_with(age.replace("90", "17"))) == "t.age: min is above max"
  for max in ["90.5", "1e15"] {
    expect refusal(type_with(age.replace("90", max)))
      == "t.age: min and max may have 0 decimal places, and 15 digits in all"
  }
}

test "a name is used once" {
  expect refusal(type_with(age) + "," + type_with(age)) == "t: another type has this name"
  expect refusal(type_with(age + "," + age)) == "t.age: another field has this name"
  expect refusal(type_with(age.replace("age", "id"))) == "t.id: every record has an id already"
}
