import fnv
import json
import ./definition { Definition }
import ./samples { shop }
import ./schema { RecordKey }

fn compile_types(types: Str) -> Schema {
  compile(json.decode_strict<Definition>("\{\"seed\":1,\"types\":[{types}]}"))
}

// A type named t that has these fields.
fn type_with(fields: Str, count: Int = 1000) -> Text {
  "\{\"name\":\"t\",\"count\":{count},\"fields\":[{fields}]}"
}

// Returns what the designer is told, or "" if the definition is accepted.
fn refusal(types: Str) -> Text {
  _ = compile_types(types) catch e {
    return match e {
      error.Error(refused) => refused.public_message()
      json.Error(malformed) => malformed.public_message()
    }
  }

  ""
}

// Returns the last field of each record of the last type, as JSON.
fn column(types: Str) -> List<Text> {
  schema = compile_types(types)
  type_index = schema.types.size - 1
  fields = schema.types[type_index].fields
  List.filled_by(schema.types[type_index].count, position => {
    value = schema.generate_value(RecordKey { type_index, id: position + 1 }, fields.size - 1)
    fields[fields.size - 1].notation.json_of(value)
  })
}

fn values_seen(types: Str) -> List<Text> { Set.of(column(types)).keys().sorted() }

const age = `{"name":"age","kind":"number","min":18,"max":90}`

test "a number takes every value in its range, and no other" {
  price = `{"name":"price","kind":"number","min":-0.01,"max":0.02,"places":2}`
  expect values_seen(type_with(price)) == ["-0.01", "0.00", "0.01", "0.02"]
}

test "adding a field leaves the others' values as they were" {
  expect column(type_with(age)) == column(type_with(age.replace("age", "size") + "," + age))
}

test "a number's range has to make sense" {
  expect refusal(type_with(age.replace("90", "17"))) == "t.age: min is above max"
  for max in ["90.5", "1e15"] {
    expect refusal(type_with(age.replace("90", max)))
      == "t.age: min and max may have 0 decimal places, and 15 digits in all"
  }
}

test "a name is used once" {
  expect refusal(type_with(age) + "," + type_with(age)) == "t: another type has this name"
  expect refusal(type_with(age + "," + age)) == "t.age: another field has this name"
  expect refusal(type_with(age.replace("age", "id"))) == "t.id: every record has an id already"
}

fn flag(percent: Int) -> Text {
  `{"name":"vip","kind":"boolean","percent_true":N}`.replace("N", "{percent}")
}

test "a boolean is true as often as it's asked to be" {
  expect values_seen(type_with(flag(0))) == ["false"]
  expect values_seen(type_with(flag(100))) == ["true"]
  expect 160 < column(type_with(flag(20))).count(it => it == "true") < 240
}

fn plan(options: Str) -> Text {
  "\{\"name\":\"plan\",\"kind\":\"choice\",\"options\":[{options}]}"
}

test "a choice follows its weights" {
  options = `{"value":"free","weight":9},{"value":"closed","weight":0},{"value":"a \"pro\""}`
  expect values_seen(type_with(plan(options))) == [`"a \"pro\""`, `"free"`]
  expect 860 < column(type_with(plan(options))).count(it => it == `"free"`) < 940
}

test "a choice needs distinct options, and one that can come up" {
  expect refusal(type_with(plan(`{"value":"a"},{"value":"a"}`)))
    == "t.plan: an option is listed twice"

  for options in ["", `{"value":"a","weight":0}`] {
    expect refusal(type_with(plan(options))) == "t.plan: it needs an option whose weight is above 0"
  }
}

const signup = `{"name":"signup","kind":"date","from":"2024-02-28","to":"2024-03-01"}`

test "a date takes every day in its range" {
  expect values_seen(type_with(signup)) == [`"2024-02-28"`, `"2024-02-29"`, `"2024-03-01"`]
  expect refusal(type_with(signup.replace("03-01", "02-27"))) == "t.signup: from is after to"
}

fn text_field(pattern: Str, name: Str = "x") -> Text {
  json.object().put("name", name).put("kind", "text").put("pattern", pattern).finish()
}

test "a pattern keeps its literal text, and picks each slot's word by itself" {
  seen = values_seen(type_with(text_field("#\{\{\{digit*2}}"), 2000))
  expect seen == List.filled_by(100, n => "\"#\{{n.zero_pad(2)}}\"")
  expect values_seen(type_with(text_field(""))) == [`""`]
}

test "a pattern can repeat an earlier field, in lower case" {
  name = text_field(`{first_name} X {last_name}`, "name")
  handles = column(type_with(name + "," + text_field(`@{@name|lower}`)))
  expect handles == column(type_with(name)).map(it => "\"@" + it[1..].lower_ascii())
}

// Lowering other letters would change the records of data sets that exist.
test "lower changes only the letters A to Z" {
  name = text_field("École ÉTÉ Ж", "name")
  expect values_seen(type_with(name + "," + text_field(`{@name|lower}`))) == [`"École ÉtÉ Ж"`]
}

test "a malformed pattern is refused" {
  (pattern, reason) = each(
    (`{city`, "a placeholder isn't closed"),
    (`{planet}`, "a placeholder names no word list"),
    (`{digit*0}`, "* takes a number from 1 to 100"),
    (`{digit*}`, "* takes a number from 1 to 100"),
    (`{digit*100}!`, "a pattern may have at most 100 parts"),
    (`{company*100}`, "a pattern's text may be at most 1000 bytes long"),
    (`{city|upper}`, "only lower may follow a |"),
    (`{@age}`, "@ has to name an earlier text field that isn't unique"),
    (`{@x}`, "@ has to name an earlier text field that isn't unique"),
  )

  expect refusal(type_with(age + "," + text_field(pattern))) == "t.x: {reason}"
}

fn made_unique(field: Str) -> Text { `{"unique":true,` + field[1..] }

test "a unique field can use up all of its values, and one more record is refused" {
  (field, size) = each(
    (copy age, 73),
    (copy signup, 3),
    (flag(50), 2),
    (plan(`{"value":"a"},{"value":"b"},{"value":"c"}`), 3),
    (text_field(`{color}{letter|lower}-{digit}`), 22 * 26 * 10),
    (text_field("fixed"), 1),
  )

  expect values_seen(type_with(made_unique(field), size)).size == size
  expect refusal(type_with(made_unique(field), size + 1))
    .ends_with("it's unique, but has only {size} possible values for {size + 1} records")
}

test "a unique text matches the fields that it repeats, which add no possible values" {
  name = text_field(`{first_name}`, "name")
  fields = name + "," + made_unique(text_field(`{@name}{digit*3}`))
  names = column(type_with(name))
  for position, handle in column(type_with(fields)) {
    expect handle.starts_with(names[position].trim_suffix(`"`))
  }

  expect values_seen(type_with(fields)).size == 1000
  expect refusal(type_with(fields, 1001)).contains("only 1000 possible values")
}

test "a pattern with more texts than an Int can count serves the largest type" {
  token = made_unique(text_field(`{hex*32}`))
  expect refusal(type_with(token, 1_000_000_000_000)) == ""
  expect values_seen(type_with(token)).size == 1000
}

test "a pattern is accepted for as many records as it has texts, up to the largest type" {
  (pattern, texts) = each(
    (`{digit*7}`, 10_000_000),
    (`{hex*4}-{letter*3|lower}{{{digit}`, 65_536 * 17_576 * 10),
    (`{hex*9}{digit}`, 687_194_767_360),
  )

  field = made_unique(text_field(pattern))
  expect refusal(type_with(field, texts)) == ""
  expect refusal(type_with(field, texts + 1)).contains("only {texts} possible values")
  expect refusal(type_with(made_unique(text_field(pattern + `{hex*5}`)), 1_000_000_000_000)) == ""
}

test "a unique field can't have weights" {
  expect refusal(type_with(made_unique(plan(`{"value":"a"},{"value":"b","weight":0}`)), 2))
    == "t.plan: a unique field can't favor some values over others"
}

const owner = `{"name":"t_id","kind":"parent","type":"t","min":2,"max":2}`
const reference = `{"name":"likes","kind":"reference","type":"t"}`

// A type named u that has these fields. `count` is its member for a count, if it has one.
fn child_with(fields: Str, count: Str = "") -> Text {
  "\{\"name\":\"u\",{count}\"fields\":[{fields}]}"
}

test "a parent field decides how many records there are" {
  expect column(type_with("", 3) + "," + child_with(owner)).sorted()
    == ["1", "1", "2", "2", "3", "3"]
  expect column(type_with("", 0) + "," + child_with(owner)) == []
  expect refusal(type_with("", 3) + "," + child_with(made_unique(signup) + "," + owner))
    == "u.signup: it's unique, but has only 3 possible values for 6 records"
}

test "a reference names a record that exists" {
  expect values_seen(type_with("", 1) + "," + child_with(reference, `"count":9,`)) == ["1"]
  expect refusal(type_with("", 0) + "," + child_with(reference, `"count":1,`))
    == "u.likes: the type that it refers to has no records"
}

test "a relation has to make sense" {
  (child, reason) = each(
    (child_with(""), "u: it needs either a count or one parent field"),
    (child_with(owner, `"count":1,`), "u: it needs either a count or one parent field"),
    (child_with(owner + "," + owner), "u: it needs either a count or one parent field"),
    (child_with(owner.replace(`"t"`, `"u"`)), "u.t_id: type has to name an earlier type"),
    (child_with(owner.replace(`"min":2`, `"min":3`)), "u.t_id: min is above max"),
    (
      child_with(made_unique(owner)),
      "u.t_id: for one child each, use a parent field whose max is 1",
    ),
    (
      child_with(owner + "," + reference),
      "u.likes: its parent has a list of that name already, so set listed_as",
    ),
  )

  expect refusal(type_with("") + "," + child) == reason
}

test "a type can't be given too many children" {
  expect refusal(type_with("", 500_000_000_000) + "," + child_with(owner)) == ""
  expect refusal(type_with("", 500_000_000_001) + "," + child_with(owner))
    == "u.t_id: it would make over 1000000000000 records"
}

const placed = `{"name":"placed","kind":"date","after":"t_id.signup","to":"2024-03-02"}`

test "a child's date comes after its parent's" {
  signups = column(type_with(signup))
  parents = column(type_with(signup) + "," + child_with(owner))
  dates = column(type_with(signup) + "," + child_with(owner + "," + placed))
  for position, parent in parents {
    expect dates[position] > signups[(parent.to_int() else panic("it's an id")) - 1]
  }

  expect Set.of(dates).keys().sorted() == [`"2024-02-29"`, `"2024-03-01"`, `"2024-03-02"`]
}

test "a date can come soon after another in the same record" {
  first = signup.replace("03-01", "02-28")
  paid = `{"name":"paid","kind":"date","after":"signup","within_days":2,"to":"9999-12-31"}`
  expect values_seen(type_with(first + "," + paid)) == [`"2024-02-29"`, `"2024-03-01"`]
}

test "a date that comes after another has to make sense" {
  no_anchor = "after has to name an earlier date field, or one of the parent's"
  (field, reason) = each(
    (
      placed.replace("03-02", "03-01"),
      "to has to be later than the to of the date that it comes after",
    ),
    (placed.replace("t_id.signup", "t_id.age"), copy no_anchor),
    (placed.replace("t_id.signup", "placed"), copy no_anchor),
    (placed.replace("t_id.signup", "likes.signup"), copy no_anchor),
    (placed.replace(`"to"`, `"from":"2024-01-01","to"`), "it needs either from or after"),
    (placed.replace(`"after":"t_id.signup",`, ""), "it needs either from or after"),
    (
      placed.replace(`"after":"t_id.signup"`, `"from":"2024-01-01","within_days":1`),
      "within_days needs after",
    ),
    (made_unique(placed), "a date can't be both unique and after another"),
  )

  fields = [copy owner, reference.replace("}", `,"listed_as":"fans"}`), field].join(",")
  expect refusal(type_with(age + "," + signup) + "," + child_with(fields)) == "u.placed: {reason}"
}

// People write these values into their own tests, so no release may change them.
test "the example's records are the same as they always were" {
  schema = compile(json.decode_strict<Definition>(shop))
  order = RecordKey { type_index: 2, id: 1 }
  expect schema.record_json(order, schema.generate(order)).json()
    == `{"id":1,"customer_id":364500,"product_id":1491,"quantity":2,"placed":"2025-12-26","shipped":"2025-12-27"}`

  var digest = fnv.hash_64("")
  for type_index in 0..3 {
    for id in 1..=2000 {
      key = RecordKey { type_index, id }
      digest = fnv.hash_64(schema.record_json(key, schema.generate(key)).json(), digest)
    }
  }

  expect digest == 2802987099207657301
}
