// Builds the JSON of the definitions that the scripts here and in slow/ use.
import json
import time

const shop_file: [u8] = embed "../examples/shop.json"

pub fn shop() -> Text { shop_file.utf8_lossy() }

// The example shop, with these types after its own.
pub fn shop_and(types: [Text]) -> Text {
  example = json.parse(shop_file)
  definition(example.at("types").items().map(it => it.json()) + types, example.at("seed").int())
}

pub fn definition(types: [Text], seed: Int = 1) -> Text {
  json.object().put("seed", seed).raw_list("types", types).finish()
}

pub fn counted_type(name: Str, count: Int, fields: [Text]) -> Text {
  json.object().put("name", name).put("count", count).raw_list("fields", fields).finish()
}

// Each record of `parent_type` has this many children, whose field `link` names it.
pub fn child_type(
  name: Str,
  parent_type: Str,
  children: Int,
  fields: [Text],
  link: Str = "up",
) -> Text {
  parent = field(link, "parent").put("type", parent_type).put("min", children).put("max", children)
  json.object().put("name", name).raw_list("fields", [parent.finish()] + fields).finish()
}

fn field(name: Str, kind: Str) -> json.Writer { json.object().put("name", name).put("kind", kind) }

// Returns the fields f0, f1 and so on. The others repeat the first, since a definition hasn't room
// to spell out a long pattern many times.
pub fn texts(count: Size, pattern: Str) -> List<Text> {
  List.filled_by(count, i => {
    field("f{i}", "text").put("pattern", if i == 0 { pattern } else { `{@f0}` }).finish()
  })
}

// Every record ties on this field.
pub fn always_zero(name: Str) -> Text { field(name, "number").put("min", 0).put("max", 0).finish() }

pub fn date_between(name: Str, from: Str, to: Str) -> Text {
  field(name, "date").put("from", from).put("to", to).finish()
}

pub fn date_after(name: Str, anchor: Str, to: Str, within_days: Int? = none) -> Text {
  var date = field(name, "date").put("after", anchor).put("to", to)
  if within_days is some(days) { date = date.put("within_days", days) }
  date.finish()
}

// Counts from 1970-01-01.
pub fn day(number: Int) -> Text { "{time.Date.from_day_number(number)}" }

// The types t0, t1 and so on, up to `depth`. t0 has `roots` records, and each record of the others
// is the only child of one in the type before. Each has a date `d0`, which follows its parent's.
pub data Chain { depth: Int, roots: Int = 1 }

// The last type's date may be as late as this.
pub fn Chain.last_day(self) -> Int { 1000 * @depth }

pub fn Chain.types(self) -> List<Text> {
  var types: List<Text> = [counted_type("t0", @roots, [date_between("d0", day(0), day(100))])]
  for level in 1..=@depth {
    date = date_after("d0", "up.d0", day(1000 * level))
    types.push(child_type("t{level}", "t{level - 1}", 1, [date]))
  }

  types
}

// Returns a type with 10,000 records for each of the chain's last. Its dates d0, d1 and so on
// follow their parent's, so each takes a walk through the whole chain.
pub fn Chain.leaf_type(self, name: Str, date_count: Size, other_fields: [Text] = []) -> Text {
  dates = List.filled_by(date_count, i => date_after("d{i}", "up.d0", day(@last_day() + 100)))
  child_type(name, "t{@depth}", 10_000, dates + other_fields)
}
