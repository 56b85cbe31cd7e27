// Small definitions that are drawn at random, to try settings together that nobody thought to.
import json
import random { Rng }
import time
import ./against_model { compare, long_run, model_of }
import ./compile { compile }
import ./definition { Definition }

// A date field that another may follow, by the path that `after` gives.
data Anchor { path: Text, last_day: Int }

// `possible_values` is none unless the field is unique.
data DrawnField { json: Text, possible_values: Int? }
data DrawnType { name: Text, count: Int?, fields: List<DrawnField>, dates: List<Anchor> }

fn date_text(day: Int) -> Text { "{time.Date.from_day_number(day)}" }

// Adds a field of any kind but `parent`. `anchors` has the dates that it may follow.
fn DrawnType.add_field(edit self, edit rng: Rng, edit anchors: List<Anchor>, earlier: [DrawnType]) {
  name = "f{@fields.size}"
  (low, size) = (rng.between(-3, 3), rng.between(1, 6))
  var field = json.object().put("name", name), values: Int? = size, last_day: Int? = none
  match rng.below(9) {
    0 => {
      field = field.put("kind", "number").put("places", 2)
      field = field.raw("min", "{low}e-2").raw("max", "{low + size - 1}e-2")
    }
    1 => (field, values) = (field.put("kind", "boolean"), 2)
    2 => {
      options = List.filled_by(size, i => json.object().put("value", "o{i}").finish())
      field = field.put("kind", "choice").raw_list("options", options)
    }
    3 => (field, values) = (field.put("kind", "text").put("pattern", `c{digit}`), 10)
    4 if rng.choice(earlier.filter(it => (it.count else 0) > 0)) is some(target) => {
      field = field.put("kind", "reference").put("type", target.name)
      (field, values) = (field.put("listed_as", "{@name}_{name}"), none)
    }
    5..=7 if rng.choice(anchors) is some(anchor) => {
      (last_day, values) = (anchor.last_day + rng.between(1, 3), none)
      field = field.put("kind", "date").put("after", anchor.path)
      if rng.chance(0.5) { field = field.put("within_days", size) }
    }
    else =>
      (field, last_day) = (field.put("kind", "date").put("from", date_text(low)), low + size - 1)
  }

  if last_day is some(day) {
    field = field.put("to", date_text(day))
    @dates.push(Anchor { path: name, last_day: day })
    anchors.push(Anchor { path: name, last_day: day })
  }

  possible_values = if rng.chance(0.4) { values } else { none }
  field = field.put("unique", possible_values is not none)
  @fields.push(DrawnField { json: field.finish(), possible_values })
}

fn draw_type(edit rng: Rng, earlier: [DrawnType]) -> DrawnType {
  var drawn = DrawnType { name: "t{earlier.size}", count: rng.below(4), fields: [], dates: [] }
  var anchors = List<Anchor>()
  for _ in 0..rng.below(3) { drawn.add_field(edit rng, edit anchors, earlier) }
  if rng.chance(0.7) and rng.choice(earlier) is some(parent) {
    least = rng.below(2)
    field = json.object().put("name", "up").put("kind", "parent").put("type", parent.name)
    sized = field.put("min", least).put("max", rng.between(least, 2))
    drawn.count = none
    drawn.fields.push(DrawnField { json: sized.finish(), possible_values: none })
    anchors.append(parent.dates.map(date => Anchor { ..date, path: "up.{date.path}" }))
  }

  for _ in 0..rng.below(3) { drawn.add_field(edit rng, edit anchors, earlier) }
  drawn
}

fn draw_types(seed: Int) -> List<DrawnType> {
  var rng = random.new(seed), types = List<DrawnType>()
  for _ in 0..rng.between(1, 4) { types.push(draw_type(edit rng, types)) }
  types
}

fn definition_json(seed: Int, types: [DrawnType]) -> Text {
  objects = types.map(drawn => {
    var object = json.object().put("name", drawn.name)
    if drawn.count is some(count) { object = object.put("count", count) }
    object.raw_list("fields", drawn.fields.map(field => field.json)).finish()
  })

  json.object().put("seed", seed).raw_list("types", objects).finish()
}

// Returns how many steps were accepted, or none if the definition was rightly refused.
fn try_definition(seed: Int) -> Int? {
  types = draw_types(seed)
  source = definition_json(seed, types)

  // Uniqueness has no bearing on how many records there are.
  loose =
    model_of(json.decode_strict<Definition>(source.replace(`"unique":true`, `"unique":false`)))
  has_too_few = types.any(drawn => {
    count = loose.rows.count(row => row.type_name == drawn.name)
    drawn.fields.any(field => field.possible_values is some(values) and values < count)
  })

  wanted = json.decode_strict<Definition>(source)
  _ = compile(wanted) catch refusal {
    expect has_too_few and refusal.code == "too_few_values"
    return none
  }

  expect not has_too_few
  steps = long_run(seed, 60)
  accepted = compare(wanted, steps, :current)
  expect compare(wanted, steps, :earlier) == accepted
  accepted
}

test "a definition is refused only for too few values, and otherwise agrees with the model" (
  seed: Int,
) {
  _ = try_definition(seed)
}

test "the drawn definitions include both outcomes, and many of their changes are accepted" {
  outcomes = List.filled_by(150, seed => try_definition(seed))
  expect 10 <= outcomes.count(outcome => outcome is none) <= 75
  expect outcomes.sum(outcome => outcome else 0) >= 1500
}
