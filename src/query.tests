import ./compile { compile }
import ./definition { Definition }

const items = `
  {"seed": 1, "types": [{"name": "items", "count": 1, "fields": [
    {"name": "price", "kind": "number", "min": 0, "max": 99, "places": 2},
    {"name": "dose", "kind": "number", "min": 0, "max": 1, "places": 9},
    {"name": "sold", "kind": "boolean"},
    {"name": "size", "kind": "choice", "options": [{"value": "Small"}, {"value": "tall"}, {"value": ""}]},
    {"name": "made", "kind": "date", "from": "2024-01-01", "to": "2024-01-02"},
    {"name": "name", "kind": "text", "pattern": "a"},
    {"name": "limit", "kind": "boolean"},
    {"name": "sort", "kind": "boolean"},
    {"name": "_own", "kind": "boolean"},
    {"name": "-x", "kind": "boolean"}
  ]}]}
  `

fn parse(source: Str) -> Query {
  schema = compile(json.decode<Definition>(items)) catch _ { panic("the definition is good") }
  Query.parse(schema.types[0], source)
}

fn conditions(source: Str) -> List<Condition> { parse(source).filters.map(it => it.condition) }

fn numbers(wanted: [Int]) -> Condition { :one_of(Set.of(wanted.map(it => Value.number(it)))) }

test "a number is taken at its exact value, whatever the field's places" {
  for spelling in ["20.5", "20.50", "20.500000000000000000", "2.05e1", "205E-1", "0.205e%2B2"] {
    expect conditions("price={spelling}") == [numbers([2050])]
  }

  expect conditions("id=7.0&id=7.5&id=-0") == [numbers([7, 0])]
  expect conditions("price=20.459&dose=999999999999999") == [numbers([]), numbers([])]
  expect conditions("price.min=20.451&price.max=20.459") == [:between(2046, 2045)]
  expect conditions("price.min=-0.019&price.max=-0.011") == [:between(-1, -2)]
  expect conditions("dose.min=-999999999999999&dose.max=123456.123456789")
    == [:between(-999_999_999_999_999_000_000_000, 123_456_123_456_789)]
}

test "a field's is filters make one, however they're spelled" {
  expect conditions("size=tall&sold=true&size.is=&size=tall") == [numbers([1, 2]), numbers([1])]
}

test "a field's bounds make one filter, in the place of the first" {
  expect conditions("id.max=9&sold=true&price.min=1&id.min=2&id=5")
    == [:between(2, 9), numbers([1]), at_least(100), numbers([5])]
}

test "a has on a choice is a filter of its own, and doesn't widen an is" {
  source = each("size=tall&size.has=SM", "size.has=SM&size=tall")
  for option in 0..3 {
    expect not conditions(source).all(it => it.allows(:number(option)))
  }
}

test "has ignores the case of A to Z alone, and has no wildcards" {
  for (part, text, is_found) in [
    ("aN", "JoAnn", true),
    ("%C3%89", "Émile", true),
    ("%C3%A9", "Émile", false),
    ("", "", true),
    ("a+b", "a b", true),
    ("a%2Bb", "a+b", true),
    ("%", "5%", true),
    ("%25", "a", false),
    ("*", "a", false),
    ("_", "a", false),
    (".", "a", false),
  ] {
    expect conditions("name.has={part}")[0].allows(:text(text)) == is_found
  }

  for (part, found) in [("sM", 1), ("ALL", 2), ("", 3), ("x", 0)] {
    for option in 0..3 {
      expect conditions("size.has={part}")[0].allows(:number(option)) == (option < found)
    }
  }
}

test "offset, limit and sort aren't filters, and nor is an unknown name that begins with _" {
  expect parse("offset=1&limit=2&_=123&_=%ff&_t.min=x&&") == Query { filters: [], order: [] }
  expect conditions("limit.is=true&sort.is=false&_own=true&sort=sort")
    == [numbers([1]), numbers([0]), numbers([1])]
}

test "one leading - means descending" {
  expect parse("sort=-id,price,--x").order == [
    SortField { column: :id, is_descending: true },
    SortField { column: :field(0), is_descending: false },
    SortField { column: :field(9), is_descending: true },
  ]
}

test "a mistake gets 400, with the name at fault" {
  for source in [
    "pirce=1", "Price=1", "=1", "price.=1", "price.above=1", "price.min.max=1", "_own.x=1",
    "name.min=a", "sold.max=true", "size.min=tall", "made.has=2024", "id.has=1", "sold.has=t",
    "price=", "price=a", "price=%2B5", "price=.5", "price=05", "price=+5", "price=5+", "id=NaN",
    "price.min=1e15", "price.max=0.0000000001", "price=1234567.123456789", "id=1e99999999999",
    "sold=yes", "sold=1", "sold", "_own=1", "size=small", "size.is=huge", "name=%ff",
    "name.has=%c3", "made=2024-1-1", "made.min=2024-02-30", "price.min=1&price.min=1",
    "id.max=1&id.max=2", "name.has=a&name.has=b", "size.has=a&size.has=a", "sort=id&sort=id",
    "sort=", "sort=-", "sort=id,", "sort=age", "sort=--id", "sort=-x", "sort=id,-id",
    "sort=id,price,dose,sold",
  ] {
    _ = parse("name=a&{source}") catch refusal {
      expect refusal.status == 400 and error.field_of(refusal) == source.cut('=').0
      continue
    }

    panic("{source} was accepted")
  }
}
