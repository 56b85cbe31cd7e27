// A list's filters and sort order, and how they're read from a query string. A mistake gets a 400
// whose field is the query name at fault.
import error
import json
import time
import ./query_string
import ./schema { RecordType }
import ./values { Notation, Places, Value }

const max_sort_fields = 3

// What a query can name: a record's id, or the field at this position in its type.
pub type Column = id | field(Size)

pub data Query { filters: List<Filter>, order: List<SortField> }
pub data Filter { column: Column, condition: Condition }
pub data SortField { column: Column, is_descending: Bool }

pub fn Query.is_empty(self) -> Bool { @filters.is_empty() and @order.is_empty() }

// A bound is in its field's units, in which 15 digits may not fit in an Int.
pub type Condition =
  | one_of(Set<Value>)
  | between(low: i128, high: i128)
  | contains(Text)               // It has A to Z in lower case.
  | option_contains(List<Bool>)  // Whether each of a choice's options contains the text.

fn at_least(low: i128) -> Condition { :between(low, i128.max_value()) }

fn at_most(high: i128) -> Condition { :between(i128.min_value(), high) }

pub fn Condition.allows(self, value: Value) -> Bool {
  claim result == @accepts(value)

  match self {
    :one_of(wanted) => wanted.has(value)
    :between(low, high) => low <= value.as_number() <= high
    :contains(part) => value.as_text().lower_ascii().contains(part)
    :option_contains(answers) => answers[value.as_number()]
  }
}

pub spec fn Condition.accepts(self, value: Value) -> Bool {
  match (self, value) {
    (:one_of(wanted), _) => wanted.has(value)
    (:between(low, high), :number(number)) => low <= number <= high
    (:contains(part), :text(text)) => text.lower_ascii().contains(part)
    (:option_contains(answers), :number(option)) => answers.get(option) == true
    else => false
  }
}

pub fn Column.notation(self, record_type: RecordType) -> Notation {
  match self {
    :id => :number(0)
    :field(index) => record_type.fields[index].notation
  }
}

fn find_column(record_type: RecordType, name: Str) -> Column? {
  if name == "id" { :id } else { :field(try record_type.find_field(name)) }
}

// `source` is what follows the `?`. The route reads `offset` and `limit` itself.
pub fn Query.parse(record_type: RecordType, source: Str) -> Query {
  var query = Query { filters: [], order: [] }
  for name, sent in query_string.parse(source) {
    if name == "offset" or name == "limit" { continue }
    query.add_parameter(record_type, name, sent) catch e { fail error.with_field(e, name) }
  }

  query
}

// `sent` has each value that was given for this name.
fn Query.add_parameter(edit self, record_type: RecordType, name: Str, sent: [List<u8>]) {
  if name == "sort" {
    @order = read_order(record_type, only_text(sent))
    return
  }

  (field_name, ending) = name.cut('.')
  column = find_column(record_type, field_name)
    else return error.check(query_string.is_ignorable(name), "the type has no such field")

  @add_filter(column, read_condition(column.notation(record_type), ending else "is", sent))
}

// `plan=team` and `plan.is=pro` make one filter, which either value passes. A field's `min` and
// `max` make one too, so that its value is only worked out once.
fn Query.add_filter(edit self, column: Column, take condition: Condition) {
  for edit filter in @filters {
    if filter.column != column { continue }
    if condition is :one_of(more) {
      if edit filter.condition is :one_of(wanted) { return wanted.add_all(more) }
    }

    if (filter.condition, condition) is (:between(low, high), :between(new_low, new_high)) {
      filter.condition = :between(max(low, new_low), min(high, new_high))
      return
    }
  }

  @filters.push(Filter { column, condition })
}

fn read_order(record_type: RecordType, source: Str) -> List<SortField> {
  var order = List<SortField>()
  for name in source.split(',') {
    column = find_column(record_type, name.strip_prefix("-") else name)
      else fail error.bad_request("the type has no such field")
    error.check(order.all(it => it.column != column), "it names a field twice")
    order.push(SortField { column, is_descending: name.starts_with("-") })
  }

  error.check(order.size <= max_sort_fields, "it may name at most {max_sort_fields} fields")
  order
}

fn read_condition(notation: Notation, ending: Str, sent: [List<u8>]) -> Condition {
  match (ending, notation) {
    ("is", _) => :one_of(Set.of(sent.filter_map(bytes => read_value(notation, text_of(bytes)))))
    ("min", :number(places)) => at_least(read_number(only_text(sent), places).above)
    ("max", :number(places)) => at_most(read_number(only_text(sent), places).below)
    ("min", :date) => at_least(read_day(only_text(sent)))
    ("max", :date) => at_most(read_day(only_text(sent)))
    ("has", :text) => :contains(only_text(sent).lower_ascii())
    ("has", :choice(options)) => {
      part = only_text(sent).lower_ascii()
      :option_contains(options.map(option => option.lower_ascii().contains(part)))
    }
    ("min" | "max", _) => fail error.bad_request("only a number or a date can be bounded")
    ("has", _) => fail error.bad_request("only a text or a choice can be searched")
    else => fail error.bad_request("it has to end in is, min, max or has")
  }
}

// Returns none for a number that the field can't hold, which matches nothing but is no mistake.
fn read_value(notation: Notation, text: Str) -> Value? {
  match notation {
    :number(places) => {
      nearest = read_number(text, places)
      if nearest.below == nearest.above { :number(try Int.of(nearest.below)) } else { none }
    }
    :boolean => match text {
      "false" => :number(0)
      "true" => :number(1)
      else => fail error.bad_request("it has to be true or false")
    }
    :choice(options) =>
      :number(options.find(text) else fail error.bad_request("it isn't one of the options"))
    :date => :number(read_day(text))
    :text => :text(text)
  }
}

// A number in a field's units, rounded down and up. They're equal unless it has more places.
data Nearest { below: i128, above: i128 }

fn read_number(text: Str, places: Places) -> Nearest {
  number = json.Number.of(text) else fail error.bad_request("it has to be a number")
  for own_places in 0..=9 {
    units = values.units_of(number, own_places) else continue
    return nearest_to(i128(units) * Int(10).pow(places), Int(10).pow(own_places))
  }

  fail error.bad_request("it may have 15 digits, 9 of them after the point")
}

fn nearest_to(numerator: i128, denominator: Int) -> Nearest {
  Nearest { below: numerator.floor_div(denominator), above: -((-numerator).floor_div(denominator)) }
}

fn read_day(text: Str) -> Int {
  date =
    time.Date.parse(text) else fail error.bad_request("it has to be a date, such as 2024-12-31")
  date.day_number()
}

fn only_text(sent: [List<u8>]) -> Str {
  [bytes] = sent else fail error.bad_request("it was sent more than once")
  text_of(bytes)
}

fn text_of(bytes: [u8]) -> Str {
  bytes.utf8() else fail error.bad_request("it has to be UTF-8")
}
