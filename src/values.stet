// A field's value, and how it's written in JSON.
import decimal
import json
import time
import ./span { Units, max_units }

// What a number means depends on its field's Notation.
pub type Value = number(Int) | text(Text)

pub fn Value.as_number(self) -> Int {
  :number(number) = self else panic("the field isn't text")
  number
}

pub fn Value.as_text(self) -> Str {
  :text(text) = self else panic("the field is text")
  text
}

pub const max_text_bytes = 1000

pub type Places = Int where 0 <= it <= 9

pub type Notation =
  | number(Places)      // It counts in units of the last decimal place.
  | boolean             // 1 is true.
  | choice(List<Text>)  // It's a position in this list.
  | date                // It counts days from 1970-01-01.
  | text

pub fn Notation.json_of(self, value: Value) -> Text {
  match (self, value) {
    (:number(places), :number(units)) => decimal.text(units, places)
    (:boolean, :number(bit)) => "{bit == 1}"
    (:choice(options), :number(index)) => json.quote(options[index])
    (:date, :number(day)) => "\"{time.Date.from_day_number(day)}\""
    (:text, :text(text)) => json.quote(text)
    else => panic("a value suits its field")
  }
}

// Reads what `json_of` writes.
pub fn Notation.read(self, node: json.Node) -> Value fails json.Error {
  match self {
    :number(places) => :number(node.decimal(-max_units, max_units, places))
    :boolean => :number(if node.bool() { 1 } else { 0 })
    :choice(options) =>
      :number(options.find(node.text()) else fail node.error("isn't one of the options"))
    :date => {
      date = time.Date.parse(node.text()) else fail node.error("must be a date, such as 2024-12-31")
      :number(date.day_number())
    }
    :text => {
      text = node.text()
      if text.size > max_text_bytes { fail node.error("may have at most {max_text_bytes} bytes") }
      :text(text)
    }
  }
}

// Returns none if the number has too many digits, or too many of them after its point.
pub fn units_of(number: json.Number, places: Places) -> Units? {
  Units.of(try decimal.read(number.source, places))
}
