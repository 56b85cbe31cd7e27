// A field's value, and how it's written in JSON.
import decimal
import json
import ./span { Units }

// What a number means depends on its field's Notation.
pub type Value = number(Int)

pub type Places = Int where 0 <= it <= 9

pub type Notation =
  | number(Places)  // It counts in units of the last decimal place.

pub fn Notation.json_of(self, value: Value) -> Text {
  match (self, value) {
    (:number(places), :number(units)) => decimal.text(units, places)
  }
}

// Returns none if the number has too many digits, or too many of them after its point.
pub fn units_of(number: json.Number, places: Places) -> Units? {
  Units.of(try decimal.read(number.source, places))
}
