// A range of whole numbers, from which a field's value is drawn.
import ./dice { Dice }

// Numbers have at most 15 digits, counting their decimal places, so JavaScript reads them exactly.
pub const max_units = 999_999_999_999_999

pub type Units = Int where -max_units <= it <= max_units

// It includes both ends.
pub data Span { low: Units, high: Units } where low <= high

pub fn Span.size(self) -> Int { @high - @low + 1 }

pub fn Span.has(self, number: Int) -> Bool { @low <= number <= @high }

pub fn Span.draw(self, dice: Dice, position: Int) -> Int {
  claim never panics
  claim @low <= result <= @high

  @low + dice.roll(position, @size())
}
