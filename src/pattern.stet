// A pattern for a text field, such as "{first_name} {last_name}" or "SKU-{digit*6}".
import error
import ./definition { max_records }
import ./dice { Dice }
import ./values { max_text_bytes }
import ./words { Vocabulary }

const max_slots = 100

// One word of the text. Literal text is a slot that has one word to pick from.
//
// The slots that are counted are the digits of a number, which is how a unique field tells its
// texts apart. A slot that was copied from another field has to match that field, so it isn't one.
data Slot { vocabulary: Vocabulary, dice: Dice, is_counted: Bool }

fn Slot.choices(self) -> [Text] { @vocabulary.words().all }

fn Slot.rolled_word(self, position: Int) -> Str {
  @choices()[@dice.roll(position, @choices().size)]
}

pub type Pattern { slots: List<Slot> }

// `field_named` finds an earlier field's pattern, for a placeholder such as {@first_name}. That
// takes the field's slots along with their dice, so both fields pick the same words.
pub fn Pattern.parse(source: Str, dice: Dice, field_named: fn(Str) -> Pattern?) -> Pattern {
  var slots = List<Slot>(), rest = source
  while not rest.is_empty() {
    if rest.strip_prefix("\{\{") is some(after) {
      add_slot(edit slots, Vocabulary.of_literal("\{"), dice)
      rest = after
    } else if rest.strip_prefix("\{") is some(opened) {
      (placeholder, after) = opened.cut('}')
      rest = after else fail error.bad_request("a placeholder isn't closed")
      add_placeholder(edit slots, placeholder, dice, field_named)
    } else {
      end = rest.find_or_end('{')
      add_slot(edit slots, Vocabulary.of_literal(rest[..end]), dice)
      rest = rest[end..]
    }

    error.check(slots.size <= max_slots, "a pattern may have at most {max_slots} parts")
    error.check(
      slots.sum(slot => slot.vocabulary.words().longest_size) <= max_text_bytes,
      "a pattern's text may be at most {max_text_bytes} bytes long",
    )
  }

  Pattern { slots }
}

fn add_slot(edit slots: List<Slot>, vocabulary: Vocabulary, dice: Dice) {
  // Once there are more texts than any type has records, further slots needn't be counted.
  is_counted = count_texts(slots) <= max_records
  slots.push(Slot { vocabulary, dice: dice.numbered(slots.size), is_counted })
}

fn count_texts(slots: [Slot]) -> Int {
  var count = 1
  for slot in slots {
    if slot.is_counted { count *= slot.choices().size }
  }

  count
}

// A placeholder is `list`, `list*count` or `@field`, and may end in `|lower`.
fn add_placeholder(
  edit slots: List<Slot>,
  placeholder: Str,
  dice: Dice,
  field_named: fn(Str) -> Pattern?,
) {
  first = slots.size
  (subject, modifier) = placeholder.cut('|')
  if subject.strip_prefix("@") is some(name) {
    copied = field_named(name)
      else fail error.bad_request("@ has to name an earlier text field that isn't unique")
    slots.append(copied.slots.map(slot => Slot { ..slot, is_counted: false }))
  } else {
    (name, times) = subject.cut('*')
    vocabulary =
      Vocabulary.named(name) else fail error.bad_request("a placeholder names no word list")
    count = (times else "1").to_int()
    if count is not some(n) or not 1 <= n <= max_slots {
      fail error.bad_request("* takes a number from 1 to {max_slots}")
    }

    for _ in 0..n { add_slot(edit slots, vocabulary, dice) }
  }

  if modifier is some(word) {
    error.check(word == "lower", "only lower may follow a |")
    for edit slot in slots[first..] { slot.vocabulary = slot.vocabulary.lowered() }
  }
}

pub fn Pattern.text_at(self, position: Int) -> Text {
  var text = ""
  for slot in @slots { text.add(slot.rolled_word(position)) }
  text
}

// How many texts `numbered_text` can tell apart.
pub fn Pattern.size(self) -> Int { count_texts(@slots) }

// Like `text_at`, but the counted slots spell out `number`.
pub fn Pattern.numbered_text(self, number: Int, position: Int) -> Text {
  require 0 <= number < @size()

  var text = "", rest = number
  for slot in @slots {
    if slot.is_counted {
      text.add(slot.choices()[rest % slot.choices().size])
      rest /= slot.choices().size
    } else {
      text.add(slot.rolled_word(position))
    }
  }

  text
}

// Undoes `numbered_text`. Returns none if the text doesn't follow the pattern.
pub fn Pattern.number_of(self, text: Str) -> Int? {
  var number = 0, scale = 1, rest = text
  for slot in @slots {
    digit = try slot.choices().find_where(word => rest.starts_with(word))
    rest = rest[slot.choices()[digit].size..]
    if slot.is_counted {
      number += digit * scale
      scale *= slot.choices().size
    }
  }

  if rest.is_empty() { number } else { none }
}
