// A pattern for a text field, such as "{first_name} {last_name}" or "SKU-{digit*6}".
import error
import ./definition { max_records }
import ./dice { Dice }
import ./values { max_text_bytes }
import ./words { Vocabulary }

const max_slots = 100

// One word of the text. Literal text is a slot that has one word to pick from.
//
// The slots that are counted are the digits of a number, which is how a unique field tells its
// texts apart. A slot that was copied from another field has to match that field, so it isn't one.
data Slot { vocabulary: Vocabulary, dice: Dice, is_counted: Bool }

fn Slot.choices(self) -> [Text] { @vocabulary.words().all }

fn Slot.rolled_word(self, position: Int) -> Str {
  @choices()[@dice.roll(position, @choices().size)]
}

pub type Pattern { slots: List<Slot> }

// `field_named` finds an earlier field's pattern, for a placeholder such as {@first_name}. That
// takes the field's slots along with their dice, so both fields pick the same words.
pub fn Pattern.parse(source: Str, dice: Dice, field_named: fn(Str) -> Pattern?) -> Pattern {
  // It counts every text that the source allows, or else more than any type has records.
  claim if succeeds {
    capped(result.text_count()) == capped(possible_texts(source.bytes))
  }

  var slots = List<Slot>(), rest = source
  while not rest.is_empty() {
    invariant capped(texts_in(slots) * possible_texts(rest.bytes))
      == capped(possible_texts(source.bytes))

    spec before = texts_in(slots)
    if rest.strip_prefix("\{\{") is some(after) {
      add_slot(edit slots, Vocabulary.of_literal("\{"), dice)
      rest = after
      proof capping_early_changes_nothing(texts_in(slots), before, possible_texts(rest.bytes))
    } else if rest.strip_prefix("\{") is some(opened) {
      (placeholder, after) = opened.cut('}')
      rest = after else fail error.bad_request("a placeholder isn't closed")
      add_placeholder(edit slots, placeholder, dice, field_named)
      proof capping_early_changes_nothing(
        texts_in(slots),
        before * placeholder_texts(placeholder.bytes),
        possible_texts(rest.bytes),
      )
    } else {
      end = rest.find_or_end('{')
      add_slot(edit slots, Vocabulary.of_literal(rest[..end]), dice)
      rest = rest[end..]
      proof capping_early_changes_nothing(texts_in(slots), before, possible_texts(rest.bytes))
    }

    error.check(slots.size <= max_slots, "a pattern may have at most {max_slots} parts")
    error.check(
      slots.sum(slot => slot.vocabulary.words().longest_size) <= max_text_bytes,
      "a pattern's text may be at most {max_text_bytes} bytes long",
    )
  }

  Pattern { slots }
}

fn add_slot(edit slots: List<Slot>, vocabulary: Vocabulary, dice: Dice) {
  claim capped(texts_in(slots)) == capped(texts_in(old slots) * vocabulary.words().all.size)

  // Once there are more texts than any type has records, further slots needn't be counted.
  is_counted = count_texts(slots) <= max_records
  slots.push(Slot { vocabulary, dice: dice.numbered(slots.size), is_counted })
  proof texts_multiply(old slots, slots[slots.size - 1..])
}

fn count_texts(slots: [Slot]) -> Int {
  claim result == texts_in(slots)

  var count = 1
  for slot in reverse slots {
    if slot.is_counted { count *= slot.choices().size }
  }

  count
}

// A placeholder is `list`, `list*count` or `@field`, and may end in `|lower`.
fn add_placeholder(
  edit slots: List<Slot>,
  placeholder: Str,
  dice: Dice,
  field_named: fn(Str) -> Pattern?,
) {
  claim if succeeds {
    capped(texts_in(slots)) == capped(texts_in(old slots) * placeholder_texts(placeholder.bytes))
  }

  first = slots.size
  (subject, modifier) = placeholder.cut('|')
  if subject.strip_prefix("@") is some(name) {
    copied = field_named(name)
      else fail error.bad_request("@ has to name an earlier text field that isn't unique")
    slots.append(copied.slots.map(slot => Slot { ..slot, is_counted: false }))
    proof texts_multiply(old slots, slots[first..])
    proof uncounted_slots_add_nothing(slots[first..])
  } else {
    (name, times) = subject.cut('*')
    vocabulary =
      Vocabulary.named(name) else fail error.bad_request("a placeholder names no word list")
    count = (times else "1").to_int()
    if count is not some(n) or not 1 <= n <= max_slots {
      fail error.bad_request("* takes a number from 1 to {max_slots}")
    }

    spec size = vocabulary.words().all.size
    for done in 0..n {
      invariant capped(texts_in(slots)) == capped(texts_in(old slots) * size.power(done))

      proof capping_early_changes_nothing(
        texts_in(slots),
        texts_in(old slots) * size.power(done),
        size,
      )

      add_slot(edit slots, vocabulary, dice)
    }
  }

  if modifier is some(word) {
    error.check(word == "lower", "only lower may follow a |")
    spec written = slots
    for edit slot in slots[first..] { slot.vocabulary = slot.vocabulary.lowered() }
    proof same_bases_same_texts(written, slots)
  }
}

pub fn Pattern.text_at(self, position: Int) -> Text {
  claim result.bytes == @rolled_text(position)

  var text = ""
  for slot in @slots { text.add(slot.rolled_word(position)) }
  text
}

// How many texts `numbered_text` can tell apart.
pub fn Pattern.size(self) -> Int {
  claim result == @text_count()

  count_texts(@slots)
}

// Like `text_at`, but the counted slots spell out `number`.
pub fn Pattern.numbered_text(self, number: Int, position: Int) -> Text {
  require 0 <= number < @size()
  claim result.bytes == @spelling(number, position)

  var text = "", rest = number
  for at, slot in @slots {
    invariant text.bytes + spelled(@slots[at..], rest, position) == @spelling(number, position)

    if slot.is_counted {
      text.add(slot.choices()[rest % slot.choices().size])
      rest /= slot.choices().size
    } else {
      text.add(slot.rolled_word(position))
    }
  }

  text
}

// Undoes `numbered_text`. Returns none if the text doesn't follow the pattern.
pub fn Pattern.number_of(self, text: Str) -> Int? {
  claim result == @reading(text.bytes)

  var number = 0, scale = 1, rest = text
  for at, slot in @slots {
    invariant match read_back(@slots[at..], rest.bytes) {
      some(later) => @reading(text.bytes) is some(whole) and whole == number + scale * later
      none => @reading(text.bytes) is none
    }

    digit = try slot.choices().find_where(word => rest.starts_with(word))
    rest = rest[slot.choices()[digit].size..]
    if slot.is_counted {
      number += digit * scale
      scale *= slot.choices().size
    }
  }

  if rest.is_empty() { number } else { none }
}

// How many texts a pattern allows, going by its source alone, and not by the slots that it's given.
pub spec fn possible_texts(source: [u8]) -> Int {
  decreases source.size
  claim result >= 1

  if source.is_empty() { return 1 }
  if source.starts_with("\{\{") { return possible_texts(source[2..]) }
  if source[0] != '{' { return possible_texts(source[source.find_or_end('{')..]) }
  (placeholder, after) = source[1..].cut('}')
  rest = after else return 1
  placeholder_texts(placeholder) * possible_texts(rest)
}

// What's repeated from another field adds none, and `|lower` takes none away.
spec fn placeholder_texts(placeholder: [u8]) -> Int {
  claim result >= 1

  (subject, _) = placeholder.cut('|')
  if subject.starts_with("@") { return 1 }
  (name, times) = subject.cut('*')
  count = if times is some(digits) { parsed_int(digits) else 0 } else { 1 }
  words.list_size(name).power(max(count, 0))
}

// All counts above `max_records` are as good as each other.
pub spec fn capped(count: Int) -> Int { min(count, max_records + 1) }

pub spec fn Pattern.reading(self, text: [u8]) -> Int? { read_back(@slots, text) }

spec fn read_back(slots: [Slot], text: [u8]) -> Int? {
  if slots.is_empty() {
    return if text.is_empty() { 0 } else { none }
  }

  digit = try slots[0].choices().find_where(word => text.starts_with(word))
  later = try read_back(slots[1..], text[slots[0].choices()[digit].size..])
  if slots[0].is_counted { digit + slots[0].choices().size * later } else { later }
}

pub spec fn Pattern.text_count(self) -> Int { texts_in(@slots) }

pub spec fn Pattern.spelling(self, number: Int, position: Int) -> [u8] {
  spelled(@slots, number, position)
}

pub spec fn Pattern.rolled_text(self, position: Int) -> [u8] {
  @slots.flat_map(slot => slot.choices()[slot.dice.roll(position, slot.choices().size)].bytes)
}

spec fn base_of(slot: Slot) -> Int {
  if slot.is_counted { slot.choices().size } else { 1 }
}

spec fn texts_in(slots: [Slot]) -> Int {
  claim result >= 1

  if slots.is_empty() { 1 } else { base_of(slots[0]) * texts_in(slots[1..]) }
}

spec fn digit_of(slot: Slot, number: Int, position: Int) -> Int {
  claim 0 <= result < slot.choices().size

  if slot.is_counted {
    number.floor_mod(slot.choices().size)
  } else {
    slot.dice.roll(position, slot.choices().size)
  }
}

spec fn spelled(slots: [Slot], number: Int, position: Int) -> [u8] {
  if slots.is_empty() { return [] }
  word = slots[0].choices()[digit_of(slots[0], number, position)]
  word.bytes + spelled(slots[1..], number / base_of(slots[0]), position)
}

pub proof fn a_spelling_reads_back(pattern: Pattern, number: Int, position: Int) {
  require 0 <= number < pattern.text_count()
  claim pattern.reading(pattern.spelling(number, position)) == number

  slots_read_back(pattern.slots, number, position)
}

proof fn slots_read_back(slots: [Slot], number: Int, position: Int) {
  require 0 <= number < texts_in(slots)
  claim read_back(slots, spelled(slots, number, position)) == number

  if not slots.is_empty() {
    rest = number / base_of(slots[0])

    // No word begins another, so the reader finds the word that was written.
    words.only_its_first_word_begins_a_text(
      slots[0].vocabulary.words(),
      digit_of(slots[0], number, position),
      spelled(slots[1..], rest, position),
    )

    slots_read_back(slots[1..], rest, position)
  }
}

proof fn capping_early_changes_nothing(a: Int, b: Int, factor: Int) {
  require capped(a) == capped(b), factor >= 1
  claim capped(a * factor) == capped(b * factor)
}

proof fn texts_multiply(first: [Slot], second: [Slot]) {
  claim texts_in(first + second) == texts_in(first) * texts_in(second)

  if not first.is_empty() { texts_multiply(first[1..], second) }
}

proof fn uncounted_slots_add_nothing(slots: [Slot]) {
  require every slot in slots { not slot.is_counted }
  claim texts_in(slots) == 1
}

proof fn same_bases_same_texts(a: [Slot], b: [Slot]) {
  require a.size == b.size, every i in 0..a.size { base_of(a[i]) == base_of(b[i]) }
  claim texts_in(a) == texts_in(b)

  if not a.is_empty() { same_bases_same_texts(a[1..], b[1..]) }
}
