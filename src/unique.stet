// The values of a unique field. Its possible values are numbered and shuffled, and each record
// takes the one at its own position, so no record has to know about any other.
import error
import ./dice { Dice }
import ./pattern { Pattern }
import ./shuffle { Shuffle }
import ./span { Span }
import ./values { Value }

// The possible values.
pub type Pool = numbers(Span) | texts(Pattern)

fn Pool.size(self) -> Int {
  claim result == @value_count()

  match self {
    :numbers(span) => span.size()
    :texts(pattern) => pattern.size()
  }
}

fn Pool.number_of(self, value: Value) -> Int? {
  match (self, value) {
    (:numbers(span), :number(number)) if span.has(number) => number - span.low
    (:texts(pattern), :text(text)) => pattern.number_of(text)
    else => none
  }
}

pub type Unique { pub readonly pool: Pool, pub readonly count: Size, shuffle: Shuffle }
  claim @shuffle.size == @pool.value_count() and @count <= @shuffle.size

// Fails unless the pool has a value for each of `count` records.
pub fn Unique.new(take pool: Pool, count: Size, dice: Dice) -> Unique {
  claim fails == ((old pool).value_count() < count)
  claim if succeeds { result.count == count and result.pool == old pool }

  size = pool.size()
  error.check(
    size >= count,
    "it's unique, but has only {size} possible values for {count} records",
    code: "too_few_values",
  )

  Unique { pool, count, shuffle: Shuffle { size, dice: dice.named("unique") } }
}

pub fn Unique.value_at(self, position: Int) -> Value {
  require 0 <= position < @count
  claim if @pool is :numbers(span) { result is :number(n) and span.low <= n <= span.high }
  claim @gives(position, result)

  number = @shuffle.forward(position)
  match @pool {
    :numbers(span) => :number(span.low + number)
    :texts(pattern) => :text(pattern.numbered_text(number, position))
  }
}

// Returns the position of the one record that was generated with this value, if there is one.
pub fn Unique.position_of(self, value: Value) -> Int? {
  claim if result is some(position) { 0 <= position < @count and @gives(position, value) }

  // It misses no record, which is what stops an edit from taking a generated one's value.
  claim every position in 0..@count {
    if @gives(position, value) { result == position }
  } by {
    a_value_has_its_number(self, position, value)
  }

  position = @shuffle.backward(try @pool.number_of(value))

  // A text may have the right number, and still differ in a slot that isn't counted.
  if position < @count and @value_at(position) == value { position } else { none }
}

// Whether this is the value of the record at this position.
pub spec fn Unique.gives(self, position: Int, value: Value) -> Bool {
  match (@pool, value) {
    (:numbers(_), :number(number)) => number == @number_at(position)
    (:texts(pattern), :text(text)) =>
      text.bytes == pattern.spelling(@shuffle.place_of(position), position)
    else => false
  }
}

pub spec fn Unique.number_at(self, position: Int) -> Int {
  if @pool is :numbers(span) { span.low + @shuffle.place_of(position) } else { 0 }
}

pub spec fn Pool.value_count(self) -> Int {
  match self {
    :numbers(span) => span.high - span.low + 1
    :texts(pattern) => pattern.text_count()
  }
}

proof fn a_value_has_its_number(unique: Unique, position: Int, value: Value) {
  require 0 <= position < unique.count, unique.gives(position, value)
  claim 0 <= unique.shuffle.place_of(position) < unique.shuffle.size
  claim unique.shuffle.backward(unique.shuffle.forward(position)) == position
  claim if (unique.pool, value) is (:texts(texts), :text(text)) {
    texts.reading(text.bytes) == unique.shuffle.place_of(position)
  }

  number = unique.shuffle.forward(position)
  shuffle.no_place_is_shared(unique.shuffle, position, unique.shuffle.backward(number))
  if unique.pool is :texts(texts) { pattern.a_spelling_reads_back(texts, number, position) }
}

pub proof fn no_value_is_given_twice(unique: Unique, a: Int, b: Int, value: Value) {
  require 0 <= a < unique.count, 0 <= b < unique.count
  require unique.gives(a, value), unique.gives(b, value)
  claim a == b

  a_value_has_its_number(unique, a, value)
  a_value_has_its_number(unique, b, value)
}
