type Piece = digit | letter | color | name | lower_city | dash | copied | token

table source_of(piece: Piece) -> Str {
  :digit      => `{digit}`
  :letter     => `{letter}`
  :color      => `{color}`
  :name       => `{last_name}`
  :lower_city => `{city|lower}`
  :dash       => "-"
  :copied     => `{@other}`
  :token      => `{hex*12}`
}

fn pattern_of(source: Str) -> Pattern {
  other = Pattern.parse(`{first_name}`, Dice(1), _ => none)
  Pattern.parse(source, Dice(2), _ => other)
}

test "a text leads back to the one record that has it" (seed: Int, pieces: [Piece; 5]) {
  pattern = pattern_of(pieces.map(piece => source_of(piece)).join(""))
  count = min(pattern.size(), 100)
  unique = Unique(:texts(pattern), count, Dice(seed))
  for position in 0..count {
    expect unique.position_of(unique.value_at(position)) == position
  }
}

test "a number that no record has is free" {
  unique = Unique(:numbers(Span { low: -5, high: 5 }), 4, Dice(1))
  taken = List.filled_by(4, position => unique.value_at(position))
  for number in -7..=7 {
    expect unique.position_of(:number(number)) == taken.find(:number(number))
  }
}

test "a text that's only like a record's is free" {
  unique = Unique(:texts(pattern_of(`{@other}-{digit}`)), 10, Dice(1))
  :text(taken) = unique.value_at(3) else panic("it's text")
  other_name = if taken.starts_with("Zoe") { "Uma" } else { "Zoe" }
  for text in ["", taken + "0", copy taken[1..], other_name + taken.last_bytes(2)] {
    expect unique.position_of(:text(text)) is none
  }
}
