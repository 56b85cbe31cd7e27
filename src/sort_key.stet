// Writes a record's values as bytes that `<` puts in the order that a query asked for.
import ./query { SortField }
import ./schema { RecordType }
import ./values { Value }

// One of the sort's fields. A choice has `option_ranks`, which says where each option comes in the
// order of their texts.
pub type Ordering { pub readonly by: SortField, option_ranks: List<Int>? }

pub fn Ordering.new(record_type: RecordType, by: SortField) -> Ordering {
  :choice(options) = by.column.notation(record_type) else return Ordering { by, option_ranks: none }
  sorted = options.sorted()
  Ordering { by, option_ranks: options.map(option => sorted.partition_point(it => it < option)) }
}

// Adds the field's value to the end of a key.
pub fn Ordering.write(self, value: Value, edit key: List<u8>) {
  start = key.size
  match value {
    :number(number) => {
      rank = if @option_ranks is some(ranks) { ranks[number] } else { number }
      key.put_be64(u64(i128(rank) - Int.min_value()))
    }
    :text(text) => {
      // UTF-8's bytes are in the order of its code points, and none is 0xff. Adding 1 to each
      // leaves 0 to mark the end, so that "an" comes before "ann" whatever follows it in the key.
      key.extend(text)
      for edit byte in key[start..] { byte += 1 }
      key.push(0)
    }
  }

  if @by.is_descending {
    for edit byte in key[start..] { byte = ~byte }
  }
}
