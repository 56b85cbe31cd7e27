import fnv

test "no word list has changed since it was released" {
  released = lists[..12].map(list => list.name + ":" + list.written.all.join(","))
  expect fnv.hash_64(released.join(";")) == 15655553161516719233
}
