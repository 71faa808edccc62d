import ./samples { near_misses, with_cells }

test "a time is read only from its own spelling, a cell at a time or a vector at a time" {
  example = each("2024-01-31 10:00", "2024-01-31T10:00:59Z", "2024-01-31 10:00:59.123456+01:00")
  is_quoted = each(false, true)
  stamp = Stamp.like(example, [example.bytes]) else panic("it's a time")
  values = near_misses(example) + ["x{example}x"]
  for value in values {
    if stamp.read(value) is some(word) { expect stamp.spell(word) == value.bytes }
  }

  var words = List<u64>(), misses = List<u32>()
  with_cells(values, is_quoted, cells => {
    misses = stamp.read_cells(cells, is_quoted, edit words)
  })

  expect words.size > 1 and words == values.filter_map(value => stamp.read(value))
  expect misses
    == List.filled_by(values.size, i => u32(i)).filter(i => stamp.read(values[i]) is none)
}

test "a pattern with too many digits keeps those that vary" {
  (first, second) = ("2024-01-31 10:00:59.123+00:00", "2019-12-01 23:59:00.456+00:00")
  stamp = Stamp.like(first, [first.bytes, second.bytes]) else panic("it's a time")
  expect stamp.read(second) is not none
}

test "words get a Map's counts" (drawn: List<u64>, period: u8) {
  words = drawn + List.filled_by(300, i => u64(i % (Int(period) + 1)))
  var plain = Map<u64, Int>()
  for word in words { plain.increment(word) }

  counted = count(words)
  expect (counted.singles + counted.others).sorted() == plain.keys().sorted()
  for word in counted.singles { expect plain.get(word) == 1 }
  for i, word in counted.others { expect plain.get(word) == Int(counted.counts[i]) }
}
