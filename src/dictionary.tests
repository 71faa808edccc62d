test "values get the numbers that a Map would give them" (values: List<List<u8>>) {
  var dictionary = Dictionary(), plain = Map<List<u8>, Int>()
  for value in values + values {
    if not plain.has(value) { plain.put(value, plain.size) }
    number = dictionary.number(value)
    expect plain.get(value) == Int(number)
    expect dictionary.values.at(number) == value
  }
}

test "leading zeros and trailing NULs make different values, at every size" {
  var dictionary = Dictionary()
  for size in 1..=12 {
    _ = dictionary.number("7".pad_start(size, '0'))
    _ = dictionary.number(List.filled(size - 1, u8(0)))
  }

  expect dictionary.values.count() == 24
}

test "long values whose hashes collide stay apart" {
  var dictionary = Dictionary()
  for _ in 0..2 {
    for n in 0..40 {
      expect dictionary.number_by("a long value {n}", hashed_bit) == n
    }
  }
}

test "numbers survive the table's growth" {
  var dictionary = Dictionary()
  for _ in 0..2 {
    for n in 0..5000 { expect dictionary.number("{n * 4001}") == n }
  }
}
