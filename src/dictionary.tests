fn check_counts(dictionary: Dictionary, added: [List<u8>]) {
  var plain = Map<List<u8>, Int>()
  for value in added { plain.increment(value) }
  expect List.filled_by(dictionary.values.count(), i => copy dictionary.values.at(i))
    == plain.keys()
  expect dictionary.counts.map(count => Int(count)) == plain.values()
}

// Adds each value twice: once by itself, and once in a batch.
fn check_adding(values: List<List<u8>>) {
  var dictionary = Dictionary(), batch = Values()
  for value in values {
    dictionary.add(value, 1)
    batch.push(value)
  }

  dictionary.add_all(batch)
  check_counts(dictionary, values + values)
}

test "values get the order and counts that a Map would give them" (values: List<List<u8>>) {
  check_adding(values)
}

test "leading zeros and trailing NULs make different values, at every size" {
  check_adding(
    List.filled_by(40, size => "7".pad_start(size + 1, '0').into_bytes())
      + List.filled_by(40, size => List.filled(size, u8(0)))
  )
}

test "values whose hashes collide stay apart" {
  values = List.filled_by(80, n => "a long value {n % 40}".into_bytes())
  var dictionary = Dictionary()
  for value in values { dictionary.add_hashed(value, 0, 1) }
  check_counts(dictionary, values)
}

test "counts survive the table's growth" {
  check_adding(List.filled_by(5000, n => "{n * 4001}".into_bytes()))
}
