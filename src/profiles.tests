fn values_of(texts: [Text]) -> Values {
  var values = Values()
  for text in texts { values.push(text) }
  values
}

fn kind_of_all(texts: [Text]) -> Kind {
  kind_of(Tally { values: values_of(texts), counts: texts.map(_ => u32(1)) })
}

fn kind_of_hundred(text: fn(Int) -> Text) -> Kind { kind_of_all(List.filled_by(100, text)) }

test "numbers are told apart by how closely they're packed" {
  expect kind_of_hundred(n => "{n}") == :small_numbers
  expect kind_of_hundred(n => "{10 * n}") == :small_numbers
  expect kind_of_hundred(n => "{50_000 + n}") == :sequence
  expect kind_of_hundred(n => n.zero_pad(5)) == :small_numbers
  expect kind_of_hundred(n => "{7919 * n}") == :identifiers
  expect kind_of_hundred(n => "C{n}") == :identifiers
}

fn kind_of_steps(first: Int, size: Size, step: Int = 1) -> Kind {
  kind_of_all(List.filled_by(size, i => "{first + i * step}"))
}

test kind_of_steps {
  // Of 50 numbers, 12 may be above 1,000, or below -1,000.
  963, 50, 1      => :small_numbers
  964, 50, 1      => :sequence
  -1012, 50, 1    => :small_numbers
  -1013, 50, 1    => :sequence
  1000, 1, 1      => :small_numbers
  1001, 1, 1      => :sequence

  // Of 200, 50 may be above 2,000.
  1851, 200, 1    => :small_numbers
  1852, 200, 1    => :sequence

  // The middle half of a sequence spans at most five times as many numbers as the column has.
  50_000, 102, 10 => :sequence
  50_000, 102, 11 => :identifiers
}

test "it takes a majority of text to make a counter distinctive" {
  expect kind_of_all(["1", "2", "n/a", "unknown"]) == :small_numbers
  expect kind_of_all(["1", "2", "n/a", "unknown", "ask"]) == :identifiers
}

test "a stray value doesn't disguise a counter" {
  stray = each("n/a", "999999999", "-9223372036854775808")
  expect kind_of_all(["1", "2", "3", stray]) == :small_numbers
}

test "any integers have a kind" (integers: List<Int>) {
  _ = kind_of_all(integers.map(integer => "{integer}"))
}

test "ranks are those of one sorted list" (loose: List<u8>, offsets: List<u8>, base: i8) {
  rising = offsets.map(offset => u32(offset)).sorted()
  listed = Rising.listed(rising)
  integers = Integers { loose: loose.map(n => Int(n)).sorted(), base, offsets: listed }
  for rank, expected in (integers.loose + rising.map(offset => Int(offset) + base)).sorted() {
    expect integers.at_rank(rank) == expected
  }
}

test "dates, times, amounts and flags are measurements" {
  expect is_measurement(each("2024-01-31", "2024-01-31T10:00:00Z", "1/2/2024 9:30", "31.01.2024"))
  expect is_measurement(each("09:30:00", "-12.50", "12,5", "TRUE", "09:30:00.123456"))
  expect kind_of_all(["false", "False"]) == :measurements
  expect not is_measurement(each("123:45", "1:2", "09:30:00.1234567"))
  expect not is_measurement(each("10.1.2.3", "123-45-6789", "12-345", "A1", "-"))
}

test "one duplicate is enough to rule out a key, but missing values aren't" {
  values = values_of(["a", "b"])
  expect Profile.of(Tally { values, counts: [1, 1] }, 2).uniqueness == :unique_key
  expect Profile.of(Tally { values, counts: [1, 1] }, 5).uniqueness == :unique_where_present
  expect not Profile.of(Tally { values, counts: [1, 2] }, 3).is_unique()
  expect not Profile.of(Tally { values: Values(), counts: [] }, 3).is_unique()
}
