import ./samples { spelled }

// Each value's count is its size plus one, so that a count that strays from its value is noticed.
fn tally_of(texts: [Text]) -> Tally {
  var tally = Tally { values: Values(), counts: [] }
  for text in Set.of(texts) {
    tally.values.push(text)
    tally.counts.push(u32(text.size + 1))
  }

  tally
}

fn check_codes(columns: [List<Text>]) {
  var code_of = Map<Text, u32>(), value_of = Map<u32, Text>()
  (book, assigned) = assign(columns.map(texts => tally_of(texts)))
  expect assigned.size == columns.size
  for index, column in assigned {
    var found = Set<Text>()
    for position, code in column.codes.into_list() {
      value = spelled(book, code)
      expect code_of.get_or_insert(value, code) == code
      expect value_of.get_or_insert(code, value) == value
      expect column.count_at(position) == value.size + 1
      found.add(value)
    }

    expect found == Set.of(columns[index])
  }
}

test "values share a code exactly when they're spelled the same" (columns: List<List<Text>>) {
  check_codes(columns)
}

test "so do enough values to fill every shard" {
  check_codes([
    List.filled_by(1000, n => "{n}"),
    [],
    List.filled_by(1000, n => n.zero_pad(3)),
    List.filled_by(1000, n => (3 * n).zero_pad(9)),
    List.filled_by(1000, n => (2 * n).zero_pad(9)),
  ])
}

test "and enough UUIDs and texts for several shards" {
  spell_uuid = each(true, false)
  check_codes(List.filled_by(3, column => List.filled_by(3000, n => {
    hex = (n * (column + 1)).hex(31)
    if spell_uuid { "a{hex}" } else { "{hex}!" }
  })))
}
