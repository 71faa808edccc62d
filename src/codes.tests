import ./counters
import ./samples { spelled }

// Each value's count comes from its bytes, so that a count that strays from its value is noticed.
fn count_for(text: Str) -> Int { text.bytes.sum(byte => Int(byte)) + 1 }

fn tally_of(texts: [Text]) -> Tally {
  var tally = Tally { values: Values(), counts: [] }
  for text in Set.of(texts) {
    tally.values.push(text)
    tally.counts.push(u32(count_for(text)))
  }

  tally
}

fn check_codes(columns: [List<Text>]) {
  var code_of = Map<Text, u32>(), value_of = Map<u32, Text>()
  (book, assigned) = assign(columns.map(texts => tally_of(texts)))
  expect assigned.size == columns.size
  for index, column in assigned {
    var found = Set<Text>()
    for position, code in column.codes.into_list() {
      value = spelled(book, code)
      expect code_of.get_or_insert(value, code) == code
      expect value_of.get_or_insert(code, value) == value
      expect column.count_at(position) == count_for(value)
      found.add(value)
    }

    expect found == Set.of(columns[index])
  }
}

test "values share a code exactly when they're spelled the same" (columns: List<List<Text>>) {
  check_codes(columns)
}

test "equal values share a code when there are enough to fill every shard" {
  check_codes([
    List.filled_by(1000, n => "{n}"),
    [],
    List.filled_by(1000, n => n.zero_pad(3)),
    List.filled_by(1000, n => (3 * n).zero_pad(9)),
    List.filled_by(1000, n => (2 * n).zero_pad(9)),
  ])
}

test "equal UUIDs and texts share a code when there are enough for several shards" {
  spell_uuid = each(true, false)
  check_codes(List.filled_by(3, column => List.filled_by(3000, n => {
    hex = (n * (column + 1)).hex(31)
    if spell_uuid { "a{hex}" } else { "{hex}!" }
  })))
}

test "values of every sort fit in as many codes as there are values, and no fewer" {
  texts: List<Text> = ["7", "007", "99999999", "a note", "123e4567e89b12d3a456426614174f0c"]
  var numbered = counters.Counter()
  samples.with_cells(["5", "7", "5000"], false, cells => numbered.add(cells, [], 0))
  tallies = [tally_of(texts), numbered.finish([])]
  expect assign(tallies, 7) fails TooManyValues {}

  (book, assigned) = assign(tallies, 8)
  all_codes = assigned.flat_map(column => column.codes.into_list())
  expect all_codes.all(code => code < 8) and Set.of(all_codes).size == 7
  expect all_codes.map(code => spelled(book, code)).sorted()
    == (texts + ["5", "7", "5000"]).sorted()
}
