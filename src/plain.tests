// The plain version of reading, counting and joining, which the fast code is compared with. It
// keeps each column as a Map from a value to its count.
import ./cells { Span }
import ./orphans { Orphan }
import ./overlap { Overlap }
import ./profiles { Kind, Profile }

pub data PlainColumn { rows: Size, counts: Map<List<u8>, Int> }

// The text has to be separated by commas, and end with a line feed.
pub fn columns_of(text: [u8], missing: [Text]) -> List<PlainColumn> {
  var spans = List<Span>()
  body = text[cells.split(text, ',', none, edit spans)..]
  width = spans.size
  _ = cells.split(body, ',', width, edit spans)

  var columns = List.filled(width, PlainColumn { rows: spans.size / width, counts: Map() })
  for index, span in spans {
    span.with_value(body, value => {
      if not ([""] + missing).any(marker => stripped(marker) == stripped(value)) {
        columns[index % width].counts.increment(value)
      }
    })
  }

  columns
}

fn stripped(text: [u8]) -> [u8] {
  var rest = text
  while rest.first() is some(' ' | '\t') { rest = rest[1..] }
  while rest.last() is some(' ' | '\t') { rest = rest[..rest.size - 1] }
  rest
}

pub fn PlainColumn.profile(self) -> Profile {
  missing_rows = @rows - @counts.values().sum()
  Profile {
    rows: @rows,
    missing_rows,
    distinct_values: @counts.size,
    uniqueness: if @counts.values().any(count => count > 1) {
      :has_duplicates
    } else if missing_rows > 0 {
      :unique_where_present
    } else {
      :unique_key
    },
    kind: kind_of(@counts.keys().map(value => copy value.trim())),
  }
}

fn kind_of(values: [List<u8>]) -> Kind {
  integers = values.filter_map(value => value.to_int()).sorted()
  measurements = values.count(value => value.to_int() is none and profiles.is_measurement(value))
  if 2 * (integers.size + measurements) < values.size { return :identifiers }
  if measurements >= integers.size { return :measurements }

  low = i128(integers[integers.size / 4])
  high = i128(integers[(3 * integers.size - 1) / 4])
  packed_range = i128(10 * integers.size)
  if max(-low, high) <= max(packed_range, 1000) { return :small_numbers }
  if 2 * (high - low) <= packed_range { :sequence } else { :identifiers }
}

pub fn PlainColumn.overlap(self, right: PlainColumn) -> Overlap {
  var total = Overlap {}
  for value, count in @counts {
    partners = right.counts.get(value) else continue
    total.shared_values += 1
    total.left_rows += count
    total.right_rows += partners
    total.join_rows += count * partners
  }

  total
}

pub fn PlainColumn.orphans(self, target: PlainColumn, limit: Size) -> List<Orphan> {
  @counts.entry_list()
    .filter(entry => not target.counts.has(entry.key))
    .sorted_by(entry => (-entry.value, entry.key[..]))
    .first_items(limit)
    .map(entry => Orphan { value: entry.key.utf8_lossy(), rows: entry.value })
}
