// Counts one column's values, a batch of rows at a time.
//
// The first values choose a pattern, such as "INV- and four digits". Those that fit it are counted
// as numbers, and the rest in a dictionary. So a poor choice costs time, but changes no count.
import ./dictionary { Dictionary, Values }
import ./grids { Cells }
import ./labels
import ./numbers { NumberCounter }
import ./numerals { Numeral }
import ./pairs { Pair, PairCounter }
import ./stamps { Stamp }
import ./tallies { Tally }
import ./uuids { Form }

const sample_size = 16

// How many of the sample's values get to suggest patterns.
const suggestion_count = 4

// The guess at a table's rows isn't trusted for more than this.
const max_reserved_stamps = 1 << 22

type Pattern =
  | plain
  | labels(PairCounter)
  | numerals(Numeral, NumberCounter)
  | stamps(Stamp, List<u64>)
  | uuids(Form, PairCounter)

pub type Counter {
  pattern: Pattern? = none,  // It's chosen in the first batch that has a value.
  is_quoted: Bool = false,   // whether most cells are
  review_at: Size,           // the number of stamps at which to see if they repeat
  seen: Dictionary,
}

pub fn Counter.new(review_at: Size = 1 << 17) -> Counter {
  Counter { review_at, seen: Dictionary() }
}

// A cell is missing if, without its padding, it's empty or is in `missing`. `expected_rows` is a
// guess at the size of the whole table.
pub fn Counter.add(edit self, cells: Cells, missing: [Text], expected_rows: Size) {
  if @pattern is none { @choose_pattern(cells, missing, expected_rows) }
  edit pattern = @pattern else return
  misses = pattern.add_cells(cells, @is_quoted)
  var others = Values()
  for row in misses {
    others.push_if(
      (edit bytes) => cells.span(row).append_value(cells.text, edit bytes),
      value => not is_missing(value, missing) and not pattern.add(value),
    )
  }

  @seen.add_all(others)
  @review_stamps()
}

pub fn Counter.add_value(edit self, value: [u8], missing: [Text]) {
  if is_missing(value, missing) { return }

  // A pattern can't be chosen once values that might fit it are in the dictionary.
  if @pattern is none { @pattern = Pattern.plain }
  if edit @pattern is some(pattern) and pattern.add(value) { return }
  @seen.add(value, 1)
}

// Stamps take memory for every row, so a long column that repeats them changes to the dictionary.
fn Counter.review_stamps(edit self) {
  some(:stamps(stamp, words)) = @pattern else return
  if words.size < @review_at { return }
  @review_at = 8 * words.size
  if not stamps.are_repetitive(words) { return }

  var spelled = Tally { ..Tally(), packed: :stamps(stamp, stamps.count(words)) }
  spelled.unpack_measurements()
  for i, times in spelled.counts { @seen.add(spelled.values.at(i), times) }
  @pattern = Pattern.plain
}

pub fn Counter.finish(take self, missing: [Text]) -> Tally {
  (values, counts) = @seen.finish()
  var tally = Tally { values, counts }
  match take @pattern {
    none | some(:plain) => {}
    some(:labels(counter)) => {
      counted = counter.finish()
      for i, pair in counted.pairs {
        value = labels.spell(pair)
        if not is_missing(value, missing) { tally.push(value, counted.counts.get(i) else 1) }
      }
    }
    some(:numerals(numeral, counter)) => tally.packed = :numerals(numeral, counter.finish())
    some(:stamps(stamp, words)) => tally.packed = :stamps(stamp, stamps.count(words))
    some(:uuids(form, counter)) => tally.packed = :uuids(form, counter.finish())
  }

  tally
}

// What may surround a missing value.
pub const padding = ascii_set(" \t")

pub inline fn is_missing(value: [u8], missing: [Text]) -> Bool {
  bare = value.trim_chars(padding)
  bare.is_empty() or missing.any(marker => marker.bytes == bare)
}

fn Counter.choose_pattern(edit self, cells: Cells, missing: [Text], expected_rows: Size) {
  var sample = List<List<u8>>(), quoted_count = 0
  for row in 0..cells.rows {
    cells.with_value(row, value => {
      if is_missing(value, missing) { return }
      sample.push(value)
      quoted_count += Int(cells.text[cells.span(row).start] == '"')
    })

    if sample.size == sample_size { break }
  }

  if sample.is_empty() { return }
  @is_quoted = 2 * quoted_count > sample.size
  @pattern = best_pattern(sample, missing, expected_rows)
  if edit @pattern is some(:stamps(_, words)) {
    words.reserve_exact(min(expected_rows, max_reserved_stamps))
  }
}

// A pattern has to fit most of the sample, and mustn't fit a missing value. Labels are the last
// resort. They may be missing values, which `finish` leaves out.
fn best_pattern(sample: [List<u8>], missing: [Text], expected_rows: Size) -> Pattern {
  var best = Pattern.plain, most_fitted = sample.size / 2
  for value in sample.first_items(suggestion_count) {
    pattern = Pattern.like(value, sample, expected_rows) else continue
    example = sample.first_where(other => pattern.fits(other)) else continue
    fitted = sample.count(other => pattern.fits(other))

    // All the values that fit a pattern have the same padding.
    fits_missing = missing.any(marker => pattern.fits(padded_like(example, marker)))
    if fitted > most_fitted and not fits_missing { (best, most_fitted) = (pattern, fitted) }

    if most_fitted == sample.size { break }
  }

  are_short = 2 * sample.count(value => labels.read(value) is not none) > sample.size
  if best is :plain and are_short { :labels(PairCounter(expected_rows)) } else { best }
}

fn padded_like(example: [u8], marker: Str) -> List<u8> {
  start = example.skip(0, padding)
  concat([example[..start], marker.bytes, example[start + example.trim_chars(padding).size..]])
}

fn Pattern.like(value: [u8], sample: [List<u8>], expected_rows: Size) -> Pattern? {
  if Form.of(value) is some(form) { return Pattern.uuids(form, PairCounter(expected_rows)) }
  if Stamp.like(value, sample) is some(stamp) { return Pattern.stamps(stamp, []) }
  Numeral.like(value).map(numeral => Pattern.numerals(numeral, NumberCounter()))
}

fn Pattern.fits(self, value: [u8]) -> Bool {
  match self {
    :plain => false
    :labels(_) => labels.read(value) is not none
    :numerals(numeral, _) => numeral.read(value) is not none
    :stamps(stamp, _) => stamp.read(value) is not none
    :uuids(form, _) => form.read(value) is not none
  }
}

// Counts the value if it fits, and returns whether it did.
inline fn Pattern.add(edit self, value: [u8]) -> Bool {
  match edit self {
    :plain => return false
    :labels(counter) => counter.add_all([labels.read(value) else return false])
    :numerals(numeral, counter) => counter.pending.push(numeral.read(value) else return false)
    :stamps(stamp, words) => words.push(stamp.read(value) else return false)
    :uuids(form, counter) => counter.add_all([form.read(value) else return false])
  }

  true
}

// Counts the cells that plainly fit, and returns the rows that need a closer look.
fn Pattern.add_cells(edit self, cells: Cells, is_quoted: Bool) -> List<u32> {
  var batch = List<Pair>()
  match edit self {
    :plain => cells.filled_rows()
    :stamps(stamp, words) => stamp.read_cells(cells, is_quoted, edit words)
    :numerals(numeral, counter) => {
      misses = numeral.read_cells(cells, is_quoted, edit counter.pending)
      counter.settle()
      misses
    }
    :labels(counter) => {
      misses = labels.read_cells(cells, is_quoted, edit batch)
      counter.add_all(batch)
      misses
    }
    :uuids(form, counter) => {
      misses = form.read_cells(cells, is_quoted, edit batch)
      counter.add_all(batch)
      misses
    }
  }
}
