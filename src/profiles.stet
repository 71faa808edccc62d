// What a column is like, taken by itself.
import sorted/numbers
import ./rising { Rising }
import ./tallies { Tally }

// What most of a column's values look like. The earlier the case, the more easily they match by
// chance.
pub type Kind =
  | small_numbers  // counters from near zero, padded or not, quantities and ratings
  | measurements   // dates, times, amounts and yes-or-no flags
  | sequence       // closely packed numbers that start far from zero
  | identifiers    // text, and numbers that are spread thinly

// Whether such values are too common to link two columns whose names don't.
pub fn Kind.needs_names(self) -> Bool { self is :small_numbers | :measurements }

pub type Uniqueness = unique_key | unique_where_present | has_duplicates

pub data Profile {
  rows: Size,
  missing_rows: Size,
  distinct_values: Size,
  uniqueness: Uniqueness,
  kind: Kind,
}

pub fn Profile.of(tally: Tally, rows: Size) -> Profile {
  claim (result.uniqueness is :has_duplicates)
    == (any count in tally.counts { count > 1 } or any count in tally.packed.counts() { count > 1 })

  distinct_values = tally.distinct_values()
  missing_rows = rows - distinct_values - repeats(tally.counts) - repeats(tally.packed.counts())
  has_duplicates =
    tally.counts.any(count => count > 1) or tally.packed.counts().any(count => count > 1)
  Profile {
    rows,
    missing_rows,
    distinct_values,
    uniqueness: uniqueness(has_duplicates, missing_rows > 0),
    kind: kind_of(tally),
  }
}

simd fn repeats(counts: [u32]) -> Int { counts.sum(count => Int(count)) - counts.size }

table uniqueness(has_duplicates: Bool, has_missing: Bool) -> Uniqueness {
  true  | _     => :has_duplicates
  false | true  => :unique_where_present
  false | false => :unique_key
}

// Missing values don't match each other, so several of them aren't duplicates.
pub fn Profile.is_unique(self) -> Bool {
  @distinct_values > 0 and @uniqueness is not :has_duplicates
}

// The rows that repeat a value from an earlier row.
pub fn Profile.duplicate_rows(self) -> Int { @rows - @missing_rows - @distinct_values }

// Whether it has few enough duplicates to be a key that has been damaged.
pub fn Profile.is_nearly_unique(self) -> Bool { 10 * @duplicate_rows() <= @distinct_values }

// This goes by the majority and by quartiles, so that a stray "n/a" or 999999 can't make a counter
// look distinctive.
fn kind_of(tally: Tally) -> Kind {
  var integers = Integers {}, measurements = 0
  for index in 0..tally.values.count() {
    value = tally.values.at(index)
    if is_plainly_text(value) { continue }
    if value.to_int() is some(integer) {
      integers.loose.push(integer)
    } else if is_measurement(value) {
      measurements += 1
    }
  }

  match tally.packed {
    :nothing => {}
    :uuids(_, _) => {}
    :stamps(_, counted) => measurements += counted.singles.size + counted.others.size
    :numerals(numeral, counted) => if numeral.base() is some(base) {
      (integers.base, integers.offsets) = (base, counted.numbers)
    } else if numeral.decimals > 0 {
      measurements += counted.numbers.size()
    }
  }

  integer_count = integers.loose.size + integers.offsets.size()
  if 2 * (integer_count + measurements) < tally.distinct_values() { return :identifiers }
  if measurements >= integer_count { return :measurements }

  numbers.sort_ints(edit integers.loose)
  low = i128(integers.at_rank(integer_count / 4))
  high = i128(integers.at_rank((3 * integer_count - 1) / 4))

  // Numbers are closely packed if they fill about a tenth of their range.
  packed_range = i128(10 * integer_count)
  if max(-low, high) <= max(packed_range, 1000) {
    :small_numbers
  } else if 2 * (high - low) <= packed_range {
    :sequence
  } else {
    :identifiers
  }
}

const no_offsets = Rising.listed([])

// A column's integers are those in `loose`, and `base` plus each of the rising `offsets`.
data Integers { loose: List<Int> = [], base: Int = 0, offsets: read Rising = no_offsets }

// Returns what would be at `rank` if they were all sorted together. `loose` has to be sorted.
fn Integers.at_rank(self, rank: Size) -> Int {
  var loose_taken = max(rank + 1 - @offsets.size(), 0)
  while loose_taken < min(@loose.size, rank + 1)
      and @loose[loose_taken] < @base + @offsets.at(rank - loose_taken) {
    loose_taken += 1
  }

  if loose_taken > rank { return @loose[rank] }
  last_packed = @base + @offsets.at(rank - loose_taken)
  if loose_taken == 0 { last_packed } else { max(last_packed, @loose[loose_taken - 1]) }
}

const digits = ascii_set("0123456789")
const flags: List<Text> = ["true", "false", "yes", "no", "t", "f", "y", "n"]

// Numbers and measurements start with a digit or a sign, unless they're flags.
inline fn is_plainly_text(value: [u8]) -> Bool {
  value.size > "false".size and value[0] is not '0'..='9' | '-' | '+'
}

pub fn is_measurement(value: [u8]) -> Bool {
  unsigned = value.strip_prefix("-") else value
  first_end = unsigned.skip(0, digits)
  if first_end == 0 {
    return flags.any(flag => flag.size == value.size and value.equals_no_case_ascii(flag))
  }

  mark = unsigned.get(first_end) else return false
  second_end = unsigned.skip(first_end + 1, digits)
  second_size = second_end - first_end - 1

  is_amount = mark is '.' | ',' and second_end == unsigned.size
  is_time = mark == ':' and first_end <= 2 and second_size == 2 and unsigned.size <= 15
  is_date = mark is '-' | '/' | '.'
    and first_end is 1 | 2 | 4
    and second_size is 1 | 2
    and unsigned.get(second_end) == mark
    and unsigned.get(unsigned.skip(second_end + 1, digits)) is none | some(' ' | 'T')
  is_amount or is_time or is_date
}
