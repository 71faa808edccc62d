// What a column is like, taken by itself.
part proofs/profiles

import sorted/numbers
import ./dictionary { Values }
import ./rising { Rising, rises }
import ./tallies { Tally }

// What most of a column's values look like. The earlier the case, the more easily they match by
// chance.
pub type Kind =
  | small_numbers  // counters from near zero, padded or not, quantities and ratings
  | measurements   // dates, times, amounts and yes-or-no flags
  | sequence       // closely packed numbers that start far from zero
  | identifiers    // text, and numbers that are spread thinly

// Whether such values are too common to link two columns whose names don't.
pub fn Kind.needs_names(self) -> Bool { self is :small_numbers | :measurements }

pub type Uniqueness = unique_key | unique_where_present | has_duplicates

pub data Profile {
  rows: Size,
  missing_rows: Size,
  distinct_values: Size,
  uniqueness: Uniqueness,
  kind: Kind,
}

pub fn Profile.of(tally: Tally, rows: Size) -> Profile {
  claim (result.uniqueness is :has_duplicates)
    == (any count in tally.counts { count > 1 } or any count in tally.packed.counts() { count > 1 })

  claim follows_small_rule(tally, result.kind)

  distinct_values = tally.distinct_values()
  missing_rows = rows - distinct_values - repeats(tally.counts) - repeats(tally.packed.counts())
  has_duplicates =
    tally.counts.any(count => count > 1) or tally.packed.counts().any(count => count > 1)
  Profile {
    rows,
    missing_rows,
    distinct_values,
    uniqueness: uniqueness(has_duplicates, missing_rows > 0),
    kind: kind_of(tally),
  }
}

simd fn repeats(counts: [u32]) -> Int { counts.sum(count => Int(count)) - counts.size }

table uniqueness(has_duplicates: Bool, has_missing: Bool) -> Uniqueness {
  true  | _     => :has_duplicates
  false | true  => :unique_where_present
  false | false => :unique_key
}

// Missing values don't match each other, so several of them aren't duplicates.
pub fn Profile.is_unique(self) -> Bool {
  @distinct_values > 0 and @uniqueness is not :has_duplicates
}

// The rows that repeat a value from an earlier row.
pub fn Profile.duplicate_rows(self) -> Int { @rows - @missing_rows - @distinct_values }

// Whether it has few enough duplicates to be a key that has been damaged.
pub fn Profile.is_nearly_unique(self) -> Bool { 10 * @duplicate_rows() <= @distinct_values }

// Where "small" ends: at 1,000, or at ten times as many as there are, if that's more. Up to a
// quarter of the numbers may be above that, and up to a quarter below its negative.
spec fn are_small(integers: [Int]) -> Bool {
  limit = max(1000, 10 * integers.size)
  4 * integers.count(n => n > limit) <= integers.size
    and 4 * integers.count(n => n < -limit) <= integers.size
}

// However long a counter is, it's small if it starts near zero and no step is more than ten.
pub proof fn counters_are_small(counter: [Int]) {
  require counter.size > 0, 0 <= counter[0] <= 10
  require every i in 1..counter.size { 0 < counter[i] - counter[i - 1] <= 10 }
  claim are_small(counter)
}

// A column's distinct values that are integers, with or without spaces around them.
spec fn integers_in(tally: Tally) -> [Int] {
  loose = integers_before(tally.values, tally.values.count())
  if tally.packed is :numerals(numeral, counted) and numeral.base() is some(base) {
    loose + counted.numbers.numbers().map(number => base + number)
  } else {
    loose
  }
}

spec fn integers_before(values: Values, end: Int) -> [Int] {
  if end <= 0 { return [] }
  earlier = integers_before(values, end - 1)
  if values.item(end - 1).trim().to_int() is some(integer) { earlier + [integer] } else { earlier }
}

spec fn is_well_counted(tally: Tally) -> Bool {
  tally.values.count() == tally.counts.size
    and if tally.packed is :numerals(_, counted) { rises(counted.numbers.numbers()) }
}

// If most of a column's values are integers, it's classed as small exactly when they are.
spec fn follows_small_rule(tally: Tally, kind: Kind) -> Bool {
  if is_well_counted(tally) and 2 * integers_in(tally).size > tally.distinct_values() {
    (kind is :small_numbers) == are_small(integers_in(tally))
  }
}

// This goes by the majority and by quartiles, so that a stray "n/a" or 999999 can't make a counter
// look distinctive.
fn kind_of(tally: Tally) -> Kind {
  claim follows_small_rule(tally, result)

  var integers = Integers {}, measurements = 0
  for index in 0..tally.values.count() {
    invariant integers.loose == integers_before(tally.values, index)
    invariant 0 <= measurements <= index - integers.loose.size

    value = tally.values.at(index).trim()
    if is_plainly_text(value) { continue }
    if value.to_int() is some(integer) {
      integers.loose.push(integer)
    } else if is_measurement(value) {
      measurements += 1
    }
  }

  match tally.packed {
    :nothing => {}
    :uuids(_, _) => {}
    :stamps(_, counted) => measurements += counted.singles.size + counted.others.size
    :numerals(numeral, counted) => if numeral.base() is some(base) {
      (integers.base, integers.offsets) = (base, counted.numbers)
    } else if numeral.decimals > 0 {
      measurements += counted.numbers.size()
    }
  }

  integer_count = integers.loose.size + integers.offsets.size()
  if 2 * (integer_count + measurements) < tally.distinct_values() { return :identifiers }
  if measurements >= integer_count { return :measurements }

  integers.kind()
}

fn Integers.kind(take self) -> Kind {
  require @loose.size + @offsets.size() > 0
  claim if rises(old @offsets.numbers()) {
    (result is :small_numbers) == are_small((old self).all())
  }

  count = @loose.size + @offsets.size()
  spec unsorted = self
  numbers.sort_ints(edit @loose)
  low = i128(@at_rank(count / 4))
  high = i128(@at_rank((3 * count - 1) / 4))
  proof quartiles_decide(unsorted, self, low, high)

  // Numbers are closely packed if they fill about a tenth of their range.
  packed_range = i128(10 * count)
  if max(-low, high) <= max(packed_range, 1000) {
    :small_numbers
  } else if 2 * (high - low) <= packed_range {
    :sequence
  } else {
    :identifiers
  }
}

const no_offsets = Rising.listed([])

// A column's integers are those in `loose`, and `base` plus each of the rising `offsets`.
data Integers { loose: List<Int> = [], base: Int = 0, offsets: read Rising = no_offsets }

// Returns what would be at `rank` if they were all sorted together. `loose` has to be sorted.
fn Integers.at_rank(self, rank: Size) -> Int {
  proved require rank < @loose.size + @offsets.size()
  claim if @is_in_order() { @has_at_rank(rank, result) }

  var loose_taken = max(rank + 1 - @offsets.size(), 0)
  while loose_taken < min(@loose.size, rank + 1)
      and @loose[loose_taken] < @base + @offsets.at(rank - loose_taken) {
    // No loose integer has been taken ahead of a smaller packed one.
    invariant @may_take(rank, loose_taken)

    loose_taken += 1
  }

  proof merge_is_at_rank(self, rank, loose_taken)
  if loose_taken > rank { return @loose[rank] }
  last_packed = @base + @offsets.at(rank - loose_taken)
  if loose_taken == 0 { last_packed } else { max(last_packed, @loose[loose_taken - 1]) }
}

const digits = ascii_set("0123456789")
const flags: List<Text> = ["true", "false", "yes", "no", "t", "f", "y", "n"]

// Numbers and measurements start with a digit or a sign, unless they're flags.
inline fn is_plainly_text(value: [u8]) -> Bool {
  value.size > "false".size and value[0] is not '0'..='9' | '-' | '+'
}

pub fn is_measurement(value: [u8]) -> Bool {
  unsigned = value.strip_prefix("-") else value
  first_end = unsigned.skip(0, digits)
  if first_end == 0 {
    return flags.any(flag => flag.size == value.size and value.equals_no_case_ascii(flag))
  }

  mark = unsigned.get(first_end) else return false
  second_end = unsigned.skip(first_end + 1, digits)
  second_size = second_end - first_end - 1

  is_amount = mark is '.' | ',' and second_end == unsigned.size
  is_time = mark == ':' and first_end <= 2 and second_size == 2 and unsigned.size <= 15
  is_date = mark is '-' | '/' | '.'
    and first_end is 1 | 2 | 4
    and second_size is 1 | 2
    and unsigned.get(second_end) == mark
    and unsigned.get(unsigned.skip(second_end + 1, digits)) is none | some(' ' | 'T')
  is_amount or is_time or is_date
}
