// What a column is like, taken by itself.
part proofs/profiles

import sorted/numbers
import ./dictionary { Values }
import ./numerals
import ./rising { Rising, rises }
import ./tallies { Tally }

// What most of a column's values look like. The earlier the case, the more easily they match by
// chance.
pub type Kind =
  | small_numbers  // counters from near zero, padded or not, quantities and ratings
  | measurements   // dates, times, amounts and yes-or-no flags
  | sequence       // closely packed numbers that start far from zero
  | identifiers    // text, and numbers that are spread thinly

// Whether such values are too common to link two columns whose names don't.
pub fn Kind.needs_names(self) -> Bool { self is :small_numbers | :measurements }

pub type Uniqueness = unique_key | unique_where_present | has_duplicates

pub data Profile {
  rows: Size,
  missing_rows: Size,
  distinct_values: Size,
  uniqueness: Uniqueness,
  kind: Kind,
}

pub fn Profile.of(tally: Tally, rows: Size) -> Profile {
  claim (result.uniqueness is :has_duplicates)
    == (any count in tally.counts { count > 1 } or any count in tally.packed.counts() { count > 1 })

  claim follows_small_rule(tally, result.kind)

  Profile.of_kind(tally, rows, kind_of(tally))
}

pub fn Profile.of_kind(tally: Tally, rows: Size, kind: Kind) -> Profile {
  distinct_values = tally.distinct_values()
  missing_rows = rows - distinct_values - repeats(tally.counts) - repeats(tally.packed.counts())
  has_duplicates =
    tally.counts.any(count => count > 1) or tally.packed.counts().any(count => count > 1)
  Profile {
    rows,
    missing_rows,
    distinct_values,
    uniqueness: uniqueness(has_duplicates, missing_rows > 0),
    kind,
  }
}

simd fn repeats(counts: [u32]) -> Int { counts.sum(count => Int(count)) - counts.size }

table uniqueness(has_duplicates: Bool, has_missing: Bool) -> Uniqueness {
  true  | _     => :has_duplicates
  false | true  => :unique_where_present
  false | false => :unique_key
}

// Missing values don't match each other, so several of them aren't duplicates.
pub fn Profile.is_unique(self) -> Bool {
  @distinct_values > 0 and @uniqueness is not :has_duplicates
}

// The rows that repeat a value from an earlier row.
pub fn Profile.duplicate_rows(self) -> Int { @rows - @missing_rows - @distinct_values }

// Whether it has few enough duplicates to be a key that has been damaged.
pub fn Profile.is_nearly_unique(self) -> Bool {
  are_few_duplicates(@duplicate_rows(), @distinct_values)
}

// That's at most one extra row for ten values.
pub fn are_few_duplicates(duplicate_rows: Int, distinct_values: Int) -> Bool {
  10 * duplicate_rows <= distinct_values
}

// Where "small" ends: at 1,000, or at ten times as many as there are, if that's more. Up to a
// quarter of the numbers may be above that, and up to a quarter below its negative.
spec fn are_small(integers: [Int]) -> Bool {
  limit = max(1000, 10 * integers.size)
  4 * integers.count(n => n > limit) <= integers.size
    and 4 * integers.count(n => n < -limit) <= integers.size
}

// However long a counter is, it's small if it starts near zero and no step is more than ten.
pub proof fn counters_are_small(counter: [Int]) {
  require counter.size > 0, 0 <= counter[0] <= 10
  require every i in 1..counter.size { 0 < counter[i] - counter[i - 1] <= 10 }
  claim are_small(counter)
}

// A column's distinct values that are integers, with or without spaces around them.
spec fn integers_in(tally: Tally) -> [Int] {
  loose = integers_before(tally.values, tally.values.count())
  if tally.packed is :numerals(numeral, counted) and numeral.base() is some(base) {
    loose + counted.numbers.numbers().map(number => base + number)
  } else {
    loose
  }
}

spec fn integers_before(values: Values, end: Int) -> [Int] {
  if end <= 0 { return [] }
  earlier = integers_before(values, end - 1)
  if values.item(end - 1).trim().to_int() is some(integer) { earlier + [integer] } else { earlier }
}

spec fn is_well_counted(tally: Tally) -> Bool {
  tally.values.count() == tally.counts.size
    and if tally.packed is :numerals(_, counted) { rises(counted.numbers.numbers()) }
}

// If most of a column's values are integers, it's classed as small exactly when they are.
spec fn follows_small_rule(tally: Tally, kind: Kind) -> Bool {
  if is_well_counted(tally) and 2 * integers_in(tally).size > tally.distinct_values() {
    (kind is :small_numbers) == are_small(integers_in(tally))
  }
}

// This goes by the majority and by quartiles, so that a stray "n/a" or 999999 can't make a counter
// look distinctive.
fn kind_of(tally: Tally) -> Kind {
  claim follows_small_rule(tally, result)

  var integers = Integers {}, measurements = 0
  for index in 0..tally.values.count() {
    invariant integers.loose == integers_before(tally.values, index)
    invariant 0 <= measurements <= index - integers.loose.size

    value = tally.values.at(index).trim()
    if is_plainly_text(value) { continue }
    if value.to_int() is some(integer) {
      integers.loose.push(integer)
    } else if is_measurement(value) {
      measurements += 1
    }
  }

  match tally.packed {
    :nothing => {}
    :uuids(_, _) => {}
    :stamps(_, counted) => measurements += counted.singles.size + counted.others.size
    :numerals(numeral, counted) => if numeral.base() is some(base) {
      (integers.base, integers.offsets) = (base, counted.numbers)
    } else if numeral.decimals > 0 {
      measurements += counted.numbers.size()
    }
  }

  integer_count = integers.loose.size + integers.offsets.size()
  if 2 * (integer_count + measurements) < tally.distinct_values() { return :identifiers }
  if measurements >= integer_count { return :measurements }

  integers.kind()
}

fn Integers.kind(take self) -> Kind {
  require @loose.size + @offsets.size() > 0
  claim if rises(old @offsets.numbers()) {
    (result is :small_numbers) == are_small((old self).all())
  }

  count = @loose.size + @offsets.size()
  spec unsorted = self
  numbers.sort_ints(edit @loose)
  low = i128(@at_rank(count / 4))
  high = i128(@at_rank((3 * count - 1) / 4))
  proof quartiles_decide(unsorted, self, low, high)

  // Numbers are closely packed if they fill about a tenth of their range.
  packed_range = i128(10 * count)
  if max(-low, high) <= max(packed_range, 1000) {
    :small_numbers
  } else if 2 * (high - low) <= packed_range {
    :sequence
  } else {
    :identifiers
  }
}

const no_offsets = Rising.listed([])

// A column's integers are those in `loose`, and `base` plus each of the rising `offsets`.
data Integers { loose: List<Int> = [], base: Int = 0, offsets: read Rising = no_offsets }

// Returns what would be at `rank` if they were all sorted together. `loose` has to be sorted.
fn Integers.at_rank(self, rank: Size) -> Int {
  proved require rank < @loose.size + @offsets.size()
  claim if @is_in_order() { @has_at_rank(rank, result) }

  var loose_taken = max(rank + 1 - @offsets.size(), 0)
  while loose_taken < min(@loose.size, rank + 1)
      and @loose[loose_taken] < @base + @offsets.at(rank - loose_taken) {
    // No loose integer has been taken ahead of a smaller packed one.
    invariant @may_take(rank, loose_taken)

    loose_taken += 1
  }

  proof merge_is_at_rank(self, rank, loose_taken)
  if loose_taken > rank { return @loose[rank] }
  last_packed = @base + @offsets.at(rank - loose_taken)
  if loose_taken == 0 { last_packed } else { max(last_packed, @loose[loose_taken - 1]) }
}

const digits = ascii_set("0123456789")
const flags: List<Text> = ["true", "false", "yes", "no", "t", "f", "y", "n"]
const currencies: List<Text> = ["$", "€", "£", "¥"]

const months: List<Text> = [
  "jan", "feb", "mar", "apr", "may", "jun", "jul", "aug", "sep", "oct", "nov", "dec",
]

// No flag is this long.
inline fn is_plainly_text(value: [u8]) -> Bool {
  value.size > "false".size and not numerals.may_start_number(value[0])
}

// This goes by where the digits are, and never by which they are, since one value speaks for all
// that fit its pattern.
pub fn is_measurement(value: [u8]) -> Bool {
  is_amount(value) or is_time(value) or is_date(value) or is_one_of(value, flags)
}

fn is_one_of(value: [u8], words: [Text]) -> Bool {
  words.any(word => word.size == value.size and value.equals_no_case_ascii(word))
}

// Returns how many digits `value` starts with, and what follows them.
inline fn cut_digits(value: [u8]) -> (Size, [u8]) {
  count = value.skip(0, digits)
  (count, value[count..])
}

inline fn unsigned(value: [u8]) -> [u8] { value.strip_prefix("-") else value }

// A whole number is an amount only if it has a unit.
fn is_amount(value: [u8]) -> Bool {
  if is_decimal(unsigned(value)) { return true }
  number = unsigned((without_unit(unsigned(value)) else return false).trim())
  is_decimal(number) or (not number.is_empty() and cut_digits(number).1.is_empty())
}

fn without_unit(value: [u8]) -> [u8]? {
  for currency in currencies {
    if (value.strip_prefix(currency) else value.strip_suffix(currency)) is some(rest) {
      return rest
    }
  }

  value.strip_suffix("%")
}

// As in 12.50, 12,5, .5, 1.5e-05, 1,000,000 and 1.000,25.
fn is_decimal(number: [u8]) -> Bool {
  (whole_size, rest) = cut_digits(number)
  mark = rest.first() else return false
  if mark is not '.' | ',' { return false }
  (fraction_size, tail) = cut_digits(rest[1..])
  if tail.is_empty() { return whole_size > 0 or (mark == '.' and fraction_size > 0) }
  if mark == '.' and whole_size == 1 and is_exponent(tail) { return true }
  1 <= whole_size <= 3 and is_grouped(rest, mark)
}

fn is_exponent(tail: [u8]) -> Bool {
  tail.size > 2
    and tail[0] is 'e' | 'E'
    and tail[1] is '+' | '-'
    and cut_digits(tail[2..]).1.is_empty()
}

// Whether this is groups of three digits, each after `mark`, and then perhaps a fraction. Groups
// after points need one, or they might be an address or an account.
fn is_grouped(groups: [u8], mark: u8) -> Bool {
  var rest = groups
  while rest.first() == mark {
    (size, tail) = cut_digits(rest[1..])
    if size != 3 { return false }
    rest = tail
  }

  point = rest.first() else return mark == ','
  point is '.' | ',' and cut_digits(rest[1..]).1.is_empty()
}

fn is_time(value: [u8]) -> Bool {
  time = unsigned(value)
  (hour_size, rest) = cut_digits(time)
  minutes = rest.strip_prefix(":") else return false
  hour_size is 1 | 2 and cut_digits(minutes).0 == 2 and time.size <= 15
}

// As in 2024-01-31, 1/2/24, 31-JAN-24 and 31jan2024, with or without a time after it.
fn is_date(value: [u8]) -> Bool {
  (first_size, rest) = cut_digits(value)
  if first_size is not 1 | 2 | 4 { return false }
  mark = rest.first_items(Int(rest.first() is some('-' | '/' | '.' | ' ')))
  middle = rest[mark.size..]
  is_named = is_one_of(middle.first_items(3), months)
  middle_size = if is_named { 3 } else { cut_digits(middle).0 }
  if not is_named and (middle_size is not 1 | 2 or mark == " ".bytes) { return false }

  (last_size, time) = cut_digits(middle[middle_size..].strip_prefix(mark) else return false)
  (if first_size == 4 { last_size is 1 | 2 } else { last_size is 2 | 4 })
    and (time.first() is none | some(' ' | 'T') or (is_named and time[0] == ':'))
}
