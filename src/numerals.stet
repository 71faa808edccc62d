// Values that differ only in a number, such as 17, 00017, INV-0017 or 17.50.
import masks
import ./grids { Cells }

// The digits fill at most one word.
pub const max_digits = 8
const max_stem_size = 20
const lanes = 32
const digits = ascii_set("0123456789")

type Digits = Int where 1 <= it <= max_digits
type Decimals = Int where 0 <= it < max_digits

// A way to write each number below 10^8: the stem, and then the number, padded with zeros to
// `min_digits`. If `decimals` isn't 0, a point comes before that many of the digits.
pub data Numeral { stem: List<u8>, min_digits: Digits, decimals: Decimals = 0 }
  where stem.size <= max_stem_size, decimals < min_digits

// Returns a value's stem, which is all but its last eight digits or fewer, and the width that its
// number has to be padded to. Returns none if there's no number, or the stem is too long.
pub fn split_whole(value: [u8]) -> ([u8], Digits)? {
  if value.size > max_stem_size + max_digits { return none }
  digit_count = min(value.size - value.trim_end_chars(digits).size, max_digits)
  stem = value[..value.size - digit_count]
  if digit_count == 0 or stem.size > max_stem_size { return none }
  is_padded = value[stem.size] == '0' or (stem.last() is some(byte) and byte.is_digit())
  (stem, if is_padded { digit_count } else { 1 })
}

// Returns a way to write `value` whose values are all integers, all amounts or all identifiers.
pub fn Numeral.like(value: [u8]) -> Numeral? {
  (stem, min_digits) = try split_whole(value)
  whole = Numeral { stem, min_digits }
  if whole.base() is not none { return whole }
  if stem[0] is not '0'..='9' | '-' | '+' and not stem.has('"') { return whole }

  decimals = try Decimals.of(value.size - stem.size)
  if stem.last() != '.' { return none }
  Numeral { stem: [], min_digits: decimals + 1, decimals }
}

// If the values are integers, returns what has to be added to a number to give its value.
pub fn Numeral.base(self) -> Int? {
  if @decimals > 0 or @stem.size > 10 { return none }
  if @stem.is_empty() { 0 } else { (try @stem.parse_digits(10)) * 10.pow(max_digits) }
}

pub fn Numeral.spell(self, number: u32) -> List<u8> {
  var value = copy @stem
  add_digits(number, @min_digits, edit value)
  if @decimals > 0 { value.insert(value.size - @decimals, '.') }
  value
}

pub fn add_digits(number: u32, min_digits: Int, edit out: List<u8>) {
  out.grow_by(max(min_digits - (1 + u64(max(number, 1)).ilog10()), 0), '0')
  out.extend_number(number, 10)
}

// Returns the number that `spell` turns into `value`, if there is one.
pub fn Numeral.read(self, value: [u8]) -> u32? {
  rest = try value.strip_prefix(@stem)
  digit_count = rest.size - Int(@decimals > 0)
  if not @min_digits <= digit_count <= max_digits { return none }
  if digit_count > @min_digits and rest[0] == '0' { return none }

  units = try rest[..digit_count - @decimals].parse_digits(10)
  if @decimals == 0 { return u32(units) }
  fraction = try rest[digit_count - @decimals..].strip_prefix(".")
  u32(units * 10.pow(@decimals) + (try fraction.parse_digits(10)))
}

// Appends the numbers of most cells that `read` would accept, and the other rows to `misses`.
pub simd fn Numeral.read_cells(
  self,
  cells: Cells,
  is_quoted: Bool,
  edit numbers: List<u32>,
  edit misses: List<Size>,
) {
  before = numbers.size
  numbers.grow_by(cells.rows, 0)
  found = if @decimals > 0 {
    @read_words(cells, is_quoted, edit numbers[before..], edit misses, has_point: true)
  } else {
    @read_words(cells, is_quoted, edit numbers[before..], edit misses, has_point: false)
  }

  numbers.truncate(before + found)
}

const each_byte: u64 = 0x0101_0101_0101_0101

inline fn Numeral.read_words(
  self,
  cells: Cells,
  is_quoted: Bool,
  edit numbers: [u32],
  edit misses: List<Size>,
  has_point: Bool,
) -> Size {
  var prefix = [u8('"'); lanes]
  prefix_size = Int(is_quoted) + @stem.size
  prefix[Int(is_quoted)..prefix_size].copy_from(@stem)
  in_prefix = (u32(1) << prefix_size) - 1
  not_digits = prefix_size + Int(has_point) + Int(is_quoted)

  // The least number that's written with each count of digits. None has too few.
  var least = [u32.max_value(); max_digits + 1]
  least[@min_digits] = 0
  for count in @min_digits + 1..=max_digits { least[count] = u32(10.pow(count - 1)) }
  in_fraction = ~(u64.max_value() >> (8 * @decimals))
  point_shift = 64 - 8 * max(@decimals, 1)

  var found: Size = 0
  for row in 0..cells.rows {
    span = cells.span(row)
    cell = cells.text[span.start..span.start + lanes]
    digit_count = span.end - span.start - not_digits
    if 1 <= digit_count <= max_digits {
      // The last digit goes in the top byte, and zeros fill the bottom.
      shift = 64 - 8 * digit_count
      var word = (cell.load_le64(prefix_size) ^ (each_byte * '0')) <<% shift
      var wrong = u64(~masks.bitmask_x32(k => cell[k] == prefix[k]) & in_prefix)
      if has_point {
        wrong |= ((word >> point_shift) & 0xff) ^ ('.' ^ '0')
        later = (cell.load_le64(prefix_size + 1) ^ (each_byte * '0')) <<% shift
        word = (word & ~in_fraction) | (later & in_fraction)
      }

      wrong |= (word | (word +% each_byte * (128 - 10))) & (each_byte * 128)
      number = eight_digits(word)
      if wrong == 0 and number >= least[digit_count] {
        numbers[found] = number
        found += 1
        continue
      }
    }

    misses.push(row)
  }

  found
}

// Joins a digit in each byte into pairs, then fours, then a number. The first is in the low byte.
inline fn eight_digits(word: u64) -> u32 {
  pairs = ((word *% (10 * (1 << 8) + 1)) >> 8) & 0x00ff_00ff_00ff_00ff
  fours = ((pairs *% (100 * (1 << 16) + 1)) >> 16) & 0x0000_ffff_0000_ffff
  u32((fours *% (10_000 * (1 << 32) + 1)) >> 32)
}
