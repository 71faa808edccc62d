// Values that differ only in a number, such as 17, 00017, INV-0017 or 17.50.
part proofs/numerals

import masks
import cpu/simd512
import ./grids { Cells }

// The digits fill at most one word.
pub const max_digits = 8
const max_stem_size = 20
const max_prefix_size = 32

// This many cells are gathered, and then parsed side by side.
const lanes = 256

type Digits = Int where 1 <= it <= max_digits
type Decimals = Int where 0 <= it < max_digits

// A way to write each number below 10^8: the stem, and then the number, padded with zeros to
// `min_digits`. If `decimals` isn't 0, a point comes before that many of the digits.
pub data Numeral { stem: List<u8>, min_digits: Digits, decimals: Decimals = 0 }
  where stem.size <= max_stem_size,
    decimals < min_digits,
    // Otherwise the same value could have two stems.
    min_digits == max_digits or not ends_with_digit(stem)

inline fn ends_with_digit(stem: [u8]) -> Bool { stem.last() is some(byte) and byte.is_digit() }

// What comes after the stem.
spec fn written(number: Int, min_digits: Int, decimals: Int) -> [u8] {
  digits = zero_padded(number, min_digits)
  if not 0 < decimals < digits.size { return digits }
  digits[..digits.size - decimals] + ['.'] + digits[digits.size - decimals..]
}

pub spec fn Numeral.spelling(self, number: Int) -> [u8] {
  @stem + written(number, @min_digits, @decimals)
}

// Two numbers in one column are equal exactly when they're spelled the same.
pub proof fn packing_is_exact(numeral: Numeral, a: u32, b: u32) {
  claim (numeral.spelling(a) == numeral.spelling(b)) == (a == b)
}

// Returns a value's stem, which is all but its last eight digits or fewer, and the width that its
// number has to be padded to. Returns none if there's no number, or the stem is too long.
pub fn split_whole(value: [u8]) -> ([u8], Digits)? {
  claim if result is some((stem, min_digits)) {
    stem.is_prefix_of(value)
      and value[stem.size..].parse_digits(10) is some(number)
      and number < 100_000_000
      and value == stem + zero_padded(number, min_digits)
      and (min_digits == 1 or value.size - stem.size == min_digits)
  }

  // However a column writes its whole numbers, their own stem is found.
  claim every numeral: Numeral {
    every number in 0..100_000_000 {
      if numeral.decimals == 0 and value == numeral.spelling(number) {
        result is some((stem, _)) and stem == numeral.stem
      }
    }
  } by {
    padded_size(number, numeral.min_digits)
  }

  if value.size > max_stem_size + max_digits { return none }
  var digit_count: Size = 0
  while digit_count < min(value.size, max_digits)
      and value[value.size - 1 - digit_count].is_digit() {
    digit_count += 1
  }

  stem = value[..value.size - digit_count]
  if digit_count == 0 or stem.size > max_stem_size { return none }
  is_padded = value[stem.size] == '0' or ends_with_digit(stem)
  proof is_padded_number(value[stem.size..], if is_padded { digit_count } else { 1 })
  (stem, if is_padded { digit_count } else { 1 })
}

// Whether an integer, an amount or a date could start with this byte. The last two start £, ¥ and
// €.
pub inline fn may_start_number(byte: u8) -> Bool {
  byte is '0'..='9' | '-' | '+' | '.' | '$' | 0xc2 | 0xe2
}

// Returns a way to write `value` whose values are all integers, all amounts or all identifiers.
pub fn Numeral.like(value: [u8]) -> Numeral? {
  (stem, min_digits) = try split_whole(value)
  whole = Numeral { stem, min_digits }
  if whole.base() is not none { return whole }
  is_text = stem.trim().first() is some(first) and not may_start_number(first)
  if is_text and not stem.has('"') { return whole }

  decimals = try Decimals.of(value.size - stem.size)
  if stem.last() != '.' { return none }
  Numeral { stem: [], min_digits: decimals + 1, decimals }
}

// If the values are integers, returns what has to be added to a number to give its value.
pub fn Numeral.base(self) -> Int? {
  if @decimals > 0 or @stem.size > 10 { return none }
  if @stem.is_empty() { 0 } else { (try @stem.parse_digits(10)) * 10.pow(max_digits) }
}

pub fn Numeral.spell(self, number: u32) -> List<u8> {
  claim result == @spelling(number)

  var value = copy @stem
  add_digits(number, @min_digits, edit value)
  if @decimals > 0 { value.insert(value.size - @decimals, '.') }
  value
}

pub fn add_digits(number: u32, min_digits: Int, edit out: List<u8>) {
  claim out == old out + zero_padded(number, min_digits)

  proof decimal_size(number)
  out.grow_by(max(min_digits - (1 + u64(max(number, 1)).ilog10()), 0), '0')
  out.extend_number(number, 10)
}

// Returns the number that `spell` turns into `value`, if there is one.
pub fn Numeral.read(self, value: [u8]) -> u32? {
  claim if result is some(number) { number < 100_000_000 and value == @spelling(number) }

  rest = try value.strip_prefix(@stem)
  digit_count = rest.size - Int(@decimals > 0)
  if not @min_digits <= digit_count <= max_digits { return none }
  if digit_count > @min_digits and rest[0] == '0' { return none }

  units = try rest[..digit_count - @decimals].parse_digits(10)
  if @decimals == 0 {
    proof is_its_number_written(rest, @min_digits, 0)
    return u32(units)
  }

  fraction = try rest[digit_count - @decimals..].strip_prefix(".")
  parts = try fraction.parse_digits(10)
  proof digits_join(rest[..digit_count - @decimals], fraction)
  proof is_its_number_written(rest, @min_digits, @decimals)
  u32(units * 10.pow(@decimals) + parts)
}

// Appends the numbers of most cells that `read` would accept, and returns the other rows. The
// numbers stay in order only if no cell is missed.
pub simd fn Numeral.read_cells(
  self,
  cells: Cells,
  is_quoted: Bool,
  edit numbers: List<u32>,
) -> List<u32> {
  var prefix = [u8('"'); max_prefix_size]
  prefix_size = Int(is_quoted) + @stem.size
  prefix[Int(is_quoted)..prefix_size].copy_from(@stem)
  not_digits = u64(prefix_size + Int(@decimals > 0) + Int(is_quoted))

  var block = Block {}, found = [u32(0); lanes], misses = List<u32>()
  for first in 0..cells.rows by lanes {
    part = cells.part(first, lanes)
    block.gather(part, prefix, prefix_size)
    @parse(block, not_digits, edit found[..part.rows])

    // The last number fills each gap.
    var size = part.rows
    for group in reverse 0..part.rows.ceil_div(64) {
      in_part = u64.max_value() >> max(64 * (group + 1) - part.rows, 0)
      var missed = masks.bitmask_x64(k => found[64 * group + k] == not_a_number) & in_part
      while missed != 0 {
        k = missed.bit_width() - 1
        missed ^= u64(1) << k
        misses.push(u32(first + 64 * group + k))
        size -= 1
        found[64 * group + k] = found[size]
      }
    }

    numbers.extend(found[..size])
  }

  misses
}

// For each cell: its size, or 0 if its prefix is wrong, the word after the prefix, and the word
// that starts one byte later, which has any decimals in their places.
data Block {
  sizes: [Int; lanes] = [0; lanes],
  words: [u64; lanes] = [0; lanes],
  later_words: [u64; lanes] = [0; lanes],
}

simd fn Block.gather(edit self, cells: Cells, prefix: [u8; max_prefix_size], prefix_size: Size) {
  require cells.rows <= lanes, prefix_size <= max_stem_size + 1

  in_prefix = (u32(1) << prefix_size) - 1
  if prefix_size == 0 {
    cells.each((k, cell, size) => {
      (@sizes[k], @words[k], @later_words[k]) = (size, cell.load_le64(0), cell.load_le64(1))
    })
  } else {
    cells.each((k, cell, size) => {
      is_wrong = ~masks.bitmask_x32(i => cell[i] == prefix[i]) & in_prefix != 0
      @sizes[k] = if is_wrong { 0 } else { size }
      (@words[k], @later_words[k]) = (cell.load_le64(prefix_size), cell.load_le64(prefix_size + 1))
    })
  }
}

const each_byte: u64 = 0x0101_0101_0101_0101
const not_a_number = u32.max_value()

simd fn Numeral.parse(self, block: Block, not_digits: u64, edit found: [u32]) {
  require found.size <= lanes

  simd512.enable()
  (min_digits, decimals) = (@min_digits, @decimals)
  for k in 0..found.size {
    digit_count = u64.wrap(block.sizes[k]) -% not_digits
    found[k] = parse_words(block.words[k], block.later_words[k], digit_count, min_digits, decimals)
  }
}

inline fn parse_words(
  first_word: u64,
  later_word: u64,
  digit_count: u64,
  min_digits: Digits,
  decimals: Decimals,
) -> u32 {
  proved require decimals < min_digits

  // If it gives a number, the bytes that the words came from are exactly how that number is
  // written.
  claim every bytes: [u8; 9] {
    if result != not_a_number
        and first_word == bytes.load_le64(0)
        and later_word == bytes.load_le64(1) {
      result < 100_000_000
        and digit_count <= max_digits
        and bytes[..digit_count + Int(decimals > 0)] == written(result, min_digits, decimals)
    }
  }

  least = u64(min_digits)
  in_fraction = ~(u64.max_value() >> (8 * decimals))
  in_point = in_fraction & ~(in_fraction <<% 8)
  digit_bytes = first_word ^ (each_byte * '0')

  // The last digit goes in the top byte, and zeros fill the bottom. If the count is out of range,
  // so that the shift wraps, the word isn't used.
  shift = Int((0 -% (digit_count <<% 3)) & 63)
  early = digit_bytes <<% shift
  later = (later_word ^ (each_byte * '0')) <<% shift
  word = (early & ~in_fraction) | (later & in_fraction)
  wrong = ((early ^ (each_byte * ('.' ^ '0'))) & in_point)
    | ((word | (word +% each_byte * (128 - 10))) & (each_byte * 128))
  is_valid = (wrong == 0)
    & (digit_count -% least <= max_digits - least)
    & ((digit_count == least) | (digit_bytes & 0xff != 0))
  prove if is_valid { min_digits <= digit_count <= max_digits }
  prove if is_valid { are_digits(word) } by bits
  prove if is_valid { digit_count == min_digits or byte_of(first_word, 0) != '0' } by bits
  prove if is_valid {
    is_aligned(word, first_word, later_word, Int(digit_count), decimals)
  } by {
    cases decimals
  }

  prove every bytes: [u8; 9] {
    if is_valid and first_word == bytes.load_le64(0) and later_word == bytes.load_le64(1) {
      number_in(word, max_digits) < 100_000_000
        and bytes[..digit_count + Int(decimals > 0)]
          == written(number_in(word, max_digits), min_digits, decimals)
    }
  } by {
    words_are_written(bytes, digit_count, min_digits, decimals, word)
  }

  if is_valid { eight_digits(word) } else { not_a_number }
}

// Joins a digit in each byte into pairs, then fours, then a number. The first is in the low byte.
inline fn eight_digits(word: u64) -> u32 {
  claim if are_digits(word) { result == number_in(word, max_digits) }

  pairs = (word *% 10 +% (word >> 8)) & 0x00ff_00ff_00ff_00ff
  fours = pairs *% 100 +% (pairs >> 16)

  u32.wrap((fours & 0xffff) * 10_000 + ((fours >> 32) & 0xffff))
}
