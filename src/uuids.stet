// UUIDs and other values of 32 hex digits. Each is packed into a pair of words.
import masks
import ./grids { Cells }
import ./pairs { Pair }
import ./shards { Hashed }

const digit_count = 32
const dashes: [Int; 4] = [8, 13, 18, 23]

// A dashed value with no letters counts as lower case, so that it has only one form. A bare one
// with no letters has no form, since it may be an integer.
pub table Form | has_dashes: Bool | first_letter: u8 | needs_letter: Bool {
  dashed       | true             | 'a'              | false
  dashed_upper | true             | 'A'              | true
  bare         | false            | 'a'              | true
  bare_upper   | false            | 'A'              | true
}

fn Form.size(self) -> Size { digit_count + dashes.size * Int(@has_dashes) }

pub fn Form.of(value: [u8]) -> Form? { Form.all.first_where(form => form.read(value) is not none) }

// Returns the pair that `spell` turns into `value`, if there is one. The last four digits take the
// dashes' places. Byte k of the pair then has digit k in its low half, and digit k + 16 above it.
pub fn Form.read(self, value: [u8]) -> Pair? {
  if value.size != @size() { return none }
  if @has_dashes and dashes.any(at => value[at] != '-') { return none }

  var bytes = [u8(0); 16], has_letters = false
  for k in 0..digit_count {
    char = value[@place_of(k)]
    digit = try char.to_digit(16)
    if digit >= 10 and char != @first_letter + digit - 10 { return none }
    has_letters = has_letters or digit >= 10
    bytes[k % 16] |= u8(digit) << (4 * (k / 16))
  }

  if @needs_letter and not has_letters { return none }
  Pair { low: bytes.load_le64(0), high: bytes.load_le64(8) }
}

// Appends the value.
pub fn Form.spell(self, pair: Pair, edit out: List<u8>) {
  var value = [u8('-'); digit_count + 4]
  for k in 0..digit_count {
    word = if k % 16 < 8 { pair.low } else { pair.high }
    digit = u8((word >> (8 * (k % 8) + 4 * (k / 16))) & 15)
    value[@place_of(k)] = digit + (if digit < 10 { '0' } else { @first_letter - 10 })
  }

  out.extend(value[..@size()])
}

inline fn Form.place_of(self, digit: Int) -> Int {
  if @has_dashes and digit is 8 | 13 | 18 | 23 { digit_count + digit % 4 } else { digit }
}

// Appends the pairs of the cells that `read` would accept, if they're quoted as expected, and
// returns the other rows.
pub simd fn Form.read_cells(
  self,
  cells: Cells,
  is_quoted: Bool,
  edit pairs: List<Pair>,
) -> List<u32> {
  var is_dash = [u8(0); digit_count]
  for at in dashes { is_dash[at] = u8(Int(@has_dashes)) }
  expected_dashes = masks.bitmask_x32(k => is_dash[k] != 0)
  (first_letter, needs_letter, quote_size) = (@first_letter, @needs_letter, Int(is_quoted))
  cell_size = @size() + 2 * quote_size

  cells.pack_each(edit pairs, Pair {}, (whole, size) => {
    cell = whole[quote_size..]
    var last_four = [u8(0); digit_count]
    var digits = [u8(0); digit_count]
    var letters = [u8(0); digit_count]
    for k in 0..digit_count { last_four[k] = cell[digit_count + k % 4] }
    for k in 0..digit_count {
      char = if is_dash[k] != 0 { last_four[k] } else { cell[k] }
      letters[k] = char -% first_letter
      digits[k] = char -% '0'
    }

    are_letters = masks.bitmask_x32(k => letters[k] < 6)
    is_valid = size == cell_size
      and are_letters | masks.bitmask_x32(k => digits[k] < 10) == u32.max_value()
      and masks.bitmask_x32(k => cell[k] == '-') == expected_dashes
      and (are_letters != 0 or not needs_letter)
      and (whole[0] == '"') == is_quoted
    if not is_valid { return none }

    for k in 0..digit_count {
      digits[k] = if letters[k] < 6 { letters[k] +% 10 } else { digits[k] }
    }

    Pair {
      low: digits.load_le64(0) | (digits.load_le64(16) <<% 4),
      high: digits.load_le64(8) | (digits.load_le64(24) <<% 4),
    }
  })
}

// Distinct values of one form.
pub data Uuids { form: Form, pairs: List<Pair> }

pub Uuids is Hashed {
  fn count(self) -> Size { @pairs.size }

  fn hash_at(self, index: Int) -> u64 { @pairs[index].hash() }

  fn is_same(self, index: Int, other: Uuids, other_index: Int) -> Bool {
    @pairs[index] == other.pairs[other_index] and @form == other.form
  }

  fn prefetch(self, index: Int) { @pairs.prefetch(index) }

  fn arrange(edit self, edit counts: List<u32>, take value_shards: List<u8>, starts: [Size]) {
    shards.arrange_in_place(value_shards, starts, (from, to) => {
      @pairs.prefetch(to + 8)
      @pairs.swap(from, to)
      if not counts.is_empty() { counts.swap(from, to) }
    })
  }
}
