// UUIDs and other values of 32 hex digits. Each is packed into a pair of words.
part proofs/uuids

import masks
import ./grids { Cells }
import ./pairs { Pair }
import ./shards { Hashed }

const digit_count = 32
const dashes: [Int; 4] = [8, 13, 18, 23]

// A dashed value with no letters counts as lower case, so that it has only one form. A bare one
// with no letters has no form, since it may be an integer.
pub table Form | has_dashes: Bool | first_letter: u8 | needs_letter: Bool {
  dashed       | true             | 'a'              | false
  dashed_upper | true             | 'A'              | true
  bare         | false            | 'a'              | true
  bare_upper   | false            | 'A'              | true
}

fn Form.size(self) -> Size { digit_count + dashes.size * Int(@has_dashes) }

spec fn Form.char_for(self, digit: Int) -> Int {
  if digit < 10 { '0' + digit } else { @first_letter + digit - 10 }
}

spec fn Form.holds(self, pair: Pair, value: [u8]) -> Bool {
  value.size == @size()
    and (if @has_dashes {
      every at in dashes { value[at] == '-' }
    })
    and (every k in 0..digit_count { value[@place_of(k)] == @char_for(pair.half_byte(k)) })
    and if @needs_letter {
      any k in 0..digit_count { pair.half_byte(k) >= 10 }
    }
}

// Two values get the same form and pair exactly when they're spelled the same.
pub proof fn packing_is_exact(
  a: [u8],
  a_form: Form,
  a_pair: Pair,
  b: [u8],
  b_form: Form,
  b_pair: Pair,
) {
  require a_form.holds(a_pair, a), b_form.holds(b_pair, b)
  claim (a_form == b_form and a_pair == b_pair) == (a == b)

  if a == b {
    pairs.same_bytes_same_pair(a_pair, b_pair)
  } else if a_form == b_form and a_pair == b_pair {
    // A pair and its form fix every byte of the value.
    has_one_spelling(a_form, a_pair, a, b)
  }
}

pub fn Form.of(value: [u8]) -> Form? { Form.all.first_where(form => form.read(value) is not none) }

// Returns the pair that `spell` turns into `value`, if there is one. The last four digits take the
// dashes' places. Byte k of the pair then has digit k in its low half, and digit k + 16 above it.
pub fn Form.read(self, value: [u8]) -> Pair? {
  claim if result is some(pair) { @holds(pair, value) }

  if value.size != @size() { return none }
  if @has_dashes and dashes.any(at => value[at] != '-') { return none }

  var bytes = [u8(0); 16], has_letters = false
  for k in 0..digit_count {
    invariant every i in 0..digit_count {
      if i < k {
        value[@place_of(i)] == @char_for(half_byte(bytes, i))
      } else {
        half_byte(bytes, i) == 0
      }
    }

    invariant has_letters == any i in 0..k { half_byte(bytes, i) >= 10 }

    char = value[@place_of(k)]
    digit = try char.to_digit(16)
    if digit >= 10 and char != @first_letter + digit - 10 { return none }
    has_letters = has_letters or digit >= 10
    spec before = bytes
    prove half_byte(bytes, k) == 0
    bytes[k % 16] |= u8(digit) << (4 * (k / 16))
    prove every i in 0..digit_count {
      half_byte(bytes, i) == if i == k { digit } else { half_byte(before, i) }
    }
  }

  if @needs_letter and not has_letters { return none }
  pair = Pair { low: bytes.load_le64(0), high: bytes.load_le64(8) }
  prove every at in 0..16 { pair.byte(at) == bytes[at] }
  pair
}

// Appends the value.
pub fn Form.spell(self, pair: Pair, edit out: List<u8>) {
  claim every spelled: List<u8> {
    if @holds(pair, spelled) { out == old out + spelled }
  } by {
    has_one_spelling(self, pair, spelled, out[old out.size..])
  }

  var value = [u8('-'); digit_count + 4]
  for k in 0..digit_count {
    word = if k % 16 < 8 { pair.low } else { pair.high }
    digit = u8((word >> (8 * (k % 8) + 4 * (k / 16))) & 15)
    prove digit == pair.half_byte(k)
    value[@place_of(k)] = digit + (if digit < 10 { '0' } else { @first_letter - 10 })
  }

  out.extend(value[..@size()])
}

inline fn Form.place_of(self, digit: Int) -> Int {
  if @has_dashes and digit is 8 | 13 | 18 | 23 { digit_count + digit % 4 } else { digit }
}

// Appends the pairs of the cells that `read` would accept, if they're quoted as expected, and
// returns the other rows.
pub simd fn Form.read_cells(
  self,
  cells: Cells,
  is_quoted: Bool,
  edit packed: List<Pair>,
) -> List<u32> {
  var is_dash = [u8(0); digit_count]
  for at in dashes { is_dash[at] = u8(Int(@has_dashes)) }
  expected = Expected {
    form: proof_only(self),
    is_dash,
    dash_mask: masks.bitmask_x32(k => is_dash[k] != 0),
    first_letter: @first_letter,
    needs_letter: @needs_letter,
    is_quoted,
    cell_size: @size() + 2 * Int(is_quoted),
  }

  cells.pack_each(edit packed, Pair {}, (cell, size) => expected.read_cell(cell, size))
}

// A form's cells, worked out once for a whole batch.
type Expected {
  form: ProofOnly<Form>,
  is_dash: [u8; digit_count],
  dash_mask: u32,
  first_letter: u8,
  needs_letter: Bool,
  is_quoted: Bool,
  cell_size: Size,
}
  claim every k in 0..digit_count {
    (@is_dash[k] != 0) == (@form.has_dashes and k is 8 | 13 | 18 | 23)
  }
  claim every k in 0..digit_count { has_bit(@dash_mask, k) == (@is_dash[k] != 0) }
  claim @first_letter == @form.first_letter and @needs_letter == @form.needs_letter
  claim @cell_size == @form.size() + 2 * Int(@is_quoted)

inline fn Expected.read_cell(self, whole: [u8], size: Int) -> Pair? {
  require whole.size == grids.padding
  claim if result is some(pair) {
    grids.bare_value(whole, size, @is_quoted) is some(value) and @form.holds(pair, value)
  }

  cell = whole[Int(@is_quoted)..]
  var last_four = [u8(0); digit_count]
  var digits = [u8(0); digit_count]
  var letters = [u8(0); digit_count]
  for k in 0..digit_count { last_four[k] = cell[digit_count + k % 4] }
  for k in 0..digit_count {
    invariant every i in 0..k {
      letters[i] == cell[@form.place_of(i)] -% @first_letter
        and digits[i] == cell[@form.place_of(i)] -% '0'
    }

    char = if @is_dash[k] != 0 { last_four[k] } else { cell[k] }
    letters[k] = char -% @first_letter
    digits[k] = char -% '0'
  }

  are_letters = masks.bitmask_x32(k => letters[k] < 6)
  is_valid = size == @cell_size
    and are_letters | masks.bitmask_x32(k => digits[k] < 10) == u32.max_value()
    and masks.bitmask_x32(k => cell[k] == '-') == @dash_mask
    and (are_letters != 0 or not @needs_letter)
    and (whole[0] == '"') == @is_quoted
  if not is_valid { return none }

  prove every k in 0..digit_count { letters[k] < 6 or digits[k] < 10 }

  spec before = digits
  for k in 0..digit_count {
    invariant every i in 0..digit_count {
      digits[i] == if i < k and letters[i] < 6 { letters[i] +% 10 } else { before[i] }
    }

    digits[k] = if letters[k] < 6 { letters[k] +% 10 } else { digits[k] }
  }

  pair = pair_of(digits)
  prove every k in 0..digit_count { cell[@form.place_of(k)] == @form.char_for(pair.half_byte(k)) }

  proof has_no_quote(@form, pair, cell[..@form.size()])
  pair
}

inline fn pair_of(digits: [u8; digit_count]) -> Pair {
  proved require every digit in digits { digit < 16 }
  claim every k in 0..digit_count { result.half_byte(k) == digits[k] } by bits

  Pair {
    low: digits.load_le64(0) | (digits.load_le64(16) <<% 4),
    high: digits.load_le64(8) | (digits.load_le64(24) <<% 4),
  }
}

// Distinct values of one form.
pub data Uuids { form: Form, pairs: List<Pair> }

pub Uuids is Hashed {
  fn count(self) -> Size { @pairs.size }

  fn hash_at(self, index: Int) -> u64 { @pairs[index].hash() }

  fn is_same(self, index: Int, other: Uuids, other_index: Int) -> Bool {
    @pairs[index] == other.pairs[other_index] and @form == other.form
  }

  fn prefetch(self, index: Int) { @pairs.prefetch(index) }

  fn arrange(edit self, edit counts: List<u32>, take value_shards: List<u8>, starts: [Size]) {
    shards.arrange_in_place(value_shards, starts, (from, to) => {
      @pairs.prefetch(to + 8)
      @pairs.swap(from, to)
      if not counts.is_empty() { counts.swap(from, to) }
    })
  }
}
