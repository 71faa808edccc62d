// Timestamps, which differ only in the digits at fixed places. Each is packed into one word.
part proofs/stamps

import masks
import sorted/numbers as vector_sorts
import ./dictionary { scramble }
import ./grids { Cells }
import ./profiles

// Shorter values, such as dates, repeat too often to be worth listing row by row.
const min_size = 16
const max_size = 32

// Each digit takes four bits.
const max_places = 16

// A way to write a time: `template`, with any digit in place of the zero at each of `places`.
pub type Stamp { template: List<u8>, places: List<u8> }
  where min_size <= template.size <= max_size, places.size <= max_places
  claim every at in @places { @template.get(at) == '0' }
  claim are_distinct(@places) and not @template.has('"')

spec fn are_distinct(places: [u8]) -> Bool {
  every j in 0..places.size {
    every i in 0..j { places[i] != places[j] }
  }
}

spec fn digit_in(packed: u64, place: Int) -> u8 {
  require 0 <= place < max_places

  u8.wrap(packed >> shift_of(place)) & 15
}

spec fn Stamp.holds(self, packed: u64, value: [u8]) -> Bool {
  value.size == @template.size
    and (every place, at in @places {
      value[at] == '0' + Int(digit_in(packed, place)) and value[at] <= '9'
    })
    and (every place in @places.size..max_places { digit_in(packed, place) == 0 })
    and every at in 0..value.size {
      value[at] == @template[at] or any other in @places { other == at }
    }
}

// Two times in one column get the same word exactly when they're spelled the same.
pub proof fn packing_is_exact(stamp: Stamp, a: [u8], a_word: u64, b: [u8], b_word: u64) {
  require stamp.holds(a_word, a), stamp.holds(b_word, b)
  claim (a_word == b_word) == (a == b)

  same_digits_same_word(a_word, b_word)
}

// If `value` has too many digits, those that are the same throughout `sample` are taken as fixed.
pub fn Stamp.like(value: [u8], sample: [List<u8>]) -> Stamp? {
  if not min_size <= value.size <= max_size or value.has('"') { return none }
  if not profiles.is_measurement(value) { return none }

  var places = List.filled_by(value.size, at => u8(at)).filter(at => value[at].is_digit())
  prove are_distinct(places)
  prove every at in places { at < value.size }
  if places.size > max_places {
    places.sort_by(at => (sample.all(other => other.get(at) == value[at]), -Int(at)))
    places.truncate(max_places)
  }

  var template = copy value
  for at in places { template[at] = '0' }

  Stamp { template, places }
}

// The first eight digits are in the low halves of a word's bytes, and the rest in the high halves.
inline fn shift_of(place: Int) -> Int { 8 * (place % 8) + 4 * (place / 8) }

pub fn Stamp.spell(self, packed: u64) -> List<u8> {
  claim every spelled: List<u8> {
    if @holds(packed, spelled) { result == spelled }
  }

  var value = copy @template
  for place, at in @places {
    invariant every i, other in @places {
      value[other] == '0' + (if i < place { Int(digit_in(packed, i)) } else { 0 })
    }

    invariant every i in 0..value.size {
      value[i] == @template[i] or any other in @places { other == i }
    }

    value[at] += u8((packed >> shift_of(place)) & 15)
  }

  value
}

// Returns the word that `spell` turns into `value`, if there is one.
pub fn Stamp.read(self, value: [u8]) -> u64? {
  claim if result is some(packed) { @holds(packed, value) }

  if value.size != @template.size { return none }
  var packed: u64 = 0, blanked = copy value
  for place, at in @places {
    invariant every i in 0..place {
      value[@places[i]] == '0' + Int(digit_in(packed, i)) and value[@places[i]] <= '9'
    }

    invariant every i in place..max_places { digit_in(packed, i) == 0 }
    invariant every i in 0..value.size {
      blanked[i] == value[i] or any other in @places { other == i }
    }

    digit = try value[at].to_digit(10)
    proof adds_digit(packed, place, digit)
    packed |= u64(digit) << shift_of(place)
    blanked[at] = '0'
  }

  if blanked == @template { packed } else { none }
}

// Appends the words of most cells that `read` would accept, and returns the other rows.
pub simd fn Stamp.read_cells(
  self,
  cells: Cells,
  is_quoted: Bool,
  edit words: List<u64>,
) -> List<u32> {
  expected = Expected.of(self, is_quoted)
  cells.pack_each(edit words, 0, (cell, size) => expected.read_cell(cell, size))
}

// A stamp's cells, worked out once for a whole batch. Each byte may be `slack` above the
// template's. Spare places read a mark, which gives 0.
type Expected {
  stamp: ProofOnly<Stamp>,
  template: [u8; max_size],
  slack: [u8; max_size],
  places: [u8; max_size],
  is_quoted: Bool,
  cell_size: Size,
}
  claim @cell_size == @stamp.template.size + 2 * Int(@is_quoted)
  claim every at, byte in @stamp.template {
    @template[at] == byte
      and @slack[at] == if any other in @stamp.places { other == at } { 9 } else { 0 }
  }
  claim every place, at in @places {
    if place < @stamp.places.size {
      at == @stamp.places[place]
    } else {
      at < max_size and @slack[at] == 0
    }
  }

inline fn Expected.of(stamp: Stamp, is_quoted: Bool) -> Expected {
  claim result.stamp == stamp and result.is_quoted == is_quoted

  mark = stamp.template.find_where(byte => not byte.is_digit()) else panic("a time has a mark")
  var template = [u8(0); max_size], slack = [u8(255); max_size], places = [u8(mark); max_size]
  template[..stamp.template.size].copy_from(stamp.template)
  slack[..stamp.template.size].fill(0)
  places[..stamp.places.size].copy_from(stamp.places)
  for at in stamp.places { slack[at] = 9 }

  cell_size = stamp.template.size + 2 * Int(is_quoted)
  Expected { stamp: proof_only(stamp), template, slack, places, is_quoted, cell_size }
}

inline fn Expected.read_cell(self, cell: [u8], size: Int) -> u64? {
  require cell.size == grids.padding
  claim if result is some(packed) {
    grids.bare_value(cell, size, @is_quoted) is some(value) and @stamp.holds(packed, value)
  }

  quote_size = Int(@is_quoted)
  var digits = [u8(0); max_size], picked = [u8(0); max_size]
  for k in 0..max_size { digits[k] = cell[quote_size + k] -% @template[k] }
  for k in 0..max_size { picked[k] = digits[Int(@places[k] & (max_size - 1))] }
  wrong = masks.bitmask_x32(k => digits[k] > @slack[k])
  if wrong != 0 or size != @cell_size or (cell[0] == '"') != @is_quoted { return none }
  prove every k in 0..max_size { digits[k] <= @slack[k] }
  spec value = cell[quote_size..size - quote_size]
  prove not value.has('"')
  word_of(picked)
}

inline fn word_of(digits: [u8; max_size]) -> u64 {
  proved require every digit in digits { digit < 16 }
  claim every place in 0..max_places { digit_in(result, place) == digits[place] } by bits

  digits.load_le64(0) | (digits.load_le64(8) <<% 4)
}

// Distinct words: those in `singles` were seen once, and `others[i]` was seen `counts[i]` times.
pub data CountedWords { singles: List<u64>, others: List<u64>, counts: List<u32> }

// Most times are seen only once, and a sieve of hash bits shows that much faster than sorting does.
pub simd fn count(take words: List<u64>) -> CountedWords {
  // An item's low half has the bits of each word that was seen, and its high half those seen again.
  var sieve = List.filled(words.size / 3 + 1, u64(0)), group = Group {}
  for part in words.chunks(group_size) {
    group.locate(part, sieve)
    for k in 0..part.size {
      edit item = sieve[group.places[k]]
      bits = u64(group.bits[k])
      item |= bits | (if item & bits == bits { bits << 32 } else { 0 })
    }
  }

  var suspects = List<u64>(), single_count: Size = 0, aside = [u64(0); group_size]
  for start in 0..words.size by group_size {
    size = min(group_size, words.size - start)
    group.locate(words[start..start + size], sieve)
    var aside_count: Size = 0
    for k in 0..size {
      word = words[start + k]
      is_suspect = u32(sieve[group.places[k]] >> 32) & group.bits[k] == group.bits[k]
      (words[single_count], aside[aside_count]) = (word, word)
      single_count += Int(not is_suspect)
      aside_count += Int(is_suspect)
    }

    suspects.extend(aside[..aside_count])
  }

  words.truncate(single_count)
  vector_sorts.sort_u64s(edit suspects)
  var counted = CountedWords { singles: words, others: [], counts: [] }
  for word in suspects {
    if counted.others.last() == word {
      counted.counts[counted.counts.size - 1] += 1
    } else {
      counted.others.push(word)
      counted.counts.push(1)
    }
  }

  counted
}

const group_size = 256

// Where in the sieve each of a group of words belongs, and its two bits there.
data Group {
  places: [u32; group_size] = [0; group_size],
  bits: [u32; group_size] = [0; group_size],
}

// This also starts loading those places.
simd fn Group.locate(edit self, words: [u64], sieve: [u64]) {
  require words.size <= group_size, sieve.size < 1 << 32

  for k, word in words {
    folded = (word ^ (word >> 29)) *% 0x9e37_79b9_7f4a_7c15
    @places[k] = u32(((folded >> 32) * u64(sieve.size)) >> 32)
    @bits[k] = (u32(1) << Int((folded >> 27) & 31)) | (u32(1) << Int((folded >> 22) & 31))
  }

  for k in 0..words.size { sieve.prefetch(@places[k]) }
}

// Whether the words repeat so much that a dictionary would be smaller than the list. It estimates
// how many are distinct from those whose hashes end in a zero byte.
pub fn are_repetitive(words: [u64]) -> Bool {
  var sample = words.filter(word => scramble(word) & 255 == 0)
  vector_sorts.sort_u64s(edit sample)
  sample.dedup()
  8 * 256 * sample.size < words.size
}
