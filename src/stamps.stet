// Timestamps, which differ only in the digits at fixed places. Each is packed into one word.
import masks
import sorted/numbers as vector_sorts
import ./dictionary { scramble }
import ./grids { Cells }
import ./profiles

// Shorter values, such as dates, repeat too often to be worth listing row by row.
const min_size = 16
const max_size = 32

// Each digit takes four bits.
const max_places = 16

// A way to write a time: `template`, with any digit in place of the zero at each of `places`.
pub type Stamp { template: List<u8>, places: List<u8> }
  where min_size <= template.size <= max_size, places.size <= max_places

// If `value` has too many digits, those that are the same throughout `sample` are taken as fixed.
pub fn Stamp.like(value: [u8], sample: [List<u8>]) -> Stamp? {
  if not min_size <= value.size <= max_size or value.has('"') { return none }
  if not profiles.is_measurement(value) { return none }

  var places = List.filled_by(value.size, at => u8(at)).filter(at => value[at].is_digit())
  if places.size > max_places {
    places.sort_by(at => (sample.all(other => other.get(at) == value[at]), -Int(at)))
    places.truncate(max_places)
  }

  var template = copy value
  for at in places { template[at] = '0' }
  Stamp { template, places }
}

// The first eight digits are in the low halves of a word's bytes, and the rest in the high halves.
inline fn shift_of(place: Int) -> Int { 8 * (place % 8) + 4 * (place / 8) }

pub fn Stamp.spell(self, packed: u64) -> List<u8> {
  var value = copy @template
  for place, at in @places { value[at] += u8((packed >> shift_of(place)) & 15) }
  value
}

// Returns the word that `spell` turns into `value`, if there is one.
pub fn Stamp.read(self, value: [u8]) -> u64? {
  if value.size != @template.size { return none }
  var packed: u64 = 0, blanked = copy value
  for place, at in @places {
    packed |= u64(try value[at].to_digit(10)) << shift_of(place)
    blanked[at] = '0'
  }

  if blanked == @template { packed } else { none }
}

// Appends the words of most cells that `read` would accept, and returns the other rows.
pub simd fn Stamp.read_cells(
  self,
  cells: Cells,
  is_quoted: Bool,
  edit words: List<u64>,
) -> List<u32> {
  // Each byte may be `slack` above the template's. Spare places read a mark, which gives 0.
  mark = @template.find_where(byte => not byte.is_digit()) else panic("a time has a mark")
  var template = [u8(0); max_size], slack = [u8(255); max_size], places = [u8(mark); max_size]
  template[..@template.size].copy_from(@template)
  slack[..@template.size].fill(0)
  places[..@places.size].copy_from(@places)
  for at in @places { slack[at] = 9 }

  quote_size = Int(is_quoted)
  cell_size = @template.size + 2 * quote_size
  cells.pack_each(edit words, 0, (cell, size) => {
    var digits = [u8(0); max_size], picked = [u8(0); max_size]
    for k in 0..max_size { digits[k] = cell[quote_size + k] -% template[k] }
    for k in 0..max_size { picked[k] = digits[Int(places[k] & (max_size - 1))] }
    wrong = masks.bitmask_x32(k => digits[k] > slack[k])
    if wrong != 0 or size != cell_size or (cell[0] == '"') != is_quoted { return none }
    picked.load_le64(0) | (picked.load_le64(8) <<% 4)
  })
}

// Distinct words: those in `singles` were seen once, and `others[i]` was seen `counts[i]` times.
pub data CountedWords { singles: List<u64>, others: List<u64>, counts: List<u32> }

// Most times are seen only once, and a sieve of hash bits shows that much faster than sorting does.
pub simd fn count(take words: List<u64>) -> CountedWords {
  // An item's low half has the bits of each word that was seen, and its high half those seen again.
  var sieve = List.filled(words.size / 3 + 1, u64(0)), group = Group {}
  for part in words.chunks(group_size) {
    group.locate(part, sieve)
    for k in 0..part.size {
      edit item = sieve[group.places[k]]
      bits = u64(group.bits[k])
      item |= bits | (if item & bits == bits { bits << 32 } else { 0 })
    }
  }

  var suspects = List<u64>(), single_count: Size = 0, aside = [u64(0); group_size]
  for start in 0..words.size by group_size {
    size = min(group_size, words.size - start)
    group.locate(words[start..start + size], sieve)
    var aside_count: Size = 0
    for k in 0..size {
      word = words[start + k]
      is_suspect = u32(sieve[group.places[k]] >> 32) & group.bits[k] == group.bits[k]
      (words[single_count], aside[aside_count]) = (word, word)
      single_count += Int(not is_suspect)
      aside_count += Int(is_suspect)
    }

    suspects.extend(aside[..aside_count])
  }

  words.truncate(single_count)
  vector_sorts.sort_u64s(edit suspects)
  var counted = CountedWords { singles: words, others: [], counts: [] }
  for word in suspects {
    if counted.others.last() == word {
      counted.counts[counted.counts.size - 1] += 1
    } else {
      counted.others.push(word)
      counted.counts.push(1)
    }
  }

  counted
}

const group_size = 256

// Where in the sieve each of a group of words belongs, and its two bits there.
data Group {
  places: [u32; group_size] = [0; group_size],
  bits: [u32; group_size] = [0; group_size],
}

// This also starts loading those places.
simd fn Group.locate(edit self, words: [u64], sieve: [u64]) {
  require words.size <= group_size, sieve.size < 1 << 32

  for k, word in words {
    folded = (word ^ (word >> 29)) *% 0x9e37_79b9_7f4a_7c15
    @places[k] = u32(((folded >> 32) * u64(sieve.size)) >> 32)
    @bits[k] = (u32(1) << Int((folded >> 27) & 31)) | (u32(1) << Int((folded >> 22) & 31))
  }

  for k in 0..words.size { sieve.prefetch(@places[k]) }
}

// Whether the words repeat so much that a dictionary would be smaller than the list. It estimates
// how many are distinct from those whose hashes end in a zero byte.
pub fn are_repetitive(words: [u64]) -> Bool {
  var sample = words.filter(word => scramble(word) & 255 == 0)
  vector_sorts.sort_u64s(edit sample)
  sample.dedup()
  8 * 256 * sample.size < words.size
}
