// Numbers distinct byte strings in the order that they first appear.
import xxh
import ./shards { Hashed }

const max_cached_slots = 1 << 15
const max_packed_size = 7
const hashed_bit: u64 = 1 << 63

// A value of up to seven bytes is packed into its fingerprint with its size, so equal fingerprints
// settle the comparison. A longer one is hashed, and its bytes still have to be compared.
pub fn fingerprint(value: [u8]) -> u64 {
  if value.size > max_packed_size { return xxh.xxh64(value) | hashed_bit }
  value.load_le64_padded() | (u64(value.size) << 56)
}

// Byte strings, stored end to end.
pub type Values { bytes: List<u8> = [], ends: List<Size> = [] }

pub fn Values.new() -> Values { Values {} }

pub Values is Hashed {
  fn count(self) -> Size { @ends.size }

  fn hash_at(self, index: Int) -> u64 { scramble(fingerprint(@at(index))) }

  fn is_same(self, index: Int, other: Values, other_index: Int) -> Bool {
    @at(index) == other.at(other_index)
  }

  fn picked(self, indexes: [u32]) -> Values {
    var values = Values()
    values.bytes.reserve_exact(indexes.sum(index => @at(index).size))
    values.ends.reserve_exact(indexes.size)
    for index in indexes { values.push(@at(index)) }
    values
  }
}

pub fn Values.at(self, index: Int) -> [u8] {
  start = if index == 0 { 0 } else { @ends[index - 1] }
  @bytes[start..@ends[index]]
}

pub fn Values.push(edit self, value: [u8]) {
  @bytes.extend(value)
  @ends.push(@bytes.size)
}

// No value has this fingerprint, whose size byte is too large for a packed one.
const vacant: u64 = 0x7f << 56

data Slot { fingerprint: u64 = vacant, number: u32 = 0 }

// A hash table with linear probing. Its size is a power of two, and it's at most 3/4 full.
pub type Dictionary { pub readonly values: Values, slots: List<Slot> }

pub fn Dictionary.new() -> Dictionary {
  Dictionary { values: Values(), slots: List.filled(16, Slot {}) }
}

// Returns the value's number. A new value gets the next one.
pub inline fn Dictionary.number(edit self, value: [u8]) -> u32 {
  @number_by(value, fingerprint(value))
}

// Starts loading the slot that `number` will need. In a table that fits in the cache, hashing the
// value twice would cost more than it saves.
pub inline fn Dictionary.prefetch(self, value: [u8]) {
  if @slots.size > max_cached_slots { @slots.prefetch(home(fingerprint(value), @slots.size)) }
}

inline fn Dictionary.number_by(edit self, value: [u8], wanted: u64) -> u32 {
  var at = home(wanted, @slots.size)
  loop {
    slot = @slots[at]
    if slot.fingerprint == wanted and (wanted < hashed_bit or @values.at(slot.number) == value) {
      return slot.number
    }

    if slot.fingerprint == vacant { break }
    at = (at + 1) & (@slots.size - 1)
  }

  number = u32(@values.count())
  @slots[at] = Slot { fingerprint: wanted, number }
  @values.push(value)
  if 4 * @values.count() > 3 * @slots.size { @grow() }
  number
}

fn Dictionary.grow(edit self) {
  var slots = List.filled(2 * @slots.size, Slot {})
  for slot in @slots {
    if slot.fingerprint == vacant { continue }
    var at = home(slot.fingerprint, slots.size)
    while slots[at].fingerprint != vacant { at = (at + 1) & (slots.size - 1) }
    slots[at] = slot
  }

  @slots = slots
}

// The slot at which the search for a fingerprint starts.
fn home(wanted: u64, slot_count: Size) -> Int { Int(scramble(wanted) & u64(slot_count - 1)) }

// Spreads a fingerprint's bits over the whole word, since packed digits differ in only a few.
pub fn scramble(bits: u64) -> u64 {
  golden_ratio: u64 = 0x9e37_79b9_7f4a_7c15
  (bits *% golden_ratio) ^ bits.mul_high(golden_ratio)
}
