// Counts distinct byte strings, and keeps them in the order that they first appear.
import ./shards { Hashed }

// Spreads a word's bits over the whole word, since packed digits differ in only a few.
pub inline fn scramble(bits: u64) -> u64 {
  golden_ratio: u64 = 0x9e37_79b9_7f4a_7c15
  (bits *% golden_ratio) ^ bits.mul_high(golden_ratio)
}

// Two words at a time go into the hash. The last two may overlap the ones before.
inline fn hash_of(value: [u8]) -> u64 {
  var hash = scramble(u64(value.size) + 1)
  if value.size < 8 { return scramble(hash ^ value.load_le64_padded()) }
  var at: Size = 0
  while at + 16 < value.size {
    hash = absorb(hash, value.load_le64(at), value.load_le64(at + 8))
    at += 16
  }

  absorb(hash, value.load_le64(max(value.size - 16, 0)), value.load_le64(value.size - 8))
}

inline fn absorb(hash: u64, first: u64, second: u64) -> u64 {
  scramble((hash ^ first) +% scramble(second))
}

// Byte strings, stored end to end.
pub type Values { bytes: List<u8> = [], ends: List<Size> = [] }

pub fn Values.new() -> Values { Values {} }

pub Values is Hashed {
  fn count(self) -> Size { @ends.size }

  fn hash_at(self, index: Int) -> u64 { hash_of(@at(index)) }

  fn is_same(self, index: Int, other: Values, other_index: Int) -> Bool {
    @at(index) == other.at(other_index)
  }

  fn prefetch(self, index: Int) { @ends.prefetch(index) }

  fn arrange(edit self, edit counts: List<u32>, take value_shards: List<u8>, starts: [Size]) {
    order = shards.order_of(value_shards, starts)
    self = @picked(order)
    if not counts.is_empty() { counts = order.map(index => counts[index]) }
  }
}

fn Values.picked(self, indexes: [u32]) -> Values {
  var values = Values()
  values.bytes.reserve_exact(indexes.sum(index => @at(index).size))
  values.ends.reserve_exact(indexes.size)
  for index in indexes { values.push(@at(index)) }
  values
}

// Keeps only the values at these rising indexes.
pub fn Values.keep(edit self, indexes: [u32]) {
  var end: Size = 0, kept_ends = List<Size>()
  kept_ends.reserve_exact(indexes.size)
  for index in indexes {
    size = @at(index).size
    @bytes.copy_items(@ends[index] - size, end, size)
    end += size
    kept_ends.push(end)
  }

  @bytes.truncate(end)
  @ends = kept_ends
}

pub spec fn Values.item(self, index: Int) -> [u8] {
  start = if index == 0 { 0 } else { @ends.get(index - 1) else 0 }
  @bytes.slice(start, @ends.get(index) else 0) else []
}

pub inline fn Values.at(self, index: Int) -> [u8] {
  claim result == @item(index)

  start = if index == 0 { 0 } else { @ends[index - 1] }
  @bytes[start..@ends[index]]
}

pub inline fn Values.push(edit self, value: [u8]) {
  @bytes.extend(value)
  @ends.push(@bytes.size)
}

// Has `write` append the next value's bytes, and keeps it only if `is_wanted` says so.
pub inline fn Values.push_if(edit self, write: fn(edit List<u8>), is_wanted: fn([u8]) -> Bool) {
  start = @bytes.size
  write(edit @bytes)
  if is_wanted(@bytes[start..]) { @ends.push(@bytes.size) } else { @bytes.truncate(start) }
}

// How many values ahead a slot is prefetched.
const lookahead = 16

// A slot's low half has a position in `values` plus one, or 0 if it's vacant. Its high half has the
// top of the value's hash, which is all that's needed to move it to a larger table.
const in_position: u64 = (1 << 32) - 1

// A hash table with linear probing. Its size is a power of two, and it's at most half full.
// `values.at(i)` was added `counts[i]` times.
pub type Dictionary { values: Values, counts: List<u32>, slots: List<u64> }

pub fn Dictionary.new() -> Dictionary {
  Dictionary { values: Values(), counts: [], slots: List.filled(16, u64(0)) }
}

// Returns the values and their counts, with no room to spare.
pub fn Dictionary.finish(take self) -> (Values, List<u32>) {
  @slots = []
  @values.bytes.shrink_to_fit()
  @values.ends.shrink_to_fit()
  @counts.shrink_to_fit()
  (@values, @counts)
}

pub fn Dictionary.add(edit self, value: [u8], times: u32) {
  @add_hashed(value, hash_of(value), times)
}

pub fn Dictionary.add_all(edit self, batch: Values) {
  hashes = List.filled_by(batch.count(), i => hash_of(batch.at(i)))
  for i, hash in hashes {
    if hashes.get(i + lookahead) is some(ahead) { @slots.prefetch(home(ahead, @slots.size)) }
    @add_hashed(batch.at(i), hash, 1)
  }
}

inline fn Dictionary.add_hashed(edit self, value: [u8], hash: u64, times: u32) {
  var at = home(hash, @slots.size)
  while @slots[at] != 0 {
    position = Int(@slots[at] & in_position) - 1
    if (@slots[at] ^ hash) & ~in_position == 0 and @values.at(position) == value {
      @counts[position] += times
      return
    }

    at = (at + 1) & (@slots.size - 1)
  }

  @values.push(value)
  @counts.push(times)
  @slots[at] = (hash & ~in_position) | u32(@counts.size)
  if 2 * @counts.size > @slots.size { @grow() }
}

fn Dictionary.grow(edit self) {
  var slots = List.filled(@slots.size * (if @slots.size < 1 << 16 { 4 } else { 2 }), u64(0))
  for slot in @slots {
    if slot == 0 { continue }
    var at = home(slot, slots.size)
    while slots[at] != 0 { at = (at + 1) & (slots.size - 1) }
    slots[at] = slot
  }

  @slots = slots
}

// Where the search for a hash, or for the value in a slot, starts.
inline fn home(hash: u64, slot_count: Size) -> Int {
  Int((hash & ~in_position).mul_high(u64(slot_count)))
}
