// Counts values that have been packed into two words.
import ./dictionary { scramble }

pub data Pair { low: u64 = 0, high: u64 = 0 }

pub spec fn Pair.byte(self, at: Int) -> u8 {
  require 0 <= at < 16

  if at < 8 { u8.wrap(@low >> (8 * at)) } else { u8.wrap(@high >> (8 * (at - 8))) }
}

pub spec fn Pair.half_byte(self, at: Int) -> u8 {
  require 0 <= at < 32

  if at < 16 { @byte(at) & 15 } else { @byte(at - 16) >> 4 }
}

pub proof fn same_bytes_same_pair(a: Pair, b: Pair) {
  claim (a == b) == every at in 0..16 { a.byte(at) == b.byte(at) } by bits
}

pub inline fn Pair.hash(self) -> u64 { scramble(@low +% mixed(@high)) }

inline fn mixed(word: u64) -> u64 { word.rotate_left(29) *% 0xd134_2543_de82_ef95 }

// `counts[i]` rows hold `pairs[i]`. `counts` is empty if each pair was seen once.
pub data CountedPairs { pairs: List<Pair> = [], counts: List<u32> = [] }

// A table with room for this few pairs fits in the cache. It's kept nearly empty, so that few
// searches take two steps.
const max_cached_pairs = 1 << 13

// How many pairs ahead a slot is prefetched. The pair in it is prefetched half as far ahead.
const lookahead = 32

// A hash table with linear probing. A slot is 0 if it's vacant. If not, it has a position in
// `pairs` plus one, and the pair's hash in the bits that are left.
pub type PairCounter {
  expected_rows: Size,
  rows: Size = 0,
  pairs: List<Pair> = [],
  counts: List<u32> = [],  // In a large table, it's empty until a pair is repeated.
  capacity: Size = 0,
  slots: List<u32> = [],
}

// `expected_rows` is only a guess, which saves growing a key's table step by step.
pub fn PairCounter.new(expected_rows: Size) -> PairCounter { PairCounter { expected_rows } }

pub fn PairCounter.finish(take self) -> CountedPairs {
  @slots = []
  if @capacity - @pairs.size > @pairs.size / 8 { @pairs.shrink_to_fit() }
  if @rows == @pairs.size { @counts = [] }
  @counts.shrink_to_fit()
  CountedPairs { pairs: @pairs, counts: @counts }
}

pub fn PairCounter.add_all(edit self, batch: [Pair]) {
  var rest = batch
  while not rest.is_empty() {
    if @pairs.size == @capacity { @grow() }
    done = if @capacity <= max_cached_pairs { @add_to_small(rest) } else { @add_to_large(rest) }
    @rows += done
    rest = rest[done..]
  }
}

// Nearly every pair is a repeat here, so those get a loop of their own. Returns how many it added
// before the table was full.
fn PairCounter.add_to_small(edit self, batch: [Pair]) -> Size {
  @counts.grow_to(@pairs.size, 1)
  var done: Size = 0
  while @pairs.size < @capacity {
    (repeats, vacant) = count_repeats(batch[done..], @slots, @pairs, edit @counts)
    done += repeats
    pair = batch.get(done) else break
    @pairs.push(pair)
    @counts.push(1)
    @slots[vacant] = u32(@pairs.size)
    done += 1
  }

  done
}

// Counts pairs up to the first new one. Returns how many there were, and the new one's slot.
simd fn count_repeats(
  batch: [Pair],
  slots: [u32],
  pairs: [Pair],
  edit counts: [u32],
) -> (Size, Int) {
  require counts.size == pairs.size

  for i in 0..batch.size {
    (low, high) = (batch[i].low, batch[i].high)
    var at = home(batch[i].hash(), slots.size)
    loop {
      position = Int(slots[at]) - 1
      if position < 0 { return (i, at) }
      if pairs[position].low == low and pairs[position].high == high {
        counts[position] += 1
        break
      }

      at = next_slot(at, slots.size)
    }
  }

  (batch.size, 0)
}

// Returns how many it added, which may be none if it had to start keeping counts.
fn PairCounter.add_to_large(edit self, batch: [Pair]) -> Size {
  // Making room first keeps calls out of the loop.
  var size: Size = @pairs.size
  @pairs.grow_by(min(batch.size, @capacity - size), Pair {})
  if not @counts.is_empty() { @counts.grow_to(@pairs.size, 1) }
  done = fill(batch, edit @slots, position_mask(@capacity), edit @pairs, edit @counts, edit size)

  is_first_repeat = done < batch.size and size < @pairs.size
  @pairs.truncate(size)
  @counts.truncate(size)
  if is_first_repeat { @counts.grow_to(size, 1) }
  done
}

// Returns how many of `batch` it added. It stops early if it fills `pairs`, of which `size` are in
// use, or if it meets a repeat and has no `counts`.
simd fn fill(
  batch: [Pair],
  edit slots: [u32],
  in_position: u32,
  edit pairs: [Pair],
  edit counts: [u32],
  edit size: Size,
) -> Size {
  for i, pair in batch {
    if i + lookahead < batch.size {
      slots.prefetch(home(batch[i + lookahead].hash(), slots.size))
      if not counts.is_empty() {
        likely = Int(slots[home(batch[i + lookahead / 2].hash(), slots.size)] & in_position) - 1
        pairs.prefetch(likely)
        counts.prefetch(likely)
      }
    }

    hash = pair.hash()
    tag = u32.wrap(hash) & ~in_position
    var at = home(hash, slots.size)
    loop {
      slot = slots[at]
      if slot == 0 {
        pairs[size] = pair
        size += 1
        slots[at] = tag | u32(size)
        if size == pairs.size { return i + 1 }
        break
      }

      position = Int(slot & in_position) - 1
      if slot & ~in_position == tag and pairs[position] == pair {
        edit count = counts.get(position) else return i
        count += 1
        break
      }

      at = next_slot(at, slots.size)
    }
  }

  batch.size
}

fn PairCounter.grow(edit self) {
  @capacity = if @capacity < max_cached_pairs {
    max(4 * @capacity, 32)
  } else {
    max(2 * @capacity, @likely_size())
  }

  @pairs.reserve_exact(@capacity - @pairs.size)
  @slots = []
  @slots = List.filled(@capacity * (if @capacity > max_cached_pairs { 2 } else { 8 }), u32(0))
  if @rows == @pairs.size { @counts = [] }
  in_position = position_mask(@capacity)
  for position, pair in @pairs {
    if @pairs.get(position + lookahead) is some(ahead) {
      @slots.prefetch(home(ahead.hash(), @slots.size))
    }

    hash = pair.hash()
    var at = home(hash, @slots.size)
    while @slots[at] != 0 { at = next_slot(at, @slots.size) }
    @slots[at] = (u32.wrap(hash) & ~in_position) | u32(position + 1)
  }
}

// Among n draws from a pool of d values, about n^2 / 2d are repeats. This allows for a little more.
fn PairCounter.likely_size(self) -> Size {
  repeats = @rows - @pairs.size
  pool = i128(@rows) * @rows / (2 * repeats + 1)
  Int(min(pool + pool / 4, i128(min(@expected_rows, 512 * @pairs.size))))
}

// A small table's slots have no room for a hash, which would cost more than it saved.
inline fn position_mask(capacity: Size) -> u32 {
  if capacity <= max_cached_pairs { return u32.max_value() }
  u32.max_value() >> max(32 - u64(capacity).bit_width(), 0)
}

inline fn home(hash: u64, slot_count: Size) -> Int { Int(hash.mul_high(u64(slot_count))) }

inline fn next_slot(at: Int, slot_count: Size) -> Int {
  if at + 1 == slot_count { 0 } else { at + 1 }
}
