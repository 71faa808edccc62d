// Counts values that have been packed into two words.
import ./dictionary { scramble }

pub data Pair { low: u64, high: u64 }

pub inline fn Pair.hash(self) -> u64 { scramble(@low +% mixed(@high)) }

inline fn mixed(word: u64) -> u64 { word.rotate_left(29) *% 0xd134_2543_de82_ef95 }

// `counts[i]` rows hold `pairs[i]`. `counts` is empty if each pair was seen once.
pub data CountedPairs { pairs: List<Pair> = [], counts: List<u32> = [] }

const min_slots = 1 << 8

// A table this small fits in the cache. It's kept nearly empty, so that few searches take two
// steps.
const max_cached_slots = 1 << 16

// How many pairs ahead a slot is prefetched. The pair in it is prefetched half as far ahead.
const lookahead = 32

// A hash table with linear probing, whose size is a power of two. A slot is 0 if it's vacant. If
// not, it has a position in `pairs` plus one, and the pair's hash in the bits that are left.
pub type PairCounter { pairs: List<Pair> = [], counts: List<u32> = [], slots: List<u32> }

pub fn PairCounter.new() -> PairCounter { PairCounter { slots: List.filled(min_slots, u32(0)) } }

pub fn PairCounter.finish(take self) -> CountedPairs {
  has_repeats = @counts.any(count => count > 1)
  CountedPairs { pairs: @pairs, counts: if has_repeats { @counts } else { [] } }
}

pub fn PairCounter.add_all(edit self, batch: [Pair]) {
  var done: Size = 0
  while done < batch.size {
    if @pairs.size == capacity(@slots.size) { @grow() }
    done += if @slots.size > max_cached_slots {
      @add_until_full(batch[done..], is_large: true)
    } else {
      @add_until_full(batch[done..], is_large: false)
    }
  }
}

fn capacity(slot_count: Size) -> Size {
  if slot_count > max_cached_slots { slot_count / 2 } else { slot_count / 8 }
}

// Returns how many pairs it added.
inline fn PairCounter.add_until_full(edit self, batch: [Pair], is_large: Bool) -> Size {
  limit = capacity(@slots.size)
  in_position = position_mask(@slots.size)
  for i, pair in batch {
    if is_large and i + lookahead < batch.size {
      @slots.prefetch(home(batch[i + lookahead].hash(), @slots.size))
      hash = batch[i + lookahead / 2].hash()
      slot = @slots[home(hash, @slots.size)]
      position = if (slot ^ u32.wrap(hash)) & ~in_position == 0 {
        Int(slot & in_position)
      } else {
        0
      }

      @pairs.prefetch(position - 1)
      @counts.prefetch(position - 1)
    }

    hash = pair.hash()
    tag = u32.wrap(hash) & ~in_position
    var at = home(hash, @slots.size)
    loop {
      slot = @slots[at]
      if slot == 0 {
        @pairs.push(pair)
        @counts.push(1)
        @slots[at] = tag | u32(@pairs.size)
        if @pairs.size == limit { return i + 1 }
        break
      }

      position = Int(slot & in_position) - 1
      if slot & ~in_position == tag and @pairs[position] == pair {
        @counts[position] += 1
        break
      }

      at = (at + 1) & (@slots.size - 1)
    }
  }

  batch.size
}

fn PairCounter.grow(edit self) {
  size = @slots.size * (if @slots.size > 16 * max_cached_slots { 2 } else { 4 })
  @slots = []
  @slots = List.filled(size, u32(0))
  in_position = position_mask(size)
  for position, pair in @pairs {
    if @pairs.get(position + lookahead) is some(ahead) { @slots.prefetch(home(ahead.hash(), size)) }
    hash = pair.hash()
    var at = home(hash, size)
    while @slots[at] != 0 { at = (at + 1) & (size - 1) }
    @slots[at] = (u32.wrap(hash) & ~in_position) | u32(position + 1)
  }
}

inline fn position_mask(slot_count: Size) -> u32 { u32(min(slot_count, 1 << 32) - 1) }

inline fn home(hash: u64, slot_count: Size) -> Int { Int(hash.mul_high(u64(slot_count))) }
