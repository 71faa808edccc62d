// Codes values by hashing them.
//
// Imagine all the columns' distinct values in one list. A value's code is the first position at
// which it appears there. So the values that a column brings in get neighboring codes, and an
// intersection of unrelated columns can skip nearly everything.
//
// Values are divided among shards by their hash. Each shard is coded on its own, on any core, with
// a table that's small enough for the cache.
part proofs/shards

import parallel
import sorted/numbers as vector_sorts
import ./numbers { Counted }
import ./rising { Run }

const max_shard_bits = 8
const usual_shard_size = 1 << 12

// A list of distinct values.
pub trait Hashed {
  count(self) -> Size
  prefetch(self, index: Int)
  hash_at(self, index: Int) -> u64
  is_same(self, index: Int, other: Self, other_index: Int) -> Bool

  // Sorts the values by `shards`, which has an item for each. `counts` moves with them, unless it's
  // empty. Shard s is to start at `starts[s]`.
  arrange(edit self, edit counts: List<u32>, take shards: List<u8>, starts: [Size])
}

// Some of a column's values, at least one. `counts` is empty if each was seen once.
pub data Bag<V> { column: Size, values: V, counts: List<u32> }

// Shard s has the values from `shard_starts[s]` up to `shard_starts[s + 1]`.
type ShardedBag<V> { bag: Bag<V>, first_code: Size, shard_starts: List<Size> = [] }

// Tells the value that a code stands for.
pub type Book<V> { bags: List<ShardedBag<V>>, pub readonly end_code: Size }

pub inline fn Book.with_value<V>(self, code: u32, visit: fn(V, Int)) {
  owner = @bags[@bags.partition_point(bag => bag.first_code <= code) - 1]
  visit(owner.bag.values, code - owner.first_code)
}

// Returns each bag's column and codes. The codes start at `first_code`.
pub fn assign<V: Hashed + Owned>(
  take bags: List<Bag<V>>,
  first_code: Size,
) -> (Book<V>, List<(Size, Counted)>) {
  // With the keys first, each gets an unbroken run of codes, with the orphans outside it.
  bags.sort_by(bag => (not bag.counts.is_empty(), -bag.values.count()))
  var sharded = List<ShardedBag<V>>(), end_code = first_code
  for bag in take bags {
    size = bag.values.count()
    sharded.push(ShardedBag { bag, first_code: end_code })
    end_code += size
  }

  shard_bits = min(u64((end_code - first_code) / usual_shard_size).bit_width(), max_shard_bits)
  sharded.parallel_each((_, edit bag) => bag.sort_by_shard(shard_bits))
  shards = parallel.filled_by(1 << shard_bits, shard => code_shard(sharded, shard))
  coded = parallel.map_parts(
    edit sharded,
    List.filled_by(sharded.size + 1, i => i),
    (index, edit part) => (part[0].bag.column, part[0].sort_by_code(index, shards)),
  )

  (Book { bags: sharded, end_code }, coded)
}

fn ShardedBag.sort_by_shard<V: Hashed + Owned>(edit self, shard_bits: Int) {
  size = @bag.values.count()
  shards =
    List.filled_by(size, i => u8(@bag.values.hash_at(i) >> 56 >> (max_shard_bits - shard_bits)))
  @shard_starts = List<Size>.filled((1 << shard_bits) + 1, 0)
  for shard in shards { @shard_starts[Int(shard) + 1] += 1 }
  for shard in 0..1 << shard_bits { @shard_starts[shard + 1] += @shard_starts[shard] }

  @bag.values.arrange(edit @bag.counts, shards, @shard_starts)
}

// Does `arrange` by swaps, for values that can be swapped, and so needs no second copy of them.
pub inline fn arrange_in_place(take shards: List<u8>, starts: [Size], swap_values: fn(Int, Int)) {
  // Each swap puts one value in its place. None waits for the one before, which is left for the
  // next round instead of being followed.
  var next_place = copy starts, is_done = false
  while not is_done {
    is_done = true
    for shard in 0..starts.size - 1 {
      for from in next_place[shard]..starts[shard + 1] {
        to = next_place[shards[from]]
        next_place[shards[from]] += 1
        shards[from] = shards[to]
        swap_values(from, to)
        is_done = false
      }
    }
  }
}

// Returns the order that `arrange` has to put the values in.
pub fn order_of(shards: [u8], starts: [Size]) -> List<u32> {
  var order = List.filled(shards.size, u32(0)), next_place = copy starts
  for index, shard in shards {
    order[next_place[shard]] = u32(index)
    next_place[shard] += 1
  }

  order
}

inline fn ShardedBag.range<V>(self, shard: Int) -> (Size, Size) {
  (@shard_starts[shard], @shard_starts[shard + 1])
}

// A value that an earlier bag has too: its index in its own bag, and its code.
data Repeat { index: u32, code: u32 }

// One shard's repeats, bag after bag. Bag b's are from `bag_starts[b]` up to `bag_starts[b + 1]`.
data Shard { repeats: List<Repeat>, bag_starts: List<u32> }

// Where a value first appears.
data Place { bag: u32, index: u32 }

fn code_shard<V: Hashed>(bags: [ShardedBag<V>], shard: Int) -> Shard {
  var firsts = Firsts(bags.sum(bag => bag.range(shard).1 - bag.range(shard).0))
  var repeats = List<Repeat>(), bag_starts: List<u32> = [0]
  bag_starts.reserve_exact(bags.size)
  for number, sharded in bags {
    if bags.get(number + 1) is some(next) { next.bag.values.prefetch(next.range(shard).0) }
    (from, to) = sharded.range(shard)
    for index in from..to {
      first = firsts.find_or_add(
        Place { bag: u32(number), index: u32(index) },
        sharded.bag.values.hash_at(index),
        other => sharded.bag.values.is_same(index, bags[other.bag].bag.values, other.index),
      ) else continue
      repeats.push(Repeat {
        index: u32(index),
        code: u32(bags[first.bag].first_code + first.index),
      })
    }

    bag_starts.push(u32(repeats.size))
  }

  Shard { repeats, bag_starts }
}

// A hash table with linear probing. A slot is 0 if it's vacant. If not, it has a position in
// `places` plus one, and the value's hash in the bits that are left.
type Firsts {
  slots: List<u32>,
  places: List<Place>,
  in_position: u32,
  entries: ProofOnly<List<Entry>> = proof_only([]),
}
  claim @entries.size == @places.size and is_power_of_two(@slots.size)
  claim every position, entry in @entries { is_reachable(@slots, @in_position, position, entry) }

// A place's hash, and the slot that it was put in.
data Entry { hash: u64, slot: Size }

inline fn Firsts.new(size: Size) -> Firsts {
  claim result.places.is_empty()

  var places = List<Place>()
  places.reserve_exact(size)
  Firsts {
    slots: List.filled(1 << u64(3 * size).bit_width(), u32(0)),
    places,
    in_position: u32.max_value() >> max(32 - u64(size + 1).bit_width(), 0),
  }
}

// Returns where the value first appeared, or else adds this place for it.
inline fn Firsts.find_or_add(
  edit self,
  place: Place,
  hash: u64,
  is_same: fn(Place) -> Bool,
) -> Place? {
  // However the hashes collide, a different value is never taken for this one.
  claim if result is some(first) {
    @places.has(first) and is_same(first) and identical(self, old self)
  }

  // And an equal value, which has the same hash, is never missed.
  claim if result is none {
    every position, earlier in old @places {
      (old @entries)[position].hash != hash or not is_same(earlier)
    }
  }

  claim if result is none {
    @places == old @places + [place]
      and (old @entries).is_prefix_of(@entries)
      and @entries[@places.size - 1].hash == hash
  }

  tag = tag_of(hash, @in_position)
  var at = home(hash, @slots.size)
  loop {
    invariant 0 <= at < @slots.size and are_filled(@slots, home(hash, @slots.size), at)
    invariant every position, entry in @entries {
      if entry.hash == hash and is_passed(home(hash, @slots.size), entry.slot, at) {
        not is_same(@places[position])
      }
    }

    slot = @slots[at]
    if slot == 0 { break }
    if slot & ~@in_position == tag {
      first = @places[(slot & @in_position) - 1]
      if is_same(first) { return first }
    }

    proof wraps_around(at, @slots.size)
    at = (at + 1) & (@slots.size - 1)
  }

  position = u32(@places.size + 1)
  if position & ~@in_position != 0 { panic("the table was made for fewer values") }
  proof slot_has_both(hash, @in_position, position)
  @places.push(place)
  @slots[at] = tag | position
  @entries = proof_only(@entries + [Entry { hash, slot: at }])
  none
}

inline fn tag_of(hash: u64, in_position: u32) -> u32 { u32.wrap(hash >> 24) & ~in_position }

inline fn home(hash: u64, slot_count: Size) -> Int {
  require slot_count > 0

  Int(hash & u64(slot_count - 1))
}

// The values that earlier bags brought in have the lowest codes, and only they need sorting.
simd fn ShardedBag.sort_by_code<V: Hashed>(edit self, number: Int, shards: [Shard]) -> Counted {
  seen = @bag.counts.take()
  var repeats = List<Repeat>()
  for shard in shards {
    repeats.extend(shard.repeats[shard.bag_starts[number]..shard.bag_starts[number + 1]])
  }

  @shard_starts = []
  if repeats.is_empty() and seen.is_empty() {
    return Counted { numbers: :run(Run { first: u32(@first_code), size: @bag.values.count() }) }
  }

  // Each entry has a code in its high half, and its count in its low half.
  var entries = repeats.map(repeat => (u64(repeat.code) << 32) | (seen.get(repeat.index) else 1))
  vector_sorts.sort_u64s(edit entries)
  var codes = List<u32>(), counts = List<u32>()
  codes.reserve_exact(@bag.values.count())
  counts.reserve_exact(seen.size)
  for entry in entries { codes.push(u32(entry >> 32)) }
  if not seen.is_empty() {
    for entry in entries { counts.push(u32.wrap(entry)) }
  }

  // The bag's own values lie between the repeats.
  var from: Size = 0
  for i in 0..=repeats.size {
    to = if repeats.get(i) is some(repeat) { Int(repeat.index) } else { @bag.values.count() }
    for index in from..to { codes.push(u32(@first_code + index)) }
    if not seen.is_empty() and from < to { counts.extend(seen[from..to]) }
    from = to + 1
  }

  Counted { numbers: :listed(codes), counts }
}
