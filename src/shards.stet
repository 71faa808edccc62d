// Codes values by hashing them.
//
// Imagine all the columns' distinct values in one list. A value's code is the first position at
// which it appears there. So the values that a column brings in get neighboring codes, and an
// intersection of unrelated columns can skip nearly everything.
//
// Values are divided among shards by their hash. Each shard is coded on its own, on any core, with
// a table that's small enough for the cache.
import parallel
import sorted/numbers as vector_sorts
import ./numbers { Counted }

const max_shard_bits = 8
const usual_shard_size = 1 << 12

// A list of distinct values.
pub trait Hashed {
  count(self) -> Size
  hash_at(self, index: Int) -> u64
  is_same(self, index: Int, other: Self, other_index: Int) -> Bool
  picked(self, indexes: [u32]) -> Self
}

// Some of a column's values, at least one. `counts` is empty if each was seen once.
pub data Bag<V> { column: Size, values: V, counts: List<u32> }

// Shard s has the values from `shard_starts[s]` up to `shard_starts[s + 1]`.
type ShardedBag<V> { bag: Bag<V>, first_code: Size, shard_starts: List<Size> = [] }

// Tells the value that a code stands for.
pub type Book<V> { bags: List<ShardedBag<V>>, pub readonly end_code: Size }

pub inline fn Book.with_value<V>(self, code: u32, visit: fn(V, Int)) {
  owner = @bags[@bags.partition_point(bag => bag.first_code <= code) - 1]
  visit(owner.bag.values, code - owner.first_code)
}

// Returns each bag's column and codes. The codes start at `first_code`.
pub fn assign<V: Hashed + Owned>(
  take bags: List<Bag<V>>,
  first_code: Size,
) -> (Book<V>, List<(Size, Counted)>) {
  // With the keys first, each gets an unbroken run of codes, and its references' orphans lie
  // outside.
  bags.sort_by(bag => (not bag.counts.is_empty(), -bag.values.count()))
  var sharded = List<ShardedBag<V>>(), end_code = first_code
  for bag in take bags {
    size = bag.values.count()
    sharded.push(ShardedBag { bag, first_code: end_code })
    end_code += size
  }

  shard_bits = min(u64((end_code - first_code) / usual_shard_size).bit_width(), max_shard_bits)
  sharded.parallel_each((_, edit bag) => bag.sort_by_shard(shard_bits))
  shards = parallel.filled_by(1 << shard_bits, shard => code_shard(sharded, shard))
  coded = parallel.map_parts(
    edit sharded,
    List.filled_by(sharded.size + 1, i => i),
    (index, edit part) => (part[0].bag.column, part[0].sort_by_code(index, shards)),
  )

  (Book { bags: sharded, end_code }, coded)
}

fn ShardedBag.sort_by_shard<V: Hashed + Owned>(edit self, shard_bits: Int) {
  size = @bag.values.count()
  shards =
    List.filled_by(size, i => u8(@bag.values.hash_at(i) >> 56 >> (max_shard_bits - shard_bits)))
  @shard_starts = List<Size>.filled((1 << shard_bits) + 1, 0)
  for shard in shards { @shard_starts[Int(shard) + 1] += 1 }
  for shard in 0..1 << shard_bits { @shard_starts[shard + 1] += @shard_starts[shard] }

  var order = List.filled(size, u32(0)), next_place = copy @shard_starts
  for index, shard in shards {
    order[next_place[shard]] = u32(index)
    next_place[shard] += 1
  }

  @bag.values = @bag.values.picked(order)
  if not @bag.counts.is_empty() { @bag.counts = order.map(index => @bag.counts[index]) }
}

inline fn ShardedBag.range<V>(self, shard: Int) -> (Size, Size) {
  (@shard_starts[shard], @shard_starts[shard + 1])
}

// The codes of one shard's values, bag after bag.
data Shard { codes: List<u32>, bag_starts: List<u32> }

// Where a value first appears.
data Place { hash: u32, bag: u32, index: u32 }

fn code_shard<V: Hashed>(bags: [ShardedBag<V>], shard: Int) -> Shard {
  size = bags.sum(bag => bag.range(shard).1 - bag.range(shard).0)

  // A hash table with linear probing, of positions in `places`, whose first item stands for none.
  var slots = List.filled(1 << u64(2 * size).bit_width(), u32(0))
  var places: List<Place> = [Place { hash: 0, bag: 0, index: 0 }]
  var codes = List<u32>(), bag_starts = List<u32>()
  places.reserve_exact(size)
  codes.reserve_exact(size)
  bag_starts.reserve_exact(bags.size)
  for number, sharded in bags {
    bag_starts.push(u32(codes.size))
    (from, to) = sharded.range(shard)
    for index in from..to {
      hash = u32.wrap(sharded.bag.values.hash_at(index))
      var at = hash & (slots.size - 1)
      loop {
        if slots[at] == 0 {
          slots[at] = u32(places.size)
          places.push(Place { hash, bag: u32(number), index: u32(index) })
          codes.push(u32(sharded.first_code + index))
          break
        }

        place = places[slots[at]]
        if place.hash == hash
            and sharded.bag.values.is_same(index, bags[place.bag].bag.values, place.index) {
          codes.push(u32(bags[place.bag].first_code + place.index))
          break
        }

        at = (at + 1) & (slots.size - 1)
      }
    }
  }

  Shard { codes, bag_starts }
}

// The values that earlier bags brought in have the lowest codes, and only they need sorting.
fn ShardedBag.sort_by_code<V: Hashed>(edit self, number: Int, shards: [Shard]) -> Counted {
  seen = @bag.counts.take()
  var codes = List<u32>(), counts = List<u32>()
  codes.reserve_exact(@bag.values.count())
  counts.reserve_exact(seen.size)

  // Each entry has a code in its high half, and its count in its low half.
  var earlier = List<u64>()
  @for_each_code(number, shards, (index, code) => {
    if code < @first_code { earlier.push((u64(code) << 32) | (seen.get(index) else 1)) }
  })

  vector_sorts.sort_u64s(edit earlier)
  for entry in earlier { codes.push(u32(entry >> 32)) }
  if not seen.is_empty() {
    for entry in earlier { counts.push(u32.wrap(entry)) }
  }

  @for_each_code(number, shards, (index, code) => {
    if code < @first_code { return }
    codes.push(code)
    if seen.get(index) is some(count) { counts.push(count) }
  })

  @shard_starts = []
  Counted { numbers: codes, counts }
}

inline fn ShardedBag.for_each_code<V>(self, number: Int, shards: [Shard], visit: fn(Int, u32)) {
  for shard, found in shards {
    (from, to) = @range(shard)
    if from == to { continue }
    for i, code in found.codes[found.bag_starts[number]..][..to - from] { visit(from + i, code) }
  }
}
