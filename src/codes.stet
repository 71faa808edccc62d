// Gives each distinct value one integer code, which every column shares.
//
// Imagine all the columns' distinct values in one list. A value's code is the first position at
// which it appears there. So the values that a column brings in get neighboring codes, and an
// intersection of unrelated columns can skip nearly everything.
import parallel
import sorted/numbers
import ./dictionary { Dictionary, Values }
import ./overlap { CodeCounts }
import ./tallies { Tally }

// Codes are 32 bits wide, so that eight of them fit in a vector.
pub const max_values = 1 << 32

// Values are divided among shards by their hash. Each shard is coded on its own, on any core, with
// a dictionary that's small enough for the cache.
const shard_count = 256

pub data TooManyValues {}

pub type CodedColumn {
  pub readonly coded: CodeCounts,
  values: Values,
  value_indexes: List<u32>,  // where each code's value is in `values`
}

// Returns the value whose code is `coded.codes[position]`.
pub fn CodedColumn.value(self, position: Int) -> [u8] { @values.at(@value_indexes[position]) }

pub fn assign(take tallies: List<Tally>) -> List<CodedColumn> {
  tallies.parallel_each((_, edit tally) => tally.unpack())
  var columns = List<ShardedColumn>(), value_count: Size = 0
  for tally in take tallies {
    first_code = value_count
    value_count += tally.counts.size
    columns.push(ShardedColumn { tally, first_code })
  }

  if value_count > max_values { fail TooManyValues {} }
  columns.parallel_each((_, edit column) => column.sort_by_shard())
  shards = parallel.filled_by(shard_count, shard => code_shard(columns, shard))
  parallel.map_parts(edit columns, List.filled_by(columns.size + 1, i => i), (index, edit part) => {
    tally = replace(edit part[0].tally, Tally())
    sort_by_code(tally, index, shards)
  })
}

// Once it's sorted, shard s has the values from `shard_starts[s]` up to `shard_starts[s + 1]`.
type ShardedColumn { tally: Tally, first_code: Size, shard_starts: List<Size> = [] }

fn shard_of(value: [u8]) -> u8 { u8(dictionary.scramble(dictionary.fingerprint(value)) >> 56) }

fn ShardedColumn.sort_by_shard(edit self) {
  shards = List.filled_by(@tally.counts.size, i => shard_of(@tally.values.at(i)))
  @shard_starts = List<Size>.filled(shard_count + 1, 0)
  for shard in shards { @shard_starts[Int(shard) + 1] += 1 }
  for shard in 0..shard_count { @shard_starts[shard + 1] += @shard_starts[shard] }

  var order = List.filled(shards.size, u32(0)), next_place = copy @shard_starts
  for index, shard in shards {
    order[next_place[shard]] = u32(index)
    next_place[shard] += 1
  }

  var values = Values()
  for index in order { values.push(@tally.values.at(index)) }
  @tally = Tally { values, counts: order.map(index => @tally.counts[index]) }
}

// The codes of one shard's values, column after column.
data Shard { codes: List<u32>, column_starts: List<Size> }

fn code_shard(columns: [ShardedColumn], shard: Int) -> Shard {
  var seen = Dictionary(), code_by_number = List<u32>()
  var codes = List<u32>(), column_starts: List<Size> = [0]
  for column in columns {
    for index in column.shard_starts[shard]..column.shard_starts[shard + 1] {
      number = seen.number(column.tally.values.at(index))
      if number == code_by_number.size { code_by_number.push(u32(column.first_code + index)) }
      codes.push(code_by_number[number])
    }

    column_starts.push(codes.size)
  }

  Shard { codes, column_starts }
}

fn sort_by_code(take tally: Tally, column: Int, shards: [Shard]) -> CodedColumn {
  // Each entry has a code in its high half, and the value's index in its low half.
  var entries = List<u64>()
  for shard in shards {
    for code in shard.codes[shard.column_starts[column]..shard.column_starts[column + 1]] {
      entries.push((u64(code) << 32) | u64(entries.size))
    }
  }

  numbers.sort_u64s(edit entries)
  value_indexes = entries.map(entry => u32.wrap(entry))
  coded = CodeCounts {
    codes: entries.map(entry => u32(entry >> 32)),
    counts: value_indexes.map(index => tally.counts[index]),
  }

  CodedColumn { coded, values: tally.values, value_indexes }
}
