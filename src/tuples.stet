// Packs the parts of a row's value in several columns into one byte string, which can then be
// counted and coded as a single column's value is.
//
// Each part ends with a 0. Within a part, 0 is written as 1, 1, and 1 as 1, 2. So a part's end is
// never mistaken, and packed values sort as their parts do.
part proofs/tuples

import ./cells { Span }
import ./counters
import ./dictionary { Dictionary, Values }
import ./tallies { Tally }

const part_end: u8 = 0
const escape: u8 = 1

spec fn escaped(part: [u8]) -> [u8] {
  last = part.last() else return []
  escaped(part[..part.size - 1])
    + if last == 0 { [1, 1] } else if last == 1 { [1, 2] } else { [last] }
}

spec fn packing(parts: [[u8]]) -> [u8] {
  if parts.size == 0 { return [] }
  packing(parts[..parts.size - 1]) + escaped(parts[parts.size - 1]) + [0]
}

// Whatever bytes the parts have, two values are packed alike only if all their parts are the same.
pub proof fn packing_keeps_parts_apart(a: [[u8]], b: [[u8]]) {
  require packing(a) == packing(b)
  claim a == b

  unpacks(a)
  unpacks(b)
}

pub inline fn append_part(part: [u8], edit packed: List<u8>) {
  claim packed == old packed + escaped(part) + [0]

  if part.all(byte => byte > escape) {
    packed.extend(part)
  } else {
    append_escaped(part, edit packed)
  }

  packed.push(part_end)
}

fn append_escaped(part: [u8], edit packed: List<u8>) {
  claim packed == old packed + escaped(part)

  for byte in part {
    if byte > escape { packed.push(byte) } else { packed.extend([escape, byte + 1]) }
  }
}

pub fn parts_of(packed: [u8]) -> List<List<u8>> {
  var parts = List<List<u8>>(), part = List<u8>(), is_escaped = false
  for byte in packed {
    if byte == part_end {
      parts.push(part.take())
    } else if is_escaped {
      part.push(byte - 1)
    } else if byte != escape {
      part.push(byte)
    }

    is_escaped = byte == escape and not is_escaped
  }

  parts
}

// Counts the values that some of a table's columns have together.
pub type TupleCounter { positions: List<Size>, seen: Dictionary }

pub fn TupleCounter.new(take positions: List<Size>) -> TupleCounter {
  TupleCounter { positions, seen: Dictionary() }
}

// `cell_at` takes a row and a column's position. A row has no value if any part is missing.
pub inline fn TupleCounter.add(
  edit self,
  text: [u8],
  rows: Size,
  missing: [Text],
  cell_at: fn(Size, Size) -> Span,
) {
  var batch = Values(), packed = List<u8>()
  for row in 0..rows {
    var is_whole = true
    packed.clear()
    for position in @positions {
      cell_at(row, position).with_value(text, part => {
        if counters.is_missing(part, missing) { is_whole = false }
        append_part(part, edit packed)
      })
    }

    if is_whole { batch.push(packed) }
  }

  @seen.add_all(batch)
}

pub fn TupleCounter.finish(take self) -> Tally {
  (values, counts) = @seen.finish()
  Tally { values, counts }
}
