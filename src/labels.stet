// Short values of any kind, such as statuses and dates. Each is packed into a pair of words, with
// its size in the last byte.
import masks
import ./grids { Cells }
import ./pairs { Pair }

const max_size = 15

spec fn holds(pair: Pair, value: [u8]) -> Bool {
  1 <= value.size <= max_size
    and pair.byte(max_size) == value.size
    and every at in 0..max_size { pair.byte(at) == (value.get(at) else 0) }
}

// Two labels get the same pair exactly when they're spelled the same.
pub proof fn packing_is_exact(a: [u8], a_pair: Pair, b: [u8], b_pair: Pair) {
  require holds(a_pair, a), holds(b_pair, b)
  claim (a_pair == b_pair) == (a == b)
}

pub fn read(value: [u8]) -> Pair? {
  claim if result is some(pair) { holds(pair, value) } else { not 1 <= value.size <= max_size }

  if not 1 <= value.size <= max_size { return none }
  high = value[min(value.size, 8)..].load_le64_padded()
  Pair { low: value.load_le64_padded(), high: high | (u64(value.size) << 56) }
}

pub fn spell(pair: Pair) -> List<u8> {
  claim every value: List<u8> {
    if holds(pair, value) { result == value }
  }

  var value = concat([pair.low.le_bytes(), pair.high.le_bytes()])
  value.truncate(Int(pair.high >> 56))
  value
}

// The bits that a value of each size takes up.
const used_bits: List<Pair> = List.filled_by(max_size + 1, size => Pair {
  low: List.filled(size, u8(255)).load_le64_padded(),
  high: List.filled(max(size - 8, 0), u8(255)).load_le64_padded(),
})

// Appends the pairs of most cells that `read` would accept, and returns the other rows.
pub simd fn read_cells(cells: Cells, is_quoted: Bool, edit packed: List<Pair>) -> List<u32> {
  cells.pack_each(edit packed, Pair {}, (cell, size) => read_cell(cell, size, is_quoted))
}

inline fn read_cell(cell: [u8], cell_size: Int, is_quoted: Bool) -> Pair? {
  require cell.size == grids.padding
  claim if result is some(pair) {
    grids.bare_value(cell, cell_size, is_quoted) is some(value) and holds(pair, value)
  }

  quote_size = Int(is_quoted)
  size = cell_size - 2 * quote_size
  if not 1 <= size <= max_size { return none }

  // Only the cell's own opening quote is expected before its closing one.
  quotes = masks.bitmask_x16(k => cell[k] == '"') & ((u32(1) << (size + quote_size)) - 1)
  if quotes != quote_size { return none }
  prove every k in 0..16 {
    if k < size + quote_size { (cell[k] == '"') == (k < quote_size) }
  }

  pair = Pair {
    low: cell.load_le64(quote_size) & used_bits[size].low,
    high: (cell.load_le64(quote_size + 8) & used_bits[size].high) | (u64(size) << 56),
  }

  prove pair.byte(max_size) == size by { cases size }
  prove every at in 0..max_size {
    pair.byte(at) == if at < size { cell[quote_size + at] } else { 0 }
  }

  pair
}
