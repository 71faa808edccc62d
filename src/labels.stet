// Short values of any kind, such as statuses and dates. Each is packed into a pair of words, with
// its size in the last byte.
import masks
import ./grids { Cells }
import ./pairs { Pair }

const max_size = 15

pub fn read(value: [u8]) -> Pair? {
  if not 1 <= value.size <= max_size { return none }
  high = value[min(value.size, 8)..].load_le64_padded()
  Pair { low: value.load_le64_padded(), high: high | (u64(value.size) << 56) }
}

pub fn spell(pair: Pair) -> List<u8> {
  var value = concat([pair.low.le_bytes(), pair.high.le_bytes()])
  value.truncate(Int(pair.high >> 56))
  value
}

// The bits that a value of each size takes up.
const used_bits: List<Pair> = List.filled_by(max_size + 1, size => Pair {
  low: List.filled(size, u8(255)).load_le64_padded(),
  high: List.filled(max(size - 8, 0), u8(255)).load_le64_padded(),
})

// Appends the pairs of most cells that `read` would accept, and returns the other rows.
pub simd fn read_cells(cells: Cells, is_quoted: Bool, edit pairs: List<Pair>) -> List<u32> {
  quote_size = Int(is_quoted)
  cells.pack_each(edit pairs, Pair {}, (cell, cell_size) => {
    size = cell_size - 2 * quote_size
    if not 1 <= size <= max_size { return none }

    // Only the cell's own opening quote is expected before its closing one.
    quotes = masks.bitmask_x16(k => cell[k] == '"') & ((u32(1) << (size + quote_size)) - 1)
    if quotes != quote_size { return none }
    Pair {
      low: cell.load_le64(quote_size) & used_bits[size].low,
      high: (cell.load_le64(quote_size + 8) & used_bits[size].high) | (u64(size) << 56),
    }
  })
}
