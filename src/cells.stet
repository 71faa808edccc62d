// Finds the cells of delimited text, testing 64 bytes at a time and copying nothing.
import masks

const block_size = 64

// A cell's place in the text, with its quotes if it has any.
pub data Span { start: Size, end: Size }

pub type Fault = text_after_quote | wrong_cell_count(found: Size, expected: Size)
pub data Malformed { offset: Size, fault: Fault }

// Replaces `spans` with the cells of the whole rows at the start of `text`, and returns the number
// of bytes that those rows take. Each row must have `width` cells. If `width` is none, it reads
// just the first row, which may have any number.
//
// A row ends with LF, CR LF or CR. A quote is special only in a cell that starts with one.
pub simd fn split(text: [u8], separator: u8, width: Size?, edit spans: List<Span>) -> Size {
  spans.clear()
  var row_start: Size = 0, cell_start: Size = 0, finished_cells: Size = 0
  var is_quoted = false, unread_from: Size = 0
  for block in 0..text.size by block_size {
    var marks = special_bytes(text[block..], separator)
    while marks != 0 {
      at = block + masks.first_set_bit(marks)
      marks = masks.clear_first_set_bit(marks)
      if at < unread_from { continue }

      byte = text[at]
      if is_quoted {
        if byte != '"' { continue }
        next = text.get(at + 1) else break
        if next == '"' {
          unread_from = at + 2
        } else if next == separator or next is '\n' | '\r' {
          is_quoted = false
        } else {
          fail Malformed { offset: at, fault: :text_after_quote }
        }
      } else if byte == separator {
        spans.push(Span { start: cell_start, end: at })
        cell_start = at + 1
      } else if byte == '"' {
        is_quoted = at == cell_start
      } else {
        if byte == '\r' and at + 1 == text.size { break }  // An LF may be on its way.

        // With one column, a blank line is how an export writes a missing value.
        if at > row_start or width == 1 {
          spans.push(Span { start: cell_start, end: at })
          found = spans.size - finished_cells
          if width is some(expected) and found != expected {
            fail Malformed { offset: row_start, fault: :wrong_cell_count(found, expected) }
          }
        }

        row_start = if byte == '\r' and text[at + 1] == '\n' { at + 2 } else { at + 1 }
        if width is none and not spans.is_empty() { return row_start }
        cell_start = row_start
        unread_from = row_start
        finished_cells = spans.size
      }
    }
  }

  spans.truncate(finished_cells)
  row_start
}

// Returns a bit for each separator, quote and line ending in the first block of `text`.
inline fn special_bytes(text: [u8], separator: u8) -> u64 {
  if text.size >= block_size {
    return masks.bitmask_x64(k => is_special(text[k], separator))
  }

  var marks: u64 = 0
  for k, byte in text {
    if is_special(byte, separator) { marks |= u64(1) << k }
  }

  marks
}

inline fn is_special(byte: u8, separator: u8) -> Bool {
  (byte == separator) | (byte == '"') | (byte == '\n') | (byte == '\r')
}

// Passes `visit` the value of a cell that `split` found, without its quoting.
pub inline fn Span.with_value(self, text: [u8], visit: fn([u8])) {
  cell = text[@start..@end]
  if cell.first() != '"' { return visit(cell) }
  inner = cell[1..cell.size - 1]
  if inner.has('"') { visit(inner.replace(`""`, `"`)) } else { visit(inner) }
}

// Appends the same value, with no allocation of its own.
pub inline fn Span.append_value(self, text: [u8], edit out: List<u8>) {
  cell = text[@start..@end]
  if cell.first() != '"' { return out.extend(cell) }
  var rest = cell[1..cell.size - 1]
  while rest.find('"') is some(at) {
    out.extend(rest[..at + 1])
    rest = rest[at + 2..]
  }

  out.extend(rest)
}
