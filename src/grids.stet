// Finds all the cells in a batch of rows. Most text is split with no branch for each byte or cell,
// and the rest is left to `cells.split`, which defines the format.
import masks
import ./cells { Span }

// This many bytes of any kind follow a batch, so that a cell can be read in whole words and blocks.
pub const padding = 64

// Positions in a batch are 32 bits wide.
pub const max_batch_size = (1 << 32) - 4 * padding

const block_size = 64

// Column c's cell in row r starts at `starts[r * stride + c * step]`, and ends one byte before the
// next item of `starts`, which may have spare items at its end.
pub type Grid {
  pub readonly rows: Size = 0,
  pub readonly size: Size = 0,  // the bytes that those rows take
  pub readonly lines: Size = 0,
  starts: List<u32> = [],
  stride: u32 = 0,
  step: Size = 0,
}

pub fn Grid.new() -> Grid { Grid {} }

// One column of a batch. `text` includes the padding, and `starts` ends with the last row's cell.
pub data Cells { text: [u8], starts: [u32], stride: u32, rows: Size }

pub fn Grid.column(self, padded: [u8], column: Size) -> Cells {
  require @rows > 0

  first = column * @step
  Cells {
    text: padded,
    starts: @starts[first..first + (@rows - 1) * Int(@stride) + 2],
    stride: @stride,
    rows: @rows,
  }
}

pub inline fn Grid.span(self, row: Size, column: Size) -> Span {
  bounds = @starts[row * Int(@stride) + column * @step..]
  Span { start: bounds[0], end: bounds[1] - 1 }
}

// Returns up to `rows` of the cells, from row `first` on.
pub inline fn Cells.part(self, first: Size, rows: Size) -> Cells {
  kept = min(rows, @rows - first)
  Cells {
    ..self,
    starts: @starts[first * Int(@stride)..][..(kept - 1) * Int(@stride) + 2],
    rows: kept,
  }
}

pub inline fn Cells.span(self, row: Size) -> Span {
  bounds = @starts[row * Int(@stride)..]
  Span { start: bounds[0], end: bounds[1] - 1 }
}

// Passes `visit` each row, the bytes from its cell's start, which run on past its end, and the
// cell's size with any quotes.
pub inline fn Cells.each(self, visit: fn(Size, [u8], Int)) {
  (text, starts, stride) = (@text, @starts, Int(@stride))
  var at: Size = 0
  for row in 0..@rows {
    end = Int(starts[at + 1])
    start = Int(starts[at])
    visit(row, text[start..start + padding], end - start - 1)
    at += stride
  }
}

// The value of a cell as `each` passes it, if it's quoted as expected and no quote is inside it.
pub spec fn bare_value(cell: [u8], size: Int, is_quoted: Bool) -> [u8]? {
  quote_size = Int(is_quoted)
  if not 2 * quote_size <= size <= cell.size or cell.size == 0 { return none }
  if (cell[0] == '"') != is_quoted { return none }
  if any at in quote_size..size - quote_size { cell[at] == '"' } { return none }
  cell[quote_size..size - quote_size]
}

// Appends what `pack` makes of each cell, and returns the rows that it refuses. Making room first
// keeps calls out of the loop.
pub inline fn Cells.pack_each<T: Plain>(
  self,
  edit packed: List<T>,
  blank: T,
  pack: fn([u8], Int) -> T?,
) -> List<u32> {
  before = packed.size
  packed.grow_by(@rows, blank)
  var misses = List.filled(@rows, u32(0)), found: Size = 0
  edit room = packed[before..]
  @each((row, cell, size) => {
    if pack(cell, size) is some(item) {
      room[found] = item
      found += 1
    } else {
      misses[row - found] = u32(row)
    }
  })

  packed.truncate(before + found)
  misses.truncate(@rows - found)
  misses
}

// Returns the rows whose cells aren't empty. It leaves out `""` too.
pub fn Cells.filled_rows(self) -> List<u32> {
  var rows = List.filled(@rows, u32(0)), found: Size = 0
  @each((row, cell, size) => {
    rows[found] = u32(row)
    found += Int((size != 0) & ((size != 2) | (cell[0] != '"')))
  })

  rows.truncate(found)
  rows
}

pub inline fn Cells.with_value(self, row: Size, visit: fn([u8])) {
  @span(row).with_value(@text, visit)
}

// Finds the whole rows at the start of a padded batch, and fails as `cells.split` does.
pub fn Grid.split(edit self, padded: [u8], separator: u8, width: Size) {
  require padding <= padded.size <= max_batch_size + padding, width > 0

  if not @split_regular(padded, separator, width) {
    @split_any(padded[..padded.size - padding], separator, width)
  }
}

fn Grid.split_any(edit self, text: [u8], separator: u8, width: Size) {
  var spans = List<Span>()
  @size = cells.split(text, separator, width, edit spans)
  @starts.grow_to(2 * spans.size, 0)
  for i, span in spans {
    @starts[2 * i] = u32(span.start)
    @starts[2 * i + 1] = u32(span.end + 1)
  }

  (@rows, @stride, @step) = (spans.size / width, u32(2 * width), 2)
  @lines = count_lines(text[..@size])
}

// Counts each LF, CR LF and lone CR. `text` mustn't end in the middle of a CR LF.
pub simd fn count_lines(text: [u8]) -> Size {
  var count: Size = Int(text.last() is some('\n' | '\r'))
  for at in 1..text.size {
    count += Int((text[at - 1] == '\n') | ((text[at - 1] == '\r') & (text[at] != '\n')))
  }

  count
}

// Returns false unless every quote opens or closes a cell or is doubled, every row has `width`
// cells, and the rows all end with LF or all end with CR LF.
fn Grid.split_regular(edit self, padded: [u8], separator: u8, width: Size) -> Bool {
  last_line_feed = padded[..padded.size - padding].find_last('\n') else return false
  found = scan(padded, last_line_feed + 1, separator, edit @starts) else return false

  // A CR LF counts as two delimiters, with an empty cell between them that no column reads.
  stride = width + Int(found.has_returns)
  if found.rows == 0 or found.rows * stride > found.delimiters { return false }
  for row in 1..=found.rows {
    if padded[@starts[row * stride] - 1] != '\n' { return false }
  }

  size = Int(@starts[found.rows * stride])
  (@rows, @size, @stride, @step) = (found.rows, size, u32(stride), 1)
  @lines = if found.has_quoted_endings { count_lines(padded[..size]) } else { found.rows }
  true
}

data Scan { delimiters: Size, rows: Size, has_returns: Bool, has_quoted_endings: Bool }

// The masks of this many blocks are worked on together, one in each lane.
const group_size = 32

// Fills `starts` with 0, and the position after each unquoted separator, CR and LF before `end`.
// Returns none if a quote is out of place, or the line endings are mixed.
simd fn scan(padded: [u8], end: Size, separator: u8, edit starts: List<u32>) -> Scan? {
  require end + padding <= padded.size, end <= max_batch_size

  starts.grow_to(1, 0)
  starts[0] = 0
  var delimiters: Size = 0, rows: Size = 0, is_quoted: u64 = 0
  var misplaced: u64 = 0, all_returns: u64 = 0, unpaired: u64 = 0, quoted_endings: u64 = 0

  // Each item is a block's mask, with a bit for each byte. The longer arrays start with the last
  // block of the group before.
  var quotes = [u64(0); group_size], feeds = [u64(0); group_size], returns = [u64(0); group_size]
  var marks = [u64(0); group_size], quoted = [u64(0); group_size]
  var edges = [u64(1) << 63; group_size + 1], closing = [u64(0); group_size + 1]
  var bare_returns = [u64(0); group_size + 1]
  for group_start in 0..end by group_size * block_size {
    group = padded[group_start..]
    size = min(end - group_start, group_size * block_size)
    block_count = size.ceil_div(block_size)
    for b in 0..block_count {
      block = group[b * block_size..][..block_size]
      quotes[b] = masks.bitmask_x64(k => block[k] == '"')
      feeds[b] = masks.bitmask_x64(k => block[k] == '\n')
      returns[b] = masks.bitmask_x64(k => block[k] == '\r')
      marks[b] = masks.bitmask_x64(k => block[k] == separator)
      quoted[b] = 0 -% (is_quoted & 1)
      is_quoted ^= u64(quotes[b].count_ones())
    }

    for b in size / block_size..group_size {
      in_batch = (u64(1) << max(size - b * block_size, 0)) - 1
      (quotes[b], feeds[b]) = (quotes[b] & in_batch, feeds[b] & in_batch)
      (returns[b], marks[b]) = (returns[b] & in_batch, marks[b] & in_batch)
    }

    for b in 0..group_size {
      quoted[b] ^= running_parity(quotes[b])
      quoted_endings |= (feeds[b] | returns[b]) & quoted[b]
      feeds[b] &= ~quoted[b]
      bare_returns[b + 1] = returns[b] & ~quoted[b]
      marks[b] = (marks[b] & ~quoted[b]) | feeds[b] | bare_returns[b + 1]
      edges[b + 1] = marks[b] | quotes[b]
      closing[b + 1] = quotes[b] & ~quoted[b]
    }

    // An opening quote comes after a delimiter or a quote, and a closing one comes before one.
    for b in 0..group_size {
      misplaced |= (quotes[b] & quoted[b] & ~after(edges[b + 1], edges[b]))
        | (after(closing[b + 1], closing[b]) & ~edges[b + 1])
      unpaired |= after(bare_returns[b + 1], bare_returns[b]) ^ feeds[b]
      all_returns |= bare_returns[b + 1]
    }

    (edges[0], closing[0]) = (edges[group_size], closing[group_size])
    bare_returns[0] = bare_returns[group_size]
    rows += feeds.sum(mask => mask.count_ones())
    if starts.size <= delimiters + size + block_size {
      starts.grow_to(delimiters + 2 * (size + block_size), 0)
    }

    delimiters += write_positions(
      marks[..block_count],
      group_start + 1,
      edit starts[delimiters + 1..],
    )
  }

  if misplaced != 0 or (all_returns != 0 and unpaired != 0) { return none }
  Scan { delimiters, rows, has_returns: all_returns != 0, has_quoted_endings: quoted_endings != 0 }
}

// Writes `first` plus the position of each set bit, and returns how many there were. Writing a few
// too many is quicker than a loop whose length can't be predicted.
simd fn write_positions(marks: [u64], first: Size, edit out: [u32]) -> Size {
  require marks.size <= group_size, first + marks.size * block_size <= max_batch_size + block_size

  var written: Size = 0
  for b, mask in marks {
    edit next = out[written..written + block_size]
    written += mask.count_ones()
    var left = mask
    write_some(edit next[..8], edit left, first + b * block_size)
    if left == 0 { continue }
    write_some(edit next[8..16], edit left, first + b * block_size)
    var at = 16
    while left != 0 {
      write_some(edit next[at..at + 8], edit left, first + b * block_size)
      at += 8
    }
  }

  written
}

inline fn write_some(edit out: [u32], edit mask: u64, first: Size) {
  for k in 0..8 {
    out[k] = u32(first + masks.first_set_bit(mask))
    mask = masks.clear_first_set_bit(mask)
  }
}

// Marks each byte that comes just after one in `mask`, or in the block before's `earlier`.
inline fn after(mask: u64, earlier: u64) -> u64 { (mask <<% 1) | (earlier >> 63) }

// Sets each bit that has an odd number of set bits at or below it.
inline fn running_parity(bits: u64) -> u64 {
  var parity = bits
  for power in 0..6 { parity ^= parity <<% (1 << power) }
  parity
}
