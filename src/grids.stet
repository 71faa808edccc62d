// Finds all the cells in a batch of rows. Most text is split with no branch for each byte or cell,
// and the rest is left to `cells.split`, which defines the format.
import masks
import ./cells { Span }

// This many bytes of any kind follow a batch, so that a cell can be read in whole words and blocks.
pub const padding = 64

const block_size = 64

// Column c's cell in row r starts at `starts[r * stride + c * step]`, and ends one byte before the
// next item of `starts`, which may have spare items at its end.
pub type Grid {
  pub readonly rows: Size = 0,
  pub readonly size: Size = 0,  // the bytes that those rows take
  pub readonly lines: Size = 0,
  starts: List<Size> = [],
  stride: Size = 0,
  step: Size = 0,
}

pub fn Grid.new() -> Grid { Grid {} }

// One column of a batch. `text` includes the padding.
pub data Cells { text: [u8], starts: [Size], stride: Size, rows: Size }

pub fn Grid.column(self, padded: [u8], column: Size) -> Cells {
  Cells { text: padded, starts: @starts[column * @step..], stride: @stride, rows: @rows }
}

pub inline fn Cells.span(self, row: Size) -> Span {
  Span { start: @starts[row * @stride], end: @starts[row * @stride + 1] - 1 }
}

pub inline fn Cells.with_value(self, row: Size, visit: fn([u8])) {
  @span(row).with_value(@text, visit)
}

// Finds the whole rows at the start of a padded batch, and fails as `cells.split` does.
pub fn Grid.split(edit self, padded: [u8], separator: u8, width: Size) {
  require padded.size >= padding, width > 0

  if not @split_regular(padded, separator, width) {
    @split_any(padded[..padded.size - padding], separator, width)
  }
}

fn Grid.split_any(edit self, text: [u8], separator: u8, width: Size) {
  var spans = List<Span>()
  @size = cells.split(text, separator, width, edit spans)
  @starts.grow_to(2 * spans.size, 0)
  for i, span in spans {
    @starts[2 * i] = span.start
    @starts[2 * i + 1] = span.end + 1
  }

  (@rows, @stride, @step) = (spans.size / width, 2 * width, 2)
  @lines = count_lines(text[..@size])
}

pub simd fn count_lines(text: [u8]) -> Size {
  line_feeds = text.count(byte => byte == '\n')
  if line_feeds > 0 { line_feeds } else { text.count(byte => byte == '\r') }
}

// Returns false unless every quote opens or closes a cell or is doubled, every row has `width`
// cells, and the rows all end with LF or all end with CR LF.
fn Grid.split_regular(edit self, padded: [u8], separator: u8, width: Size) -> Bool {
  last_line_feed = padded[..padded.size - padding].find_last('\n') else return false
  found = scan(padded, last_line_feed + 1, separator, edit @starts) else return false

  // A CR LF counts as two delimiters, with an empty cell between them that no column reads.
  stride = width + Int(found.has_returns)
  if found.rows == 0 or found.rows * stride > found.delimiters { return false }
  for row in 1..=found.rows {
    if padded[@starts[row * stride] - 1] != '\n' { return false }
  }

  // If the last line feed is quoted, its row is unfinished.
  size = @starts[found.rows * stride]
  (@rows, @size, @stride, @step) = (found.rows, size, stride, 1)
  @lines = found.line_feeds - padded[size..last_line_feed + 1].count(byte => byte == '\n')
  true
}

// Only `line_feeds` includes what's quoted.
data Scan { delimiters: Size, rows: Size, line_feeds: Size, has_returns: Bool }

// Fills `starts` with 0, and the position after each unquoted separator, CR and LF before `end`.
// Returns none if a quote is out of place, or the line endings are mixed.
simd fn scan(padded: [u8], end: Size, separator: u8, edit starts: List<Size>) -> Scan? {
  require end + padding <= padded.size

  starts.grow_to(1, 0)
  starts[0] = 0
  var delimiters: Size = 0, rows: Size = 0, line_feeds: Size = 0
  var misplaced: u64 = 0, all_returns: u64 = 0, unpaired: u64 = 0

  // Each of these masks has a bit for each byte of the block before.
  var was_quoted: u64 = 0, was_edge: u64 = 1 << 63, was_closing: u64 = 0, was_return: u64 = 0
  for at in 0..end by block_size {
    block = padded[at..at + block_size]
    in_batch = if end - at >= block_size { u64.max_value() } else { (u64(1) << (end - at)) - 1 }
    quotes = masks.bitmask_x64(k => block[k] == '"') & in_batch
    feeds = masks.bitmask_x64(k => block[k] == '\n') & in_batch
    quoted = running_parity(quotes) ^ (0 -% (was_quoted >> 63))
    unquoted = ~quoted & in_batch
    returns = masks.bitmask_x64(k => block[k] == '\r') & unquoted
    row_ends = feeds & unquoted
    var marks = (masks.bitmask_x64(k => block[k] == separator) & unquoted) | returns | row_ends

    // An opening quote comes after a delimiter or a quote, and a closing one comes before one.
    edges = marks | quotes
    closing = quotes & unquoted
    misplaced |= (quotes & quoted & ~after(edges, was_edge))
      | (after(closing, was_closing) & ~edges)
    unpaired |= after(returns, was_return) ^ row_ends
    all_returns |= returns
    (was_quoted, was_edge, was_closing, was_return) = (quoted, edges, closing, returns)
    rows += row_ends.count_ones()
    line_feeds += feeds.count_ones()

    // Writing a few too many is quicker than a loop whose length can't be predicted.
    if starts.size <= delimiters + block_size { starts.grow_to(2 * (delimiters + block_size), 0) }
    edit next = starts[delimiters + 1..delimiters + 1 + block_size]
    delimiters += marks.count_ones()
    for group in 0..block_size by 8 {
      for k in 0..8 {
        next[group + k] = at + 1 + masks.first_set_bit(marks)
        marks = masks.clear_first_set_bit(marks)
      }

      if marks == 0 { break }
    }
  }

  if misplaced != 0 or (all_returns != 0 and unpaired != 0) { return none }
  Scan { delimiters, rows, line_feeds, has_returns: all_returns != 0 }
}

// Marks each byte that comes just after one in `mask`, or in the block before's `earlier`.
inline fn after(mask: u64, earlier: u64) -> u64 { (mask <<% 1) | (earlier >> 63) }

// Sets each bit that has an odd number of set bits at or below it.
inline fn running_parity(bits: u64) -> u64 {
  var parity = bits
  for power in 0..6 { parity ^= parity <<% (1 << power) }
  parity
}
