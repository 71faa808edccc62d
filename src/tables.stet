// Reduces a table, as it streams past, to each column's distinct values and their counts.
import ./cells { Span }
import ./dictionary { Dictionary, Values }
import ./overlap { max_rows }

// `counts[i]` rows hold `values.at(i)`. The table's other rows have a missing value.
pub data Tally { values: Values, counts: List<u32> }

pub data Table { rows: Size, names: List<Text>, tallies: List<Tally> }

pub data Dialect {
  separator: u8? = none,     // If it's none, the header decides.
  missing: List<Text> = [],  // An empty cell is always missing too.
}

pub type Fault = no_header | utf16 | unclosed_quote | too_many_rows | malformed(cells.Fault)
pub data Unreadable { line: Int, fault: Fault }

pub fn Unreadable.message(self) -> Text {
  match @fault {
    :no_header => "there's no header row"
    :utf16 => "it's UTF-16, and has to be converted to UTF-8"
    :unclosed_quote => "line {@line}: a quote is never closed"
    :too_many_rows => "it has more than {max_rows.with_commas()} rows"
    :malformed(:text_after_quote) => "line {@line}: there's text after a closing quote"
    :malformed(:wrong_cell_count(found, expected)) =>
      "line {@line}: {found.with_noun("cell", "cells")}, but the header has {expected}"
  }
}

fn Dialect.is_missing(self, value: [u8]) -> Bool {
  value.is_empty() or @missing.any(marker => marker.bytes == value)
}

type Counter { seen: Dictionary, counts: List<u32> = [] }

inline fn Counter.add(edit self, value: [u8]) {
  number = @seen.number(value)
  if number == @counts.size { @counts.push(1) } else { @counts[number] += 1 }
}

pub type Loader {
  dialect: Dialect,
  batch_size: Size,
  pending: List<u8> = [],  // the text after the last row that was counted
  lines_done: Size = 0,
  rows: Size = 0,
  names: List<Text> = [],
  counters: List<Counter> = [],
  spans: List<Span> = [],
}

// Rows are counted a batch at a time and column by column, which keeps one dictionary in the cache.
pub fn Loader.new(take dialect: Dialect, batch_size: Size = 1 << 19) -> Loader {
  Loader { dialect, batch_size }
}

pub fn Loader.feed(edit self, chunk: [u8]) {
  @pending.extend(chunk)
  if @pending.size < @batch_size { return }
  @read_pending()

  // An unfinished row is scanned again, so the batch has to grow to keep a huge row's time linear.
  @batch_size = max(@batch_size, 2 * @pending.size)
}

pub fn Loader.finish(take self) -> Table {
  if not @pending.is_empty() and @pending.last() != '\n' { @pending.push('\n') }
  @read_pending()
  if @pending.has('"') { fail @unreadable(0, :unclosed_quote) }
  if @names.is_empty() { fail @unreadable(0, :no_header) }

  var tallies = List<Tally>()
  for counter in take @counters {
    tallies.push(Tally { values: counter.seen.values, counts: counter.counts })
  }

  Table { rows: @rows, names: @names, tallies }
}

fn Loader.read_pending(edit self) {
  if @names.is_empty() { @read_header() }
  if not @names.is_empty() and @dialect.separator is some(separator) { @read_rows(separator) }
}

// Does nothing until the whole header has arrived.
fn Loader.read_header(edit self) {
  if @pending.le16(0) is some(0xfeff | 0xfffe) { fail @unreadable(0, :utf16) }
  byte_order_mark = "\u{feff}"
  if @pending.starts_with(byte_order_mark) { @discard(byte_order_mark.size) }

  separator = (@dialect.separator else guess_separator(@pending)) else return
  used = @split(separator, none)
  if @spans.is_empty() { return }

  var names = List<Text>()
  for span in @spans {
    span.with_value(@pending, name => names.push(name.trim().utf8_lossy()))
  }

  @names = distinct_names(names)
  @counters = names.map(_ => Counter { seen: Dictionary() })
  @dialect.separator = separator
  @discard(used)
}

fn Loader.read_rows(edit self, separator: u8) {
  width = @counters.size
  used = @split(separator, width)
  @rows += @spans.size / width
  if @rows > max_rows { fail @unreadable(0, :too_many_rows) }
  count_cells(@pending, @spans, @dialect, edit @counters)
  @discard(used)
}

// How many rows ahead a cell's slot is prefetched.
const lookahead = 16

fn count_cells(text: [u8], spans: [Span], dialect: Dialect, edit counters: [Counter]) {
  width = counters.size
  counters.parallel_each((column, edit counter) => {
    for row in 0..spans.size / width {
      if spans.get((row + lookahead) * width + column) is some(ahead) {
        ahead.with_value(text, value => counter.seen.prefetch(value))
      }

      spans[row * width + column].with_value(text, value => {
        if not dialect.is_missing(value) { counter.add(value) }
      })
    }
  })
}

fn Loader.split(edit self, separator: u8, width: Size?) -> Size {
  cells.split(@pending, separator, width, edit @spans) catch e {
    fail @unreadable(e.offset, :malformed(e.fault))
  }
}

fn Loader.discard(edit self, size: Size) {
  @lines_done += count_lines(@pending[..size])
  @pending.remove_range(0, size)
}

fn Loader.unreadable(self, offset: Size, fault: Fault) -> Unreadable {
  Unreadable { line: @lines_done + count_lines(@pending[..offset]) + 1, fault }
}

simd fn count_lines(text: [u8]) -> Size {
  line_feeds = text.count(byte => byte == '\n')
  if line_feeds > 0 { line_feeds } else { text.count(byte => byte == '\r') }
}

const separators: [u8; 4] = [',', '\t', ';', '|']

// Returns the commonest separator outside the header's quotes, or none if the header isn't whole.
fn guess_separator(text: [u8]) -> u8? {
  var unquoted = List<u8>(), is_quoted = false, may_open_quote = true
  for byte in text[text.skip(0, ascii_set("\r\n"))..] {
    if byte == '"' and may_open_quote {
      is_quoted = not is_quoted
    } else if not is_quoted {
      if byte is '\n' | '\r' {
        return separators.min_by(separator => -unquoted.count(other => other == separator))
      }

      unquoted.push(byte)
      may_open_quote = separators.has(byte)
    }
  }

  none
}

// Adds the column's position to a name that's blank or already taken, as in `id#3`.
fn distinct_names(names: [Text]) -> List<Text> {
  var taken = Set<Text>()
  for index, name in names {
    var unique_name = copy name
    while unique_name.is_empty() or taken.has(unique_name) { unique_name.add("#{index + 1}") }
    taken.add(unique_name)
  }

  taken.keys()
}
