// Reduces a table, as it streams past, to each column's distinct values and their counts.
import ./cells { Span }
import ./counters { Counter }
import ./grids { Grid }
import ./overlap { max_rows }
import ./tallies { Tally }
import ./tuples { TupleCounter }

pub data Table { rows: Size, names: List<Text>, tallies: List<Tally> }

pub data Dialect {
  separator: u8? = none,     // If it's none, the header decides.
  missing: List<Text> = [],  // A blank cell is always missing too.
}

pub type Unreadable =
  | no_header
  | changed
  | utf16
  | zero_in_header
  | too_many_rows
  | unclosed_quote(line: Int)
  | malformed(line: Int, cells.Fault)

pub fn Unreadable.message(self) -> Text {
  match self {
    :no_header => "there's no header row"
    :changed => "it changed while it was being read"
    :utf16 => "it's UTF-16, and has to be converted to UTF-8"
    :zero_in_header => "its header has a zero byte, so it may be UTF-16, or not text at all"
    :unclosed_quote(line) => "line {line}: a quote is never closed"
    :too_many_rows => "it has more than {max_rows.with_commas()} rows"
    :malformed(line, :text_after_quote) => "line {line}: there's text after a closing quote"
    :malformed(line, :wrong_cell_count(found, expected)) =>
      "line {line}: {found.with_noun("cell", "cells")}, but the header has {expected}"
  }
}

// A batch and its cells' positions fit in a core's own cache.
pub const usual_batch_size = 1 << 18

pub type Loader {
  dialect: Dialect,
  pub expected_size: Size = 0,  // the whole table's bytes, if they're known
  batch_size: Size,
  max_grid_size: Size = grids.max_batch_size,
  buffer: List<u8>,  // starts with the text after the last row that was counted
  pending_size: Size = 0,
  lines_done: Size = 0,
  rows: Size = 0,
  names: List<Text> = [],
  expected_names: List<Text>? = none,  // the header, if it has been read before
  counters: List<Counter> = [],
  tuple_counters: List<TupleCounter> = [],  // If there are any, no single column is counted.
  grid: Grid,
}

// Rows are counted a batch at a time and column by column, which keeps one dictionary in the cache.
pub fn Loader.new(take dialect: Dialect, batch_size: Size = usual_batch_size) -> Loader {
  dialect.missing = dialect.missing.map(marker => copy marker.trim_chars(counters.padding))
  Loader { dialect, batch_size, buffer: [], grid: Grid() }
}

// Reads a table again, which has to have the same `header`. It will have a tally for each of these
// lists of positions, and not for each column.
pub fn Loader.for_combinations(
  take dialect: Dialect,
  take header: List<Text>,
  combinations: [List<Size>],
  batch_size: Size = usual_batch_size,
) -> Loader {
  Loader {
    ..Loader(dialect, batch_size),
    expected_names: header,
    tuple_counters: combinations.map(positions => TupleCounter(positions)),
  }
}

pub fn Loader.feed(edit self, chunk: [u8]) {
  @receive(chunk.size, (edit space) => space.copy_from(chunk))
}

// Has `fill` write the next `size` bytes of the table straight into the buffer.
pub fn Loader.receive<E>(edit self, size: Size, fill: fn(edit [u8]) fails E) {
  @buffer.grow_to(@pending_size + size + grids.padding, 0)
  fill(edit @buffer[@pending_size..@pending_size + size])
  @pending_size += size
  if @pending_size < @batch_size { return }
  @read_pending()

  // An unfinished row is scanned again, so the batch has to grow to keep a huge row's time linear.
  @batch_size = max(@batch_size, 2 * @pending_size)
}

pub fn Loader.finish(take self) -> Table {
  if @pending().last() is some(last) and last != '\n' { @feed("\n") }
  @read_pending()
  if @pending().has('"') {
    fail Unreadable.unclosed_quote(@line_at(@pending().skip(0, line_endings)))
  }

  if @names.is_empty() { fail Unreadable.no_header }

  var tallies = List<Tally>()
  for counter in take @counters { tallies.push(counter.finish(@dialect.missing)) }
  for counter in take @tuple_counters { tallies.push(counter.finish()) }
  Table { rows: @rows, names: @names, tallies }
}

// Returns the names in a table that starts with `text`, or none if the header goes on past it.
pub fn header_in(text: [u8], take dialect: Dialect) -> List<Text>? {
  var loader = Loader(dialect, text.size + 1)
  loader.feed(text)
  loader.read_header()
  if loader.names.is_empty() { none } else { loader.names }
}

fn Loader.pending(self) -> [u8] { @buffer[..@pending_size] }

fn Loader.read_pending(edit self) {
  if @names.is_empty() { @read_header() }
  if not @names.is_empty() and @dialect.separator is some(separator) { @read_rows(separator) }
}

// Does nothing until the whole header has arrived.
fn Loader.read_header(edit self) {
  if @pending().le16(0) is some(0xfeff | 0xfffe) { fail Unreadable.utf16 }
  byte_order_mark = "\u{feff}"
  if @pending().starts_with(byte_order_mark) { @discard(byte_order_mark.size, lines: 0) }

  separator = (@dialect.separator else guess_separator(@pending())) else return
  var spans = List<Span>(), names = List<Text>()
  used = cells.split(@pending(), separator, none, edit spans) catch e { fail @malformed(e) }
  if spans.is_empty() { return }
  if @pending()[..used].has(0) { fail Unreadable.zero_in_header }
  for span in spans {
    span.with_value(@pending(), name => names.push(name.trim().utf8_lossy()))
  }

  @names = distinct_names(names)
  if @expected_names is some(expected) and expected != @names { fail Unreadable.changed }
  if @tuple_counters.is_empty() { @counters = @names.map(_ => Counter()) }
  @dialect.separator = separator
  @discard(used, lines: grids.count_lines(@pending()[..used]))
}

fn Loader.read_rows(edit self, separator: u8) {
  if @pending_size > @max_grid_size { return @read_huge_rows(separator) }
  padded_size = @pending_size + grids.padding
  @grid.split(@buffer[..padded_size], separator, @names.size) catch e { fail @malformed(e) }
  @add_rows(@grid.rows)
  if @grid.rows > 0 {
    expected_rows = (@expected_size + @expected_size / 16) / (@grid.size / @grid.rows)
    count_cells(@buffer, @grid, @dialect, expected_rows, edit @counters)
    count_tuples(@buffer, @grid, @dialect, edit @tuple_counters)
  }

  @discard(@grid.size, lines: @grid.lines)
}

// Only a row of gigabytes makes a batch too large for a grid.
fn Loader.read_huge_rows(edit self, separator: u8) {
  var spans = List<Span>()
  width = @names.size
  used = cells.split(@pending(), separator, width, edit spans) catch e { fail @malformed(e) }
  @add_rows(spans.size / width)
  for column, edit counter in @counters {
    for i in column..spans.size by width {
      spans[i].with_value(@buffer, value => counter.add_value(value, @dialect.missing))
    }
  }

  for edit counter in @tuple_counters {
    counter.add(
      @buffer,
      spans.size / width,
      @dialect.missing,
      (row, column) => spans[row * width + column],
    )
  }

  @discard(used, lines: grids.count_lines(@buffer[..used]))
}

fn Loader.add_rows(edit self, count: Size) {
  @rows += count
  if @rows > max_rows { fail Unreadable.too_many_rows }
}

fn count_cells(
  padded: [u8],
  grid: Grid,
  dialect: Dialect,
  expected_rows: Size,
  edit counters: [Counter],
) {
  counters.parallel_each(
    (i, edit counter) => counter.add(grid.column(padded, i), dialect.missing, expected_rows)
  )
}

fn count_tuples(text: [u8], grid: Grid, dialect: Dialect, edit counters: [TupleCounter]) {
  counters.parallel_each((_, edit counter) => {
    counter.add(text, grid.rows, dialect.missing, (row, column) => grid.span(row, column))
  })
}

fn Loader.discard(edit self, size: Size, lines: Size) {
  @lines_done += lines
  @pending_size -= size
  @buffer.copy_items(size, 0, @pending_size)
}

fn Loader.malformed(self, found: cells.Malformed) -> Unreadable {
  :malformed(@line_at(found.offset), found.fault)
}

fn Loader.line_at(self, offset: Size) -> Int {
  @lines_done + grids.count_lines(@buffer[..offset]) + 1
}

const line_endings = ascii_set("\r\n")
const separators: [u8; 4] = [',', '\t', ';', '|']

// Returns the commonest separator outside the header's quotes, or none if the header isn't whole.
fn guess_separator(text: [u8]) -> u8? {
  var unquoted = List<u8>(), is_quoted = false, may_open_quote = true
  for byte in text[text.skip(0, line_endings)..] {
    if byte == '"' and may_open_quote {
      is_quoted = not is_quoted
    } else if not is_quoted {
      if byte is '\n' | '\r' {
        return separators.min_by(separator => -unquoted.count(other => other == separator))
      }

      unquoted.push(byte)
      may_open_quote = separators.has(byte)
    }
  }

  none
}

// Adds the column's position to a name that's blank or already taken, as in `id#3`.
fn distinct_names(names: [Text]) -> List<Text> {
  var taken = Set<Text>()
  for index, name in names {
    var unique_name = copy name
    while unique_name.is_empty() or taken.has(unique_name) { unique_name.add("#{index + 1}") }
    taken.add(unique_name)
  }

  taken.keys()
}
