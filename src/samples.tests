// Tables for the tests of several modules.
import ./candidates
import ./catalog { Catalog, NamedTable }
import ./codes
import ./composites { CompositeLink }
import ./grids { Cells, Grid }
import ./numbers { Counted }
import ./numerals { Numeral }
import ./report { Report }
import ./rising { Run }
import ./search { Findings }
import ./table_names { TableNames }
import ./tables { Dialect, Loader, Table }
import ./tallies { Tally }

// Returns a table's text, with one row for each number from 1 to `rows`.
pub fn csv_of(header: Str, rows: Size, row: fn(Int) -> Text) -> Text {
  "{header}\n" + List.filled_by(rows, i => row(i + 1) + "\n").join("")
}

pub fn catalog_of(files: [(Text, Text)]) -> Catalog {
  all_tables = TableNames.of(files.map(((name, _)) => copy name))
  Catalog.of(files.map(((name, text)) => {
    var loader = Loader(Dialect { missing: ["NULL"] })
    loader.feed(text)
    NamedTable(name, loader.finish(), all_tables)
  }))
}

pub fn composites_of(
  files: [(Text, Text)],
  known: Catalog,
  found: Findings,
  max_orphans: Size,
  round_rows: Size = 1000,
) -> List<CompositeLink> {
  composites.find(
    known,
    candidates.find(known, found, Set()),
    max_orphans,
    wanted => wanted.map(columns => {
      name = known.columns[columns[0]].table_name
      (_, text) = files.first_where(((other, _)) => other == name) else panic("no such table")
      (first, end) = known.table_around(columns[0])
      var loader = Loader.for_combinations(
        Dialect { missing: ["NULL"] },
        known.columns[first..end].map(column => column.name),
        [columns.map(column => column - first)],
      )
      loader.feed(text)
      loader.finish().tallies[0]
    }),
    round_rows,
  )
}

pub fn report_of(files: [(Text, Text)], wants_coincidences: Bool, max_orphans: Size) -> Report {
  known = catalog_of(files)
  found = search.find(known, wants_coincidences)
  Report.of(known, found, composites_of(files, known, found, max_orphans), [], max_orphans)
}

// Returns a table of counters that have this many values between them. They take no memory.
pub fn table_with_values(total: Size) -> NamedTable {
  rows = 100_000_000
  tallies = List.filled_by(total.ceil_div(rows), i => {
    run = Run { first: 0, size: min(total - i * rows, rows) }
    Tally {
      ..Tally(),
      packed: :numerals(Numeral { stem: [], min_digits: 1 }, Counted { numbers: :run(run) }),
    }
  })

  NamedTable("counters", Table { rows, names: tallies.map(_ => "n"), tallies })
}

pub table Heading | text: Str {
  id              | "id"
  customer        | "customer_id"
  order           | "order_no"
  sku             | "sku"
}

pub type Spelling = plain | padded | prefixed
pub type Small = Int where 1 <= it <= 24

// A generated column cycles through a run of numbers, so that columns often overlap, and are often
// unique or nearly so.
pub data Cycle {
  heading: Heading,
  spelling: Spelling,
  start: Small,
  period: Small,
  gap_every: Small?,
}

pub fn Cycle.cell(self, row: Int) -> Text {
  if @gap_every is some(gap) and row % gap == 0 {
    return if row % 2 == 0 { "" } else { "NULL" }
  }

  number = @start / 4 + row % @period
  match @spelling {
    :plain => "{number}"
    :padded => number.zero_pad(2)
    :prefixed => "PRODUCT-{number}"
  }
}

pub data Sample { rows: Small, columns: [Cycle; 2] }

pub fn Sample.csv(self) -> Text {
  header = @columns.map(column => column.heading.text).join(",")
  csv_of(header, @rows, row => @columns.map(column => column.cell(row)).join(","))
}

pub const sample_names: List<Text> = ["customers", "items", "orders", "tickets"]

pub fn sample_files(samples: [Sample; 4]) -> List<(Text, Text)> {
  List.filled_by(4, i => (sample_names[i], samples[i].csv()))
}

pub fn spelled(book: codes.Codebook, code: u32) -> Text {
  var value = List<u8>()
  book.spell(code, edit value)
  value.utf8_lossy()
}

// Lists a column's values and their counts, such as "007*2", in order.
pub fn listed(take tally: Tally) -> List<Text> {
  (book, [column]) = codes.assign([tally]) else panic("one column was given")
  List
    .filled_by(column.codes.size(), i => "{spelled(book, column.codes.at(i))}*{column.count_at(i)}")
    .sorted()
}

// Passes `visit` a column that has these values.
pub fn with_cells(values: [Text], is_quoted: Bool, visit: fn(Cells)) {
  rows = values.map(value => as_cell(value, is_quoted) + ",1\n").join("")
  padded = rows + "7".repeat(grids.padding)
  var grid = Grid()
  grid.split(padded, ',', 2) catch _ { panic("the rows are well formed") }
  visit(grid.column(padded, 0))
}

pub fn as_cell(value: Str, is_quoted: Bool) -> Text {
  needs_quotes = value.find_in(ascii_set(",\r\n")) is not none or value.starts_with(`"`)
  if is_quoted or needs_quotes { "\"{value.replace(`"`, `""`)}\"" } else { value }
}

// Returns `value` with one byte changed, dropped or added, in each place and in several ways.
pub fn near_misses(value: Str) -> List<Text> {
  var variants: List<Text> = [value, ""]
  for at in 0..=value.size {
    for other in ["", "0", "9", "/", ":", ".", "`", "a", "g", "@", "F", "G", "\u{0}", "\"", "°"] {
      variants.push(value[..at] + other + value[at..])
      if at < value.size { variants.push(value[..at] + other + value[at + 1..]) }
    }
  }

  variants
}
