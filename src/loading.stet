// Reads all of the tables for the first time, on all cores.
import cores
import io
import ./catalog { NamedTable }
import ./mentions { Mentions }
import ./names
import ./reading { attempt, read_header, read_table }
import ./report { Skipped }
import ./rereading { Original }
import ./sources { Source }
import ./table_names { TableNames }
import ./tables { Dialect, Unreadable }

// Huge pages save time but cost memory, which isn't worth it on less input than this.
const min_size_for_huge_pages = 1 << 28

// Each table is in `originals` or in `piped`, by its name.
pub data Loaded {
  tables: List<NamedTable> = [],
  skipped: List<Skipped> = [],
  originals: Map<Text, Original> = Map(),
  piped: Set<Text> = Set(),
}

pub fn load(sources: [Source], dialect: Dialect, wants_coincidences: Bool) -> Loaded {
  if sources.sum(source => i128(source.size)) >= min_size_for_huge_pages { cores.use_huge_pages() }

  all_tables = TableNames.of(sources.map(source => copy source.title()))

  // A pipe can't be read twice.
  can_preview = not wants_coincidences and sources.all(source => not source.is_stream)
  preview = if can_preview { some(Preview.of(sources, dialect, all_tables)) } else { none }

  // Starting with the largest files lets the cores finish together.
  order = sources.sorted_indexes((a, b) => a.size > b.size)
  var outcomes = cores.map(order, index => {
    outcome =
      attempt(sources[index], () => load_table(sources, index, dialect, all_tables, preview))
    (index, outcome)
  })

  outcomes.sort_by_int(((index, _)) => index)
  var loaded = Loaded {}
  for (index, outcome) in take outcomes {
    source = sources[index]
    match take outcome {
      :read((named, first_stat)) => {
        loaded.tables.push(named)
        if first_stat is some(stat) {
          loaded.originals[source.table_name] = Original { source, stat }
        } else {
          _ = loaded.piped.add(source.table_name)
        }
      }
      :skipped(skipped) => loaded.skipped.push(skipped)
    }
  }

  loaded
}

// Reads the source at `index`, and drops the values that the `preview` shows no name could link.
fn load_table(
  sources: [Source],
  index: Int,
  dialect: Dialect,
  all_tables: TableNames,
  preview: Preview?,
) -> (NamedTable, io.Stat?) {
  source = sources[index]
  (contents, stat) = read_table(source, dialect)
  if preview is some(seen) and seen.headers[index] != contents.names { fail Unreadable.changed }

  var named = NamedTable(source.table_name, contents, all_tables, source.title())
  if preview is some(seen) { named.forget_unlinkable(seen.mentions) }
  (named, stat)
}

// Every table's header, read ahead so that a table's loader can tell which values to keep.
type Preview { headers: List<List<Text>>, mentions: Mentions }

fn Preview.of(sources: [Source], dialect: Dialect, all_tables: TableNames) -> Preview {
  var preview = Preview { headers: [], mentions: Mentions() }
  for (header, parsed_names) in take cores.map(sources, source => {
    // Reading the whole table will say what's wrong.
    header = read_header(source, dialect) catch _ { [] }
    (header, names.parse_header(source.title(), header, all_tables))
  }) {
    preview.headers.push(header)
    for name in parsed_names { preview.mentions.add(name) }
  }

  preview
}
