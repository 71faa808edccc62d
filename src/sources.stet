// Finds the tables that the command line names, and reads them on all cores.
import cli
import cores
import file_details
import io
import system
import ./candidates { Columns }
import ./catalog { Catalog, NamedTable }
import ./mentions { Mentions }
import ./names
import ./report { Skipped }
import ./table_names { TableNames }
import ./tables { Dialect, Loader, Table, Unreadable }
import ./tallies { Tally }

const table_extensions: List<Text> = ["csv", "tsv", "psv"]

// Huge pages save time but cost memory, which isn't worth it on less input than this.
const min_size_for_huge_pages = 1 << 28

// How a file was reached, from the way that gives its own name to the one that gives another.
type Route = direct | linked_folder | link

// `file` is the path as the user would write it, and `place` its absolute path, with no link on the
// way to its last name.
type Source {
  path: Path,
  file: Text,
  table_name: Text,
  place: Text? = none,
  route: Route = :direct,
  size: Size = 0,
  is_stream: Bool = false,
}

// A table's file, as it was when it was first read.
pub type Original { source: Source, stat: io.Stat }

// Each table is in `originals` or in `piped`, by its name.
pub data Loaded {
  tables: List<NamedTable> = [],
  skipped: List<Skipped> = [],
  originals: Map<Text, Original> = Map(),
  piped: Set<Text> = Set(),
}

// Fails if an operand is missing, but skips a table that can't be read.
pub fn load(operands: [cli.File], dialect: Dialect, wants_coincidences: Bool) -> Loaded {
  var found = List<Source>(), loaded = Loaded {}
  for operand in operands { found.append(sources_in(operand)) }

  sources = with_distinct_names(without_repeats(without_links_to_tables(found)))
  if sources.sum(source => i128(source.size)) >= min_size_for_huge_pages { cores.use_huge_pages() }

  all_tables = TableNames.of(sources.map(source => copy source.title()))

  // A pipe can't be read twice.
  can_preview = not wants_coincidences and sources.all(source => not source.is_stream)
  preview = if can_preview { some(Preview.of(sources, dialect, all_tables)) } else { none }

  // Starting with the largest files lets the cores finish together.
  order = sources.sorted_indexes((a, b) => a.size > b.size)
  var outcomes = cores.map(order, index => {
    outcome =
      attempt(sources[index], () => load_table(sources, index, dialect, all_tables, preview))
    (index, outcome)
  })

  outcomes.sort_by_int(((index, _)) => index)
  for (index, outcome) in take outcomes {
    source = sources[index]
    match take outcome {
      :read((named, first_stat)) => {
        loaded.tables.push(named)
        if first_stat is some(stat) {
          loaded.originals[source.table_name] = Original { source, stat }
        } else {
          _ = loaded.piped.add(source.table_name)
        }
      }
      :skipped(skipped) => loaded.skipped.push(skipped)
    }
  }

  loaded
}

fn sources_in(operand: cli.File) -> List<Source> {
  stat = io.stat(operand.path()) else fail io.error(operand.path(), :missing)
  is_link = file_details.metadata(operand.path(), follow: false)?.kind is some(:link)

  // A pipe may have no place.
  place = io.real_path(operand.path()) catch _ { none }
  if stat.kind is not :folder {
    file_name = operand.text().cut_last('/').1 else operand.text()
    return [
      Source {
        path: operand.path(),
        file: operand.text(),
        table_name: file_name.cut_last('.').0,
        place: if is_link { none } else { place },
        route: if is_link { :link } else { :direct },
      },
    ]
  }

  var found = List<Source>()
  for entry in io.walk(operand.path(), below => not is_hidden(below)) {
    if entry.stat.kind is :folder
        or is_hidden(entry.name)
        or not table_extensions.has(extension(entry.name)) {
      continue
    }

    found.push(Source {
      path: operand.path().inside(entry.name) else panic("a listed name is inside its folder"),
      file: "{operand.text().trim_suffix("/")}/{entry.name}",
      table_name: entry.name.cut_last('.').0,
      place: place.map(folder => "{folder.trim_suffix("/")}/{entry.name}"),
      route: if entry.stat.kind is :link {
        :link
      } else if is_link {
        :linked_folder
      } else {
        :direct
      },
    })
  }

  found
}

fn is_hidden(name: Str) -> Bool { name.starts_with(".") or name.contains("/.") }

fn extension(name: Str) -> Text { (name.cut_last('.').1 else "").lower_ascii() }

// The limits don't let a link be followed out of its folder, even into another named one. So this
// goes by where each link says that it leads.
fn without_links_to_tables(found: [Source]) -> List<Source> {
  var by_place = Map<Text, Source>()
  for source in found {
    if source.place is some(place) { by_place[place] = source }
  }

  found.filter(source => source.route is not :link or not leads_to_table(source, by_place))
}

fn leads_to_table(link: Source, by_place: Map<Text, Source>) -> Bool {
  var source = link, seen = Set<Text>()
  while source.route is :link {
    place = source.place else return false
    if not seen.add(place) { return false }

    // Reading the link as a table will say what's wrong.
    target = file_details.link_target(source.path) catch _ { return false }
    next = place_of_target(place, system.decode_file_name(target)) else return false
    source = by_place.get(next) else return false
  }

  true
}

// Returns none for a `..` after a name, since that name could itself be a link.
fn place_of_target(link_place: Str, target: Str) -> Text? {
  var folder = if target.starts_with("/") { "" } else { link_place.cut_last('/').0 }, below = ""
  for name in target.split('/') {
    match name {
      "" | "." => {}
      ".." if below.is_empty() => folder = folder.cut_last('/').0
      ".." => return none
      else => below.add("/{name}")
    }
  }

  if target.ends_with("/") or target.ends_with("/.") { none } else { "{folder}{below}" }
}

// A file that's named twice would match itself perfectly, so only its most direct name is kept.
// This also notes each file's size.
fn without_repeats(take found: List<Source>) -> List<Source> {
  found.sort_by_int(source => Int(source.route))
  var seen = Set<(Int, Int)>(), kept = List<Source>()
  for source in take found {
    // A file that can't be looked up is kept, and reading it will say what's wrong.
    identity = io.stat(source.path) catch _ { none }
    if identity is some(stat) and not seen.add((stat.device, stat.inode)) { continue }
    is_stream = identity is some(stat) and stat.kind is not :file
    kept.push(Source { ..source, size: identity?.size else 0, is_stream })
  }

  kept
}

// Tables whose names clash are called by their files' paths. The result is sorted by name.
fn with_distinct_names(take found: List<Source>) -> List<Source> {
  var uses_of = Map<Text, Int>()
  for source in found {
    uses_of.increment(source.table_name)
    uses_of.increment(source.file)
  }

  for edit source in found {
    if uses_of.get(source.table_name) != 1 { source.table_name = source.file }
  }

  found.sort_by(source => source.table_name[..])
  found
}

// A table that's called by its path has an extension in its name, which isn't part of its topic.
fn Source.title(self) -> Str {
  has_extension = @table_name == @file and not extension(@file).has('/')
  if has_extension { @file.cut_last('.').0 } else { @table_name }
}

// Every table's header, read ahead so that a table's loader can tell which values to keep.
type Preview { headers: List<List<Text>>, mentions: Mentions }

fn Preview.of(sources: [Source], dialect: Dialect, all_tables: TableNames) -> Preview {
  var preview = Preview { headers: [], mentions: Mentions() }
  for (header, parsed_names) in take cores.map(sources, source => {
    // Reading the whole table will say what's wrong.
    header = read_header(source, dialect) catch _ { [] }
    (header, names.parse_header(source.title(), header, all_tables))
  }) {
    preview.headers.push(header)
    for name in parsed_names { preview.mentions.add(name) }
  }

  preview
}

fn read_header(source: Source, dialect: Dialect) -> List<Text> {
  var reader = io.reader(source.path), wanted: Size = 1 << 10
  while reader.fill(wanted) >= wanted {
    if tables.header_in(reader.buffered(), source.dialect(dialect)) is some(header) {
      return header
    }

    wanted = 2 * reader.buffered().size
  }

  tables.header_in(concat([reader.buffered(), "\n"]), source.dialect(dialect)) else []
}

// What came of reading a table.
type Outcome<T> = read(T) | skipped(Skipped)

// A table that can't be read is skipped, so that one damaged export doesn't hide the links among
// hundreds of others.
fn attempt<T>(source: Source, read: fn() -> T fails Unreadable | io.Error) -> Outcome<T> {
  contents = read() catch e {
    reason = match e {
      Unreadable(unreadable) => unreadable.message()
      io.Error(error) => "{error.reason}"
    }

    return :skipped(Skipped { file: source.file, reason })
  }

  :read(contents)
}

// Reads the source at `index`, and drops the values that the `preview` shows no name could link.
fn load_table(
  sources: [Source],
  index: Int,
  dialect: Dialect,
  all_tables: TableNames,
  preview: Preview?,
) -> (NamedTable, io.Stat?) {
  source = sources[index]
  (contents, stat) = read_table(source, dialect)
  if preview is some(seen) and seen.headers[index] != contents.names { fail Unreadable.changed }

  var named = NamedTable(source.table_name, contents, all_tables, source.title())
  if preview is some(seen) { named.forget_unlinkable(seen.mentions) }
  (named, stat)
}

// Only a file that can be read again gives a Stat.
fn read_table(source: Source, dialect: Dialect) -> (Table, io.Stat?) {
  var loader = Loader(source.dialect(dialect))
  if source.size > 0 and not source.is_stream {
    file = io.open(source.path)
    stat = file.stat()
    read_file(file, stat.size, edit loader)
    return (loader.finish(), stat)
  }

  var reader = io.reader(source.path)
  while reader.next() is some(chunk) { loader.feed(chunk) }
  (loader.finish(), none)
}

// This saves a Reader's copy. As with a Reader, it stops at the size that the file has at first,
// and fails if the file gets shorter.
fn read_file(file: io.File, size: Size, edit loader: Loader) {
  loader.expected_size = size
  for at in 0..size by tables.usual_batch_size {
    loader.receive(min(size - at, tables.usual_batch_size), (edit space) => {
      if file.read_at(at, edit space) < space.size { fail file.error(:busy) }
    })
  }
}

// The tables that couldn't be read as they were the first time, by name.
pub data Lost { tables: Map<Text, Skipped> }

// Reads tables again, each just once, and returns a tally for each list of columns.
pub fn count_combinations(
  originals: Map<Text, Original>,
  dialect: Dialect,
  known: Catalog,
  wanted: [Columns],
) -> List<Tally> {
  var jobs = Map<Text, List<Size>>()
  for i, columns in wanted {
    jobs.get_or_insert(known.columns[columns[0]].table_name, []).push(i)
  }

  order = jobs.entry_list().sorted_by(job => -known.columns[wanted[job.value[0]][0]].profile.rows)
  outcomes = cores.map(order, job => {
    original = originals.get(job.key) else panic("a table from a pipe takes no part")
    attempt(original.source, () => original.reread(dialect, known, job.value.map(i => wanted[i])))
  })

  var tallies = List.filled(wanted.size, Tally()), lost = Map<Text, Skipped>()
  for done, outcome in take outcomes {
    match take outcome {
      :read(own) => for i, tally in take own { tallies[order[done].value[i]] = tally }
      :skipped(skipped) => lost[order[done].key] = skipped
    }
  }

  if not lost.is_empty() { fail Lost { tables: lost } }
  tallies
}

// Rows that have been added since the first reading are left out, so that all counts agree.
fn Original.reread(self, dialect: Dialect, known: Catalog, wanted: [Columns]) -> List<Tally> {
  (first, end) = known.table_around(wanted[0][0])
  var loader = Loader.for_combinations(
    @source.dialect(dialect),
    known.columns[first..end].map(column => column.name),
    wanted.map(columns => columns.map(column => column - first)),
  )
  file = io.open(@source.path)
  contents = {
    read_file(file, @stat.size, edit loader)
    loader.finish()
  } catch Unreadable(_) {
    // It had no fault the first time.
    fail Unreadable.changed
  }

  now = file.stat()
  is_intact = now == @stat or (now.is_same_file(@stat) and now.size > @stat.size)
  if not is_intact or contents.rows != known.columns[first].profile.rows { fail Unreadable.changed }
  contents.tallies
}

fn Source.dialect(self, given: Dialect) -> Dialect {
  Dialect { ..given, separator: given.separator else separator_for(extension(@file)) }
}

// Files that are called .csv use all kinds of separators.
table separator_for(file_extension: Str) -> u8? {
  "tsv" => '\t'
  "psv" => '|'
  else  => none
}
