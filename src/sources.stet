// Finds the tables that the command line names, and reads them on all cores.
import cli
import cores
import io
import ./catalog { NamedTable }
import ./report { Skipped }
import ./tables { Dialect, Loader, Table, Unreadable }

const table_extensions: List<Text> = ["csv", "tsv", "psv"]

// `file` is the path as the user would write it. A pipe has no `size`.
type Source { path: Path, file: Text, table_name: Text, size: Size? = none }

pub data Loaded { tables: List<NamedTable> = [], skipped: List<Skipped> = [] }

type Outcome = loaded(NamedTable) | skipped(Skipped)

// Fails if an operand is missing. A table that can't be read is skipped, so that one damaged export
// doesn't hide the links among hundreds of others.
pub fn load(operands: [cli.File], dialect: Dialect) -> Loaded {
  var found = List<Source>(), loaded = Loaded {}
  for operand in operands { found.append(sources_in(operand)) }

  // Starting with the largest files lets the cores finish together.
  named_sources = with_distinct_names(without_repeats(found))
  order = named_sources.sorted_indexes((a, b) => (a.size else 0) > (b.size else 0))
  var outcomes = cores.map(order, index => (index, attempt(named_sources[index], dialect)))
  outcomes.sort_by_int(((index, _)) => index)
  for (_, outcome) in take outcomes {
    match take outcome {
      :loaded(named) => loaded.tables.push(named)
      :skipped(skipped) => loaded.skipped.push(skipped)
    }
  }

  loaded
}

fn sources_in(operand: cli.File) -> List<Source> {
  stat = io.stat(operand.path()) else fail io.error(operand.path(), :missing)
  if stat.kind is not :folder {
    file_name = operand.text().cut_last('/').1 else operand.text()
    return [
      Source { path: operand.path(), file: operand.text(), table_name: file_name.cut_last('.').0 },
    ]
  }

  var found = List<Source>()
  for entry in io.walk(operand.path(), below => not is_hidden(below)) {
    if entry.stat.kind is :folder
        or is_hidden(entry.name)
        or not table_extensions.has(extension(entry.name)) {
      continue
    }

    found.push(Source {
      path: operand.path().inside(entry.name) else panic("a listed name is inside its folder"),
      file: "{operand.text().trim_suffix("/")}/{entry.name}",
      table_name: entry.name.cut_last('.').0,
    })
  }

  found
}

fn is_hidden(name: Str) -> Bool { name.starts_with(".") or name.contains("/.") }

fn extension(name: Str) -> Text { (name.cut_last('.').1 else "").lower_ascii() }

// A file that's named twice would match itself perfectly. This also notes each file's size.
fn without_repeats(take found: List<Source>) -> List<Source> {
  var seen = Set<(Int, Int)>(), kept = List<Source>()
  for source in take found {
    // A file that can't be looked up is kept, and reading it will say what's wrong.
    identity = io.stat(source.path) catch _ { none }
    if identity is some(stat) and not seen.add((stat.device, stat.inode)) { continue }
    size: Size? = if identity is some(stat) and stat.kind is :file { stat.size } else { none }
    kept.push(Source { ..source, size })
  }

  kept
}

// Tables whose names clash are called by their files' paths. The result is sorted by name.
fn with_distinct_names(take found: List<Source>) -> List<Source> {
  var uses_of = Map<Text, Int>()
  for source in found {
    uses_of.increment(source.table_name)
    uses_of.increment(source.file)
  }

  for edit source in found {
    if uses_of.get(source.table_name) != 1 { source.table_name = source.file }
  }

  found.sort_by(source => source.table_name[..])
  found
}

fn attempt(source: Source, dialect: Dialect) -> Outcome {
  contents = read_table(source, dialect) catch e {
    reason = match e {
      Unreadable(unreadable) => unreadable.message()
      io.Error(error) => "{error.reason}"
    }

    return :skipped(Skipped { file: source.file, reason })
  }

  :loaded(NamedTable { name: source.table_name, contents })
}

fn read_table(source: Source, dialect: Dialect) -> Table {
  separator = dialect.separator else separator_for(extension(source.file))
  var loader = Loader(Dialect { ..dialect, separator })
  if (source.size else 0) > 0 {
    read_file(io.open(source.path), edit loader)
  } else {
    var reader = io.reader(source.path)
    while reader.next() is some(chunk) { loader.feed(chunk) }
  }

  loader.finish()
}

// This saves a Reader's copy. As with a Reader, it stops at the size that the file has at first,
// and fails if the file gets shorter.
fn read_file(file: io.File, edit loader: Loader) {
  size = file.size()
  for at in 0..size by tables.usual_batch_size {
    loader.receive(min(size - at, tables.usual_batch_size), (edit space) => {
      if file.read_at(at, edit space) < space.size { fail file.error(:busy) }
    })
  }
}

// Files that are called .csv use all kinds of separators.
table separator_for(file_extension: Str) -> u8? {
  "tsv" => '\t'
  "psv" => '|'
  else  => none
}
