// Finds the tables that the command line names, each just once, and gives each a name of its own.
import cli
import file_details
import io
import ./routes { Found }
import ./tables { Dialect }

const table_extensions: List<Text> = ["csv", "tsv", "psv"]

// A table's file. `file` is the path as the user would write it.
pub data Source {
  path: Path,
  file: Text,
  table_name: Text,
  identity: (Int, Int)? = none,  // its device and inode
  size: Size = 0,
  is_stream: Bool = false,
}

// Fails if an operand is missing. The result is sorted by name.
pub fn find(operands: [cli.File]) -> List<Source> {
  var found = List<Found>()
  for operand in operands { found.append(files_in(operand)) }

  // Of several ways to one file, the most direct is the one to keep.
  found = routes.without_links_to_tables(found)
  found.sort_by_int(file => Int(file.route))
  with_distinct_names(without_repeats(found.map(file => Source.of(file))))
}

fn files_in(operand: cli.File) -> List<Found> {
  stat = io.stat(operand.path()) else fail io.error(operand.path(), :missing)
  is_link = file_details.metadata(operand.path(), follow: false)?.kind is some(:link)

  // A pipe may have no place.
  place = io.real_path(operand.path()) catch _ { none }
  if stat.kind is not :folder {
    file_name = operand.text().cut_last('/').1 else operand.text()
    return [
      Found {
        path: operand.path(),
        file: operand.text(),
        table_name: file_name.cut_last('.').0,
        place: if is_link { none } else { place },
        route: if is_link { :link } else { :direct },
      },
    ]
  }

  var found = List<Found>()
  for entry in io.walk(operand.path(), below => not is_hidden(below)) {
    if entry.stat.kind is :folder
        or is_hidden(entry.name)
        or not table_extensions.has(extension(entry.name)) {
      continue
    }

    found.push(Found {
      path: operand.path().inside(entry.name) else panic("a listed name is inside its folder"),
      file: "{operand.text().trim_suffix("/")}/{entry.name}",
      table_name: entry.name.cut_last('.').0,
      place: place.map(folder => "{folder.trim_suffix("/")}/{entry.name}"),
      route: if entry.stat.kind is :link {
        :link
      } else if is_link {
        :linked_folder
      } else {
        :direct
      },
    })
  }

  found
}

fn is_hidden(name: Str) -> Bool { name.starts_with(".") or name.contains("/.") }

fn extension(name: Str) -> Text { (name.cut_last('.').1 else "").lower_ascii() }

fn Source.of(found: Found) -> Source {
  source = Source { path: found.path, file: found.file, table_name: found.table_name }

  // A file that can't be looked up is kept, and reading it will say what's wrong.
  stat = (io.stat(found.path) catch _ { none }) else return source
  Source {
    ..source,
    identity: (stat.device, stat.inode),
    size: stat.size,
    is_stream: stat.kind is not :file,
  }
}

// A file that's named twice would match itself perfectly, so only its first name is kept.
fn without_repeats(take sources: List<Source>) -> List<Source> {
  var seen = Set<(Int, Int)>(), kept = List<Source>()
  for source in take sources {
    if source.identity is some(identity) and not seen.add(identity) { continue }
    kept.push(source)
  }

  kept
}

// Tables whose names clash are called by their files' paths.
fn with_distinct_names(take sources: List<Source>) -> List<Source> {
  var uses_of = Map<Text, Int>()
  for source in sources {
    uses_of.increment(source.table_name)
    uses_of.increment(source.file)
  }

  for edit source in sources {
    if uses_of.get(source.table_name) != 1 { source.table_name = source.file }
  }

  sources.sort_by(source => source.table_name[..])
  sources
}

// A table that's called by its path has an extension in its name, which isn't part of its topic.
pub fn Source.title(self) -> Str {
  has_extension = @table_name == @file and not extension(@file).has('/')
  if has_extension { @file.cut_last('.').0 } else { @table_name }
}

pub fn Source.dialect(self, given: Dialect) -> Dialect {
  Dialect { ..given, separator: given.separator else separator_for(extension(@file)) }
}

// Files that are called .csv use all kinds of separators.
table separator_for(file_extension: Str) -> u8? {
  "tsv" => '\t'
  "psv" => '|'
  else  => none
}
