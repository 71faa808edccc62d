// Finds the tables that the command line names, each just once, and gives each a name of its own.
import cli
import file_details
import io
import system
import ./tables { Dialect }

const table_extensions: List<Text> = ["csv", "tsv", "psv"]

// How a file was reached, from the way that gives its own name to the one that gives another.
pub type Route = direct | linked_folder | link

// `file` is the path as the user would write it, and `place` its absolute path, with no link on the
// way to its last name.
pub data Source {
  path: Path,
  file: Text,
  table_name: Text,
  place: Text? = none,
  route: Route = :direct,
  size: Size = 0,
  is_stream: Bool = false,
}

// Fails if an operand is missing. The result is sorted by name.
pub fn find(operands: [cli.File]) -> List<Source> {
  var found = List<Source>()
  for operand in operands { found.append(sources_in(operand)) }
  with_distinct_names(without_repeats(without_links_to_tables(found)))
}

fn sources_in(operand: cli.File) -> List<Source> {
  stat = io.stat(operand.path()) else fail io.error(operand.path(), :missing)
  is_link = file_details.metadata(operand.path(), follow: false)?.kind is some(:link)

  // A pipe may have no place.
  place = io.real_path(operand.path()) catch _ { none }
  if stat.kind is not :folder {
    file_name = operand.text().cut_last('/').1 else operand.text()
    return [
      Source {
        path: operand.path(),
        file: operand.text(),
        table_name: file_name.cut_last('.').0,
        place: if is_link { none } else { place },
        route: if is_link { :link } else { :direct },
      },
    ]
  }

  var found = List<Source>()
  for entry in io.walk(operand.path(), below => not is_hidden(below)) {
    if entry.stat.kind is :folder
        or is_hidden(entry.name)
        or not table_extensions.has(extension(entry.name)) {
      continue
    }

    found.push(Source {
      path: operand.path().inside(entry.name) else panic("a listed name is inside its folder"),
      file: "{operand.text().trim_suffix("/")}/{entry.name}",
      table_name: entry.name.cut_last('.').0,
      place: place.map(folder => "{folder.trim_suffix("/")}/{entry.name}"),
      route: if entry.stat.kind is :link {
        :link
      } else if is_link {
        :linked_folder
      } else {
        :direct
      },
    })
  }

  found
}

fn is_hidden(name: Str) -> Bool { name.starts_with(".") or name.contains("/.") }

fn extension(name: Str) -> Text { (name.cut_last('.').1 else "").lower_ascii() }

// The limits don't let a link be followed out of its folder, even into another named one. So this
// goes by where each link says that it leads.
fn without_links_to_tables(found: [Source]) -> List<Source> {
  var by_place = Map<Text, Source>()
  for source in found {
    if source.place is some(place) { by_place[place] = source }
  }

  found.filter(source => source.route is not :link or not leads_to_table(source, by_place))
}

fn leads_to_table(link: Source, by_place: Map<Text, Source>) -> Bool {
  var source = link, seen = Set<Text>()
  while source.route is :link {
    place = source.place else return false
    if not seen.add(place) { return false }

    // Reading the link as a table will say what's wrong.
    target = file_details.link_target(source.path) catch _ { return false }
    next = place_of_target(place, system.decode_file_name(target)) else return false
    source = by_place.get(next) else return false
  }

  true
}

// Returns none for a `..` after a name, since that name could itself be a link.
fn place_of_target(link_place: Str, target: Str) -> Text? {
  var folder = if target.starts_with("/") { "" } else { link_place.cut_last('/').0 }, below = ""
  for name in target.split('/') {
    match name {
      "" | "." => {}
      ".." if below.is_empty() => folder = folder.cut_last('/').0
      ".." => return none
      else => below.add("/{name}")
    }
  }

  if target.ends_with("/") or target.ends_with("/.") { none } else { "{folder}{below}" }
}

// A file that's named twice would match itself perfectly, so only its most direct name is kept.
// This also notes each file's size.
fn without_repeats(take found: List<Source>) -> List<Source> {
  found.sort_by_int(source => Int(source.route))
  var seen = Set<(Int, Int)>(), kept = List<Source>()
  for source in take found {
    // A file that can't be looked up is kept, and reading it will say what's wrong.
    identity = io.stat(source.path) catch _ { none }
    if identity is some(stat) and not seen.add((stat.device, stat.inode)) { continue }
    is_stream = identity is some(stat) and stat.kind is not :file
    kept.push(Source { ..source, size: identity?.size else 0, is_stream })
  }

  kept
}

// Tables whose names clash are called by their files' paths.
fn with_distinct_names(take found: List<Source>) -> List<Source> {
  var uses_of = Map<Text, Int>()
  for source in found {
    uses_of.increment(source.table_name)
    uses_of.increment(source.file)
  }

  for edit source in found {
    if uses_of.get(source.table_name) != 1 { source.table_name = source.file }
  }

  found.sort_by(source => source.table_name[..])
  found
}

// A table that's called by its path has an extension in its name, which isn't part of its topic.
pub fn Source.title(self) -> Str {
  has_extension = @table_name == @file and not extension(@file).has('/')
  if has_extension { @file.cut_last('.').0 } else { @table_name }
}

pub fn Source.dialect(self, given: Dialect) -> Dialect {
  Dialect { ..given, separator: given.separator else separator_for(extension(@file)) }
}

// Files that are called .csv use all kinds of separators.
table separator_for(file_extension: Str) -> u8? {
  "tsv" => '\t'
  "psv" => '|'
  else  => none
}
