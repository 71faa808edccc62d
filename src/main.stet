import cli
import io
import system
import ./candidates
import ./catalog { Catalog }
import ./codes
import ./composites
import ./json_layout
import ./layout
import ./loading { Loaded }
import ./narrowing
import ./report { Report, Skipped }
import ./rereading { Lost }
import ./search
import ./sources
import ./tables { Dialect }

const null_markers: List<Text> = ["NULL", "null", `\N`]

const skipped_tables_code: u8 = 1
const bad_input_code: u8 = 2
const lost_output_code: u8 = 3

type Operands = List<cli.File> where it.size > 0, "name at least one file or folder"

type Separator = Text
  where it == "tab" or (it.size == 1 and it[0] is not '"' | '\r' | '\n'),
    "must be tab, or one character other than a quote"

// Finds undocumented links between exported tables, and warns of joins that would multiply rows.
// Each PATH is a table with a header row, or a folder to search for .csv, .tsv and .psv files.
data Options {
  paths: Operands,
  json: Bool,             // print the whole map as JSON
  tables: List<Text>,     // show only the part of the map that's about this table
  coincidences: Bool,     // also list the overlaps that were judged to be chance
  orphans: Size = 5,      // how many orphaned values to show for each link
  warnings: Size = 50,    // how many multiplying joins to list, except in JSON
  missing: List<Text>,    // another way that a missing value is written
  keep_nulls: Bool,       // treat NULL, null and \N as ordinary values
  separator: Separator?,  // what separates cells, if it shouldn't be guessed
}

Options is cli.Cli {
  paths as "PATH",
  tables as "--table NAME",
  missing as "--missing TEXT",
  separator as "--separator CHAR"
}

fn Options.dialect(self) -> Dialect {
  Dialect {
    separator: @separator.map(text => if text == "tab" { u8('\t') } else { text[0] }),
    missing: if @keep_nulls { @missing } else { @missing + null_markers },
  }
}

fn complain(exit_code: u8, message: Str) -> u8 {
  io.report(exit_code, "joinkeys: {system.unquoted_line(message)}")
}

fn main() -> u8 {
  options = cli.read<Options>("joinkeys") catch e { return cli.report(e) }
  found = sources.find(options.paths) catch e { return complain(bad_input_code, e.unquoted()) }
  print_map(loading.load(found, options.dialect(), options.coincidences), options)
}

fn print_map(take loaded: Loaded, options: Options) -> u8 {
  for skipped in loaded.skipped { complain_of(skipped) }
  var map = make_map(loaded, options) catch _ {
    return complain(
      bad_input_code,
      "the columns have more than {codes.max_values.with_commas()} values",
    )
  }

  named = narrowing.tables_called(map, options.tables) catch unknown {
    for name in unknown.names { _ = complain(bad_input_code, "no table named {name}") }
    return bad_input_code
  }

  if map.tables.is_empty() {
    return complain(bad_input_code, "there are no tables to compare")
  }

  if not named.is_empty() { narrowing.narrow(edit map, named) }

  io.with_stdout(add => {
    if options.json {
      json_layout.write(map, add)
    } else {
      add(layout.as_text(map, options.warnings, named))
    }
  }) catch e {
    return complain(lost_output_code, "the output is incomplete: {e.unquoted()}")
  }

  if map.skipped.is_empty() { 0 } else { skipped_tables_code }
}

fn complain_of(skipped: Skipped) {
  _ = complain(skipped_tables_code, "skipped {skipped.file}: {skipped.reason}")
}

// A table that can't be read a second time is skipped too, and the search starts again without it.
fn make_map(take loaded: Loaded, options: Options) -> Report {
  var known = Catalog.of(take loaded.tables)
  loop {
    found = search.find(known, options.coincidences)
    composite = composites.find(
      known,
      candidates.find(known, found, loaded.piped),
      options.orphans,
      wanted => rereading.count_combinations(loaded.originals, options.dialect(), known, wanted),
    ) catch Lost(lost) {
      for name, skipped in lost.tables {
        complain_of(skipped)
        loaded.skipped.push(skipped)
        known = known.without(name)
      }

      continue
    }

    return Report.of(known, found, composite, loaded.skipped, options.orphans)
  }
}
