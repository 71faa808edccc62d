// These tests run the real main on a simulated machine. Those here are of its exit codes, and of
// what needs a changed main. The rest are in commands/, by topic, and share this file's helpers.
import json
import tasks
import server/scenarios { CommandResult, run_command, start_command, write_file }
import ./samples

const shop: [(Str, [u8])] = [
  ("shop/customers.csv", "id,name\n007,Ann\n008,Bo\n009,Cy\n"),
  ("shop/orders.csv", "id,customer_id\n1,007\n2,007\n3,008\n4,009\n5,7\n6,\n"),
  ("shop/help/tickets.tsv", "id\tcustomer_id\n1\t007\n2\t007\n3\tNULL\n"),
  ("shop/readme.txt", "not a table"),
  ("shop/.hidden.csv", "id\n1\n"),
]

pub fn with_files(files: [(Str, [u8])], scene: fn()) {
  scenarios.run(main, autostart: false, files: files, scene)
}

pub fn with_shop(scene: fn()) { with_files(shop, scene) }

// Lists each explanation's target and the rows of its join.
pub fn joins(arguments: Str) -> List<Text> {
  map = json.decode<Report>(run_command("{arguments} --json").stdout)
  map.relationships.flat_map(
    group => group.explanations.map(shown => "{shown.target.table_name} {shown.inner_join_rows}")
  )
}

pub fn table_names(arguments: Str) -> List<Text> {
  json.decode<Report>(run_command("{arguments} --json").stdout).tables.map(summary => summary.name)
}

// Runs the command on each of the files and folders at the top of `files`.
pub fn expect_map(options: Str, files: [(Str, [u8])], map: Str) {
  operands = Set.of(files.map(((path, _)) => copy path.cut('/').0)).keys().join(" ")
  with_files(files, () => {
    expect run_command("{options} {operands}") == CommandResult { stdout: "{map}\n" }
  })
}

// Lists all that the map says but for its coincidences.
pub fn real_findings(arguments: Str) -> List<Text> {
  map = json.decode<Report>(run_command("{arguments} --json").stdout)
  map.warnings.map(warning => json.encode(warning)) + map.relationships.flat_map(
    group => group.explanations
      .filter(shown => shown.verdict is not :coincidence)
      .map(shown => "{group.source} {shown}")
  )
}

pub const example = embed "../example/"
const example_map: [u8] = embed "../test/example.out"

test "the example's map is printed in full" with scenarios {
  with_files(example, () => {
    expect run_command(".") == CommandResult { stdout: example_map.utf8_lossy() }
  })
}

test "with nothing to compare, it exits with 2" with scenarios {
  with_shop(() => {
    expect run_command("shop x")
      == CommandResult { exit_code: 2, stderr: "joinkeys: x: no such file or folder\n" }
    write_file("empty.csv", "")
    expect run_command("empty.csv").exit_code == 2
    expect run_command("").exit_code == 2
    expect run_command("--help").stdout.contains("usage")
  })
}

fn main_with_too_many_values() -> u8 {
  options = cli.read<Options>("joinkeys") catch e { return cli.report(e) }
  print_map(Loaded { tables: [samples.table_with_values((1 << 32) + 1)] }, options)
}

test "with more than 2^32 values, it exits with 2 and prints no map" with scenarios {
  scenarios.run(main_with_too_many_values, autostart: false, files: shop, () => {
    expect run_command("shop") == CommandResult {
      exit_code: 2,
      stderr: "joinkeys: the columns have more than 4,294,967,296 values\n",
    }
  })
}

test "a reader that goes away ends the tool with 141" with scenarios {
  with_shop(() => {
    process = start_command("shop")
    process.close_output()
    expect process.wait_for_exit(1m) == 141
  })
}

const seats = "hall_id,seat_no\n1,1\n1,2\n2,1\n2,2\n"

// Has `meddle` change the files after their first reading.
fn main_after(meddle: fn() fails io.Error) -> u8 {
  options = cli.read<Options>("joinkeys") catch e { return cli.report(e) }
  found = sources.find(options.paths) catch _ { panic("they're there") }
  loaded = loading.load(found, options.dialect(), false)
  meddle() catch _ { panic("the disk works") }
  print_map(loaded, options)
}

fn main_with_rows_added() -> u8 { main_after(() => io.append_lines("b.csv", "2,2\n")) }

// It gives b.csv the text of change.txt, in place, or else removes it.
fn main_with_table_changed() -> u8 {
  main_after(() => {
    if not io.exists("change.txt") { return io.remove("b.csv") }
    (text, file) = (io.read("change.txt"), io.open_to_write("b.csv"))
    _ = tasks.sleep(1s)
    file.resize(text.size)
    file.write_at(0, text)
  })
}

const halls: [(Str, [u8])] = [("a.csv", seats), ("b.csv", seats), ("c.csv", seats)]

test "rows that are added between two readings of a table are left out" with scenarios {
  scenarios.run(main_with_rows_added, autostart: false, files: halls, () => {
    result = run_command("a.csv b.csv")
    expect result.exit_code == 0 and result.stdout.count("likely, one to one") == 2
    expect result.stdout.count("4 rows inner, 4 left") == 2
  })
}

test "a table that changes between two readings, other than by growing, is skipped whole"
    with scenarios {
  scenarios.run(main_with_table_changed, autostart: false, files: halls, () => {
    change = each(
      "",
      seats.replace("2,2", "2,1"),
      seats.replace("2,2\n", ""),
      seats.replace("2,2", "2,2,2"),
      seats.replace("1,", "111,"),
      seats.replace("hall_id,seat_no", "seat_no,hall_id") + "3,1\n",
      "hall_id\n" + "1\n".repeat(20),
    )
    if not change.is_empty() { write_file("change.txt", change) }
    result = run_command("a.csv b.csv c.csv")
    expect result.exit_code == 1 and result.stderr.lines().size == 1
    expect result.stderr.starts_with("joinkeys: skipped b.csv: ")
    expect not result.stderr.contains(": line ")
    expect result.stdout.starts_with("2 tables") and result.stdout.count("likely, one to one") == 2
    expect result.stdout.count("b.") == 1 and result.stdout.contains("Skipped:\n  b.csv: ")
  })
}

test "--table gives no map of a table that's skipped at its second reading" with scenarios {
  scenarios.run(main_with_table_changed, autostart: false, files: halls, () => {
    result = run_command("--table b a.csv b.csv c.csv")
    expect result.exit_code == 2 and result.stdout == ""
    expect result.stderr.ends_with("joinkeys: no table named b\n")
  })
}
