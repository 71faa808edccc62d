// These tests run the real main on a simulated machine.
import json
import tasks
import server/scenarios { CommandResult, run_command, start_command, write_file }
import ./samples

const shop: [(Str, [u8])] = [
  ("shop/customers.csv", "id,name\n007,Ann\n008,Bo\n009,Cy\n"),
  ("shop/orders.csv", "id,customer_id\n1,007\n2,007\n3,008\n4,009\n5,7\n6,\n"),
  ("shop/help/tickets.tsv", "id\tcustomer_id\n1\t007\n2\t007\n3\tNULL\n"),
  ("shop/readme.txt", "not a table"),
  ("shop/.hidden.csv", "id\n1\n"),
]

pub fn with_files(files: [(Str, [u8])], scene: fn()) {
  scenarios.run(main, autostart: false, files: files, scene)
}

pub fn with_shop(scene: fn()) { with_files(shop, scene) }

// Lists each explanation's target and the rows of its join.
pub fn joins(arguments: Str) -> List<Text> {
  map = json.decode<Report>(run_command("{arguments} --json").stdout)
  map.relationships.flat_map(
    group => group.explanations.map(shown => "{shown.target.table_name} {shown.inner_join_rows}")
  )
}

fn table_names(arguments: Str) -> List<Text> {
  json.decode<Report>(run_command("{arguments} --json").stdout).tables.map(summary => summary.name)
}

test "each table is found once, and gets a name of its own" with scenarios {
  with_shop(() => {
    expect table_names("shop shop/orders.csv") == ["customers", "help/tickets", "orders"]
    write_file("orders.txt", "id\n1\n")
    expect table_names("shop/orders.csv orders.txt") == ["orders.txt", "shop/orders.csv"]
  })
}

test "007 doesn't match 7" with scenarios {
  with_shop(() => { expect joins("shop") == ["customers 2", "customers 4"] })
}

test "missing values never match, and options say which they are" with scenarios {
  with_shop(() => {
    values = "a\nNA\nNULL\nnull\n\\N\n\n\"\"\n"
    write_file("regions.csv", "id\n{values}")
    write_file("sites.csv", "region_id\n{values}")
    expect joins("regions.csv sites.csv") == ["regions 2"]
    expect joins("regions.csv sites.csv --missing NA") == ["regions 1"]
    expect joins("regions.csv sites.csv --keep-nulls") == ["regions 5"]
  })
}

// Runs the command on each of the files and folders at the top of `files`.
pub fn expect_map(options: Str, files: [(Str, [u8])], map: Str) {
  operands = Set.of(files.map(((path, _)) => copy path.cut('/').0)).keys().join(" ")
  with_files(files, () => {
    expect run_command("{options} {operands}") == CommandResult { stdout: "{map}\n" }
  })
}

test "a cell of spaces and tabs is missing" with scenarios {
  files: [(Str, [u8])] = [
    ("customers.csv", "name,card_no\nAnn,KA1\nBob,   \nCy,KB2\nDi,   \nEd,KC3\n"),
    (
      "sales.csv",
      "total,card_no\n1.50,KA1\n2.50,   \n3.50,KA1\n4.50,\"\t \"\n5.50,KB2\n6.50,KC3\n",
    ),
  ]
  expect_map("", files, """
    2 tables, 4 columns, 11 rows

    sales.card_no: 6 rows, 2 with no value
      -> customers.card_no: likely, score 73, many to one
           overlap:  3 of 3 values found among the target's 3
           evidence: they share a key's name, and the values are distinctive
           join:     4 rows inner, 6 left
    """)
}

test "a padded marker is missing, but other values keep their spaces" with scenarios {
  files: [(Str, [u8])] = [
    ("customers.csv", "name, code\nAnn, AX1\nBob, BX2\nCy, NULL\nDi, NA \n"),
    (
      "orders.csv",
      "total, customer_code\n1.50, AX1\n2.50, NULL\n3.50, NA \n4.50,BX2\n5.50, \\N\n6.50, BX2\n",
    ),
  ]
  expect_map(each("--missing NA", "--missing ' NA\t'"), files, """
    2 tables, 4 columns, 10 rows

    orders.customer_code: 6 rows, 3 with no value
      -> customers.code: possible, score 52, one to one
           overlap:  2 of 3 values found among the target's 2
           evidence: it names the table, and the values are distinctive
           join:     2 rows inner, 6 left
           orphans:  1 value in 1 row: "BX2" (1)
    """)
}

test "with --keep-nulls, a padded NULL is a value, and a blank is still missing" with scenarios {
  files: [(Str, [u8])] = [
    ("customers.csv", "name,code\nAnn,AX1\nBob, NULL\nCy, \n"),
    ("orders.csv", "total,customer_code\n1.50,AX1\n2.50, NULL\n3.50,NULL\n4.50, \n5.50,AX1\n"),
  ]
  expect_map("--keep-nulls", files, """
    2 tables, 4 columns, 8 rows

    orders.customer_code: 5 rows, 1 with no value
      -> customers.code: possible, score 52, many to one
           overlap:  2 of 3 values found among the target's 2
           evidence: it names the table, and the values are distinctive
           join:     3 rows inner, 5 left
           orphans:  1 value in 1 row: "NULL" (1)
    """)
}

test "dates and amounts are linked if a name suggests it, or as coincidences" with scenarios {
  with_shop(() => {
    wide_name = "x".repeat(each(1, 5000))
    write_file("rates.csv", "{wide_name},day,amount\na,2024-01-01,1.50\nb,2024-01-02,2.50\n")
    write_file("sales.csv", "n,rate_day,amount\n7,2024-01-01,1.50\n8,2024-01-01,1.50")
    write_file("bare.csv", "only,header")
    expect joins("rates.csv sales.csv bare.csv") == ["rates 2"]
    expect joins("rates.csv sales.csv --coincidences").count(join => join == "rates 2") == 2
    expect table_names("rates.csv bare.csv") == ["bare", "rates"]
  })
}

// Lists all that the map says but for its coincidences.
pub fn real_findings(arguments: Str) -> List<Text> {
  map = json.decode<Report>(run_command("{arguments} --json").stdout)
  map.warnings.map(warning => json.encode(warning)) + map.relationships.flat_map(
    group => group.explanations
      .filter(shown => shown.verdict is not :coincidence)
      .map(shown => "{group.source} {shown}")
  )
}

test "the separator can be given" with scenarios {
  with_shop(() => {
    write_file("staff.csv", "id:manager_id\n1:\n2:1\n3:1\n")
    expect joins("staff.csv --separator :") == ["staff 2"]
    expect joins("staff.csv --separator tab") == []
    expect run_command("staff.csv --separator ab").exit_code == 2
  })
}

test "a damaged table is skipped and reported, and the rest are compared" with scenarios {
  with_shop(() => {
    write_file("shop/bad.csv", "a,b\n1\n")
    result = run_command("shop")
    expect result.exit_code == 1
    expect result.stderr == "joinkeys: skipped shop/bad.csv: line 2: 1 cell, but the header has 2\n"
    expect result.stdout.contains("shop/bad.csv")
    expect joins("shop") == ["customers 2", "customers 4"]
  })
}

test "an error's line is right when line endings are mixed" with scenarios {
  with_shop(() => {
    write_file("mixed.csv", "a,b\n1,2\r3,4\r5,6\r\n7,8,9\n")
    result = run_command("mixed.csv")
    expect result.exit_code == 2 and result.stdout == ""
    expect result.stderr.contains("line 5: 3 cells")
  })
}

test "with nothing to compare, it exits with 2" with scenarios {
  with_shop(() => {
    expect run_command("shop x")
      == CommandResult { exit_code: 2, stderr: "joinkeys: x: no such file or folder\n" }
    write_file("empty.csv", "")
    expect run_command("empty.csv").exit_code == 2
    expect run_command("").exit_code == 2
    expect run_command("--help").stdout.contains("usage")
  })
}

fn main_with_too_many_values() -> u8 {
  options = cli.read<Options>("joinkeys") catch e { return cli.report(e) }
  print_map(Loaded { tables: [samples.table_with_values((1 << 32) + 1)] }, options)
}

test "with more than 2^32 values, it exits with 2 and prints no map" with scenarios {
  scenarios.run(main_with_too_many_values, autostart: false, files: shop, () => {
    expect run_command("shop") == CommandResult {
      exit_code: 2,
      stderr: "joinkeys: the columns have more than 4,294,967,296 values\n",
    }
  })
}

test "a reader that goes away ends the tool with 141" with scenarios {
  with_shop(() => {
    process = start_command("shop")
    process.close_output()
    expect process.wait_for_exit(1m) == 141
  })
}

pub const example = embed "../example/"
const example_map: [u8] = embed "../test/example.out"

test "the example's map is printed in full" with scenarios {
  with_files(example, () => {
    expect run_command(".") == CommandResult { stdout: example_map.utf8_lossy() }
  })
}

const seats = "hall_id,seat_no\n1,1\n1,2\n2,1\n2,2\n"

// Has `meddle` change the files after their first reading.
fn main_after(meddle: fn() fails io.Error) -> u8 {
  options = cli.read<Options>("joinkeys") catch e { return cli.report(e) }
  loaded = sources.load(options.paths, options.dialect(), false) catch _ { panic("they're there") }
  meddle() catch _ { panic("the disk works") }
  print_map(loaded, options)
}

fn main_with_rows_added() -> u8 { main_after(() => io.append_lines("b.csv", "2,2\n")) }

// It gives b.csv the text of change.txt, in place, or else removes it.
fn main_with_table_changed() -> u8 {
  main_after(() => {
    if not io.exists("change.txt") { return io.remove("b.csv") }
    (text, file) = (io.read("change.txt"), io.open_to_write("b.csv"))
    _ = tasks.sleep(1s)
    file.resize(text.size)
    file.write_at(0, text)
  })
}

const halls: [(Str, [u8])] = [("a.csv", seats), ("b.csv", seats), ("c.csv", seats)]

test "rows that are added between two readings of a table are left out" with scenarios {
  scenarios.run(main_with_rows_added, autostart: false, files: halls, () => {
    result = run_command("a.csv b.csv")
    expect result.exit_code == 0 and result.stdout.count("likely, one to one") == 2
    expect result.stdout.count("4 rows inner, 4 left") == 2
  })
}

test "a table that changes in any other way is skipped whole" with scenarios {
  scenarios.run(main_with_table_changed, autostart: false, files: halls, () => {
    change = each(
      "",
      seats.replace("2,2", "2,1"),
      seats.replace("2,2\n", ""),
      seats.replace("2,2", "2,2,2"),
      seats.replace("1,", "111,"),
      seats.replace("hall_id,seat_no", "seat_no,hall_id") + "3,1\n",
      "hall_id\n" + "1\n".repeat(20),
    )
    if not change.is_empty() { write_file("change.txt", change) }
    result = run_command("a.csv b.csv c.csv")
    expect result.exit_code == 1 and result.stderr.lines().size == 1
    expect result.stderr.starts_with("joinkeys: skipped b.csv: ")
    expect result.stdout.starts_with("2 tables") and result.stdout.count("likely, one to one") == 2
    expect result.stdout.count("b.") == 1 and result.stdout.contains("Skipped:\n  b.csv: ")
  })
}

test "--table gives no map of a table that's skipped at its second reading" with scenarios {
  scenarios.run(main_with_table_changed, autostart: false, files: halls, () => {
    result = run_command("--table b a.csv b.csv c.csv")
    expect result.exit_code == 2 and result.stdout == ""
    expect result.stderr.ends_with("joinkeys: no table named b\n")
  })
}
