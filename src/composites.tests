import ./samples { catalog_of, composites_of, csv_of }
import ./search

fn label(known: Catalog, columns: [Size]) -> Text {
  names = columns.map(column => known.columns[column].name)
  "{known.columns[columns[0]].table_name}.{names.join("+")}"
}

fn summary(files: [(Text, Text)], round_rows: Size = 1000) -> List<Text> {
  known = catalog_of(files)
  composites_of(files, known, search.find(known, false), 0, round_rows).map(
    link => "{label(known, link.columns.source)} {link.verdict.name} {label(known, link.columns.target)}"
  )
}

// Has the seats numbered `from` up to `to`, four to a hall, and the first `repeats` of them again.
fn seats(name: Str, from: Int, to: Int, repeats: Int = 0) -> (Text, Text) {
  (
    name,
    csv_of("hall_id,seat_no", to - from + repeats, row => {
      seat = from + (row - 1) % (to - from)
      "{seat / 4},{seat % 4}"
    }),
  )
}

// Lists just the verdicts, each after its source's table.
fn verdicts(files: [(Text, Text)]) -> List<Text> {
  summary(files).map(line => "{line.cut('.').0} {line.split(' ').get(1) else ""}")
}

test "a link needs half of the values, and a likely one 90%, with no rounding" {
  (shared, expected) =
    each((0, ""), (499, ""), (500, "a possible"), (899, "a possible"), (900, "a likely"))
  expect verdicts([seats("a", 0, 1000, 500), seats("b", 1000 - shared, 2000)]).join("") == expected
}

test "a key is damaged by up to one extra row for ten values" {
  (values, repeats, expected) = each((20, 1, 1), (20, 2, 1), (19, 2, 0), (20, 3, 0))
  found = verdicts([seats("a", 0, 8, 8), seats("b", 0, values, repeats)])
  expect found.size == expected and found.all(line => line == "a not_unique")
}

test "a source with no whole value has no link" {
  expect summary([("a", "hall_id,seat_no\n1,\n,1\n1,NULL\n"), seats("b", 0, 8)]) == []
}

test "the direction with the smaller share gives way, unless only its key is unique" {
  expect verdicts([seats("a", 0, 20), seats("b", 0, 21)]) == ["a likely"]
  expect verdicts([seats("a", 0, 20), seats("b", 0, 20)]) == ["a likely", "b likely"]
  expect verdicts([seats("a", 0, 20, 1), seats("b", 0, 21, 1)]) == ["a not_unique"]
  expect verdicts([seats("a", 0, 20, 1), seats("b", 0, 21)]) == ["a likely"]
  expect verdicts([seats("a", 0, 20), seats("b", 0, 21, 1)]) == ["a not_unique", "b likely"]
}

test "a column's targets go by verdict, then by share, and then by table" {
  files = [
    seats("a", 0, 20, 20),
    seats("b", 0, 100, 1),
    seats("c", 5, 200),
    seats("d", 1, 400),
    seats("e", 0, 1000),
    seats("f", 0, 3000),
  ]
  expect summary(files).filter(line => line.starts_with("a.")).map(line => line[line.size - 17])
    == copy "efdcb".bytes
}

// The keys of a table that's compared with its copy.
fn keys_of(rows: Size, row: fn(Int) -> Text) -> List<Text> {
  text = csv_of("aa_id,bb_id,cc_id", rows, row)
  summary([("a", text), ("b", text)]).filter_map(
    line => line.strip_prefix("a.").map(rest => rest.cut_last(' ').0.replace("_id", ""))
  )
}

test "a unique key has no unique part, but may have a damaged one" {
  expect keys_of(8, n => "{n % 2},{n / 2 % 2},{n / 4 % 2}") == ["aa+bb+cc likely"]
  expect keys_of(8, n => "{n % 2},{n / 2},0") == ["aa+bb likely"]
  expect keys_of(8, n => "{n},{n % 2},0") == []
  expect keys_of(21, n => "{n % 20 % 4},{n % 20 / 4},{n / 21}")
    == ["aa+bb not_unique", "aa+bb+cc likely"]
}

test "a damaged key has no damaged part" {
  expect keys_of(21, n => "{n % 20},{n % 2},0") == []
  expect keys_of(21, n => "{n % 20 % 4},{n % 20 / 4},0") == ["aa+bb not_unique"]
}

test "a part is judged on all of its own rows" {
  expect keys_of(8, n => "{n % 4},{if n > 4 { "" } else { "0" }},") == ["aa+bb likely"]
}

test "a link isn't ruled out early if the target has just enough values" {
  halls = csv_of("hall_id,seat_no", 16, n => "{n % 8},0")
  expect verdicts([
    ("a", halls),
    ("b", csv_of("hall_id,seat_no", 5, n => "{n % 4},{"0".repeat(n / 5 + 1)}")),
  ]) == ["a possible"]
  gaps = csv_of("hall_id,seat_no", 50, n => if n <= 2 { "0,{n}" } else { "{n}," })
  expect verdicts([("a", gaps), seats("b", 0, 8)]) == ["a likely"]
}

test "no table is read again if the single columns' counts rule every link out" {
  known = catalog_of([seats("a", 0, 400, 400), seats("b", 0, 40)])
  tried = candidates.find(known, search.find(known, false), Set())
  expect tried.size == 2
  found = find(known, tried, 0, wanted => if wanted.is_empty() { [] } else { panic("it read one") })
  expect found.is_empty()
}

test "the links are the same however many rounds their sources take" {
  swapped = csv_of("seat_no,hall_id", 40, n => "{n % 4},{n / 4 % 5}")
  files = [
    seats("a", 0, 20, 90),
    ("b", swapped),
    seats("c", 0, 20),
    seats("d", 0, 9, 70),
    seats("e", 0, 21, 1),
  ]
  expect summary(files).size == 8
  expect summary(files, each(0, 100, 160)) == summary(files)
}

test "a round takes only as many sources as fit, and each with all of its targets" {
  known = catalog_of([("a", csv_of("p,q,r", 10, _ => "1,1,1"))])
  sources: List<Columns> = [[0, 1], [0, 2], [1, 2], [0, 1]]
  tried = sources.map(source => Candidate { source, target: [] })
  sizes = [0, 20, 30].map(rows => Tallied {}.in_rounds(known, tried, rows).map(round => round.size))
  expect sizes == [[2, 1, 1], [3, 1], [4]]
}
