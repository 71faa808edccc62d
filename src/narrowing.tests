import ./samples { Sample, csv_of, report_of, sample_files, sample_names }

fn narrowed(whole: Report, names: [Text]) -> Report {
  var map = copy whole
  narrow(edit map, Set.of(names))
  map
}

fn warned_tables(map: Report) -> List<Text> {
  map.warnings.map(warning => "{warning.left.table_name} {warning.right.table_name}")
}

test "a damaged rival keeps its warning, though neither of its tables is named" {
  files: List<(Text, Text)> = [
    ("sales", "shop_id\n1\n2\n"),
    ("shops", "id\n1\n2\n3\n"),
    ("shops_2024", "id\n1\n1\n2\n"),
  ]
  map = narrowed(report_of(files, false, 0), ["shops"])
  expect warned_tables(map).has("sales shops_2024")
}

test "a rival key of two columns keeps its warning, even one that's reversed and in another order" {
  files: List<(Text, Text)> = [
    ("a", csv_of("hall_id,seat_no", 13, n => "{n % 12 / 4},{n % 4}")),
    ("b", csv_of("seat_no,hall_id", 13, n => "{n % 4},{n % 12 / 4}")),
    ("c", csv_of("hall_id,seat_no", 40, n => "{n % 10},{(n - 1) / 10}")),
  ]
  var whole = report_of(files, false, 0)

  // This leaves b's link to a as the only reason to keep the warning about a's link to b.
  whole.composite_relationships.retain(group => group.source.table_name == "b")
  whole.warnings.retain(warning => warning.left.columns is :several(_))
  expect warned_tables(narrowed(whole, ["c"])) == ["a b"]
}

// Spells out each pair of columns that a join matches, both ways round.
fn conditions(a: ColumnName, b: ColumnName) -> Set<Text> {
  (left, right) = (a.columns.list(), b.columns.list())
  var all = Set<Text>()
  for i, column in left {
    (x, y) = ("{a.table_name}.{column}", "{b.table_name}.{right[i]}")
    all.extend(["{x}={y}", "{y}={x}"])
  }

  all
}

test "what's left is what the named tables need, in order, and no join multiplies unannounced" (
  generated: [Sample; 4],
  wants_coincidences: Bool,
) {
  whole = report_of(sample_files(generated), wants_coincidences, 2)
  for choice in 1..16 {
    names = sample_names.filter(name => (choice >> (sample_names.find(name) else 0)) & 1 == 1)
    map = narrowed(whole, names)
    var headings = List<Relationship>(), multiplying = List<Set<Text>>()
    for group in whole.relationships + whole.composite_relationships {
      ends = group.explanations.map(shown => shown.target.table_name) + [group.source.table_name]
      if not ends.any(name => names.has(name)) { continue }
      headings.push(group)
      for shown in group.explanations {
        if shown.inner_join_rows == shown.matched_rows { continue }
        multiplying.push(conditions(group.source, shown.target))
      }
    }

    expect map.relationships + map.composite_relationships == headings
    expect map.warnings == whole.warnings.filter(warning => {
      names.has(warning.left.table_name)
        or names.has(warning.right.table_name)
        or multiplying.has(conditions(warning.left, warning.right))
    })

    for join in multiplying {
      expect map.warnings.any(warning => conditions(warning.left, warning.right) == join)
    }
  }
}

test "a table goes by its own name, or by the one that the text map prints" {
  map = report_of([("a\tb", "id\n1\n"), ("a\nb", "id\n1\n"), ("c", "id\n1\n")], false, 0)
  expect tables_called(map, ["a\tb"]).keys() == ["a\tb"]
  expect tables_called(map, ["a\u{fffd}b"]).keys() == ["a\tb", "a\nb"]
  expect tables_called(map, ["c", "a b"]) fails UnknownTables { names: ["a b"] }
}
