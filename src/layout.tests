import ./samples { Sample, csv_of, report_of, sample_files }

fn text_of(files: [(Text, Text)], limit: Size) -> Text {
  as_text(report_of(files, false, limit), limit)
}

test "tables with no links are named" {
  expect text_of([("a", "id\n1\n")], 5)
    == "1 table, 1 column, 1 row\n\nNo links were found.\n\nTables with no links:\n  a\n"
}

test "a list that's cut short says so, and a suggested join keeps its warning" {
  files: List<(Text, Text)> = [("shops", "id\n1\n1\n"), ("sales", "shop_id\n1\n8\n9\n9\n")]
  expect text_of(files, 1).contains(`orphans:  2 values in 3 rows: "9" (2), ...`)
  expect text_of(files, 0).contains("and 1 more, which --warnings 1 shows")
  expect text_of(files, 0).contains("WARNING:  the join turns 1 matching row into 2")
}

fn written(name: ColumnName) -> Text {
  columns = name.columns.list().join(", ")
  if name.columns is :one(_) {
    "{name.table_name}.{columns}"
  } else {
    "{name.table_name}.({columns})"
  }
}

// Splits each line into its words, since the warnings are padded into columns.
fn words_by_line(text: Str) -> List<Text> {
  text.lines().map(line => line.words().list().join(" "))
}

test "each column's explanations are printed under it, and each multiplying join with a warning" (
  generated: [Sample; 4],
  wants_coincidences: Bool,
) {
  map = report_of(sample_files(generated), wants_coincidences, 0)
  paragraphs = as_text(map, 1000).split_text("\n\n").map(text => copy text)
  for group in map.relationships + map.composite_relationships {
    [own] = paragraphs.filter(text => text.starts_with("{written(group.source)}:"))
      else panic("it has one paragraph")
    parts = own.split_text("  -> ").map(text => copy text)
    expect parts.size == group.explanations.size + 1
    expect parts[0].contains("AMBIGUOUS") == group.is_ambiguous
    for i, shown in group.explanations {
      part = parts[i + 1]
      expect part.starts_with("{written(shown.target)}: ")
      expect part.contains(": likely,") == (shown.verdict is :likely)
      expect part.contains(": possible,") == (shown.verdict is :possible)
      expect part.contains(
        " {shown.inner_join_rows.with_noun("row", "rows")} inner, {shown.left_join_rows} left"
      )
      expect part.contains("WARNING") == (shown.inner_join_rows != shown.matched_rows)
    }
  }

  lines = words_by_line(paragraphs.join("\n"))
  for join in map.warnings {
    left = "{written(join.left)} {join.left_matched_rows}"
    right = "{written(join.right)} {join.right_matched_rows}"
    expect lines.has("{left} {right} {join.inner_join_rows}")
  }
}

test "names and values can't control the terminal" {
  text = text_of([("shops", "id\n1\n"), ("sales", "\"shop\n\u{1b}id\"\n1\n\u{1b}[2J\n")], 5)
  expect text.contains("sales.shop\u{fffd}\u{fffd}id") and not text.contains("\u{1b}")
}

test "of two damaged keys that multiply each other, one is listed, after a column's equal join" {
  rows = csv_of("hall_id,seat_no", 13, n => "{n % 12 / 4},{n % 4}")
  files: List<(Text, Text)> = [
    ("a", rows),
    ("b", rows),
    ("c", csv_of("shop_id", 3, _ => "1")),
    ("d", csv_of("shop_id", 5, _ => "1")),
  ]
  text = text_of(files, 50)
  expect text.count("WARNING:  the join turns 13 matching rows into 15") == 2
  expect words_by_line(text).filter(line => line.ends_with(" 15") and not line.has(':'))
    == ["c.shop_id 3 d.shop_id 5 15", "a.(hall_id, seat_no) 13 b.(hall_id, seat_no) 13 15"]
  expect text_of(files, 3).contains("and 1 more, which --warnings 4 shows")
}
