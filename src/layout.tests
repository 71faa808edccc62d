import ./samples { catalog_of }
import ./search

fn text_of(files: [(Text, Text)], limit: Size) -> Text {
  known = catalog_of(files)
  as_text(Report.of(known, search.find(known, false), [], limit), limit)
}

test "tables with no links are named" {
  expect text_of([("a", "id\n1\n")], 5)
    == "1 table, 1 column, 1 row\n\nNo links were found.\n\nTables with no links:\n  a\n"
}

test "a list that's cut short says so, and a suggested join keeps its warning" {
  files: List<(Text, Text)> = [("shops", "id\n1\n1\n"), ("sales", "shop_id\n1\n8\n9\n9\n")]
  expect text_of(files, 1).contains(`orphans:  2 values in 3 rows: "9" (2), ...`)
  expect text_of(files, 0).contains("and 1 more, which --warnings 1 shows")
  expect text_of(files, 0).contains("WARNING:  the join turns 1 matching row into 2")
}

test "names and values can't control the terminal" {
  text = text_of([("shops", "id\n1\n"), ("sales", "\"shop\n\u{1b}id\"\n1\n\u{1b}[2J\n")], 5)
  expect text.contains("sales.shop\u{fffd}\u{fffd}id") and not text.contains("\u{1b}")
}
