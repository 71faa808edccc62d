// Checks whole reports against plain, row-by-row calculations on the cells' text.
import ./samples { Sample, sample_files, sample_names }

fn report_of(generated: [Sample; 4]) -> Report {
  samples.report_of(sample_files(generated), true, 100)
}

// Several columns' cells are joined by a +, which none of them has.
fn cells_of(generated: [Sample; 4], name: ColumnName) -> List<Text> {
  sample = generated[sample_names.find(name.table_name) else panic("no such table")]
  columns = name.columns.list()
    .map(heading => sample.columns[if heading == sample.columns[0].heading.text { 0 } else { 1 }])
  List.filled_by(sample.rows, i => {
    cells = columns.map(column => column.cell(i + 1))
    if cells.all(cell => is_present(cell)) { cells.join("+") } else { "" }
  })
}

fn groups_of(whole: Report) -> List<Relationship> {
  whole.relationships + whole.composite_relationships
}

fn is_present(cell: Str) -> Bool { cell != "" and cell != "NULL" }

fn matches(cell: Str, column: [Text]) -> Int {
  column.count(other => is_present(cell) and other == cell)
}

fn has_duplicates(column: [Text]) -> Bool { column.any(cell => matches(cell, column) > 1) }

test "each explanation's numbers are a plain join's" (generated: [Sample; 4]) {
  for group in groups_of(report_of(generated)) {
    source = cells_of(generated, group.source)
    expect group.missing_rows == source.count(cell => not is_present(cell))
    for shown in group.explanations {
      target = cells_of(generated, shown.target)
      matched = source.filter(cell => matches(cell, target) > 0)
      orphaned = source.filter(cell => is_present(cell) and matches(cell, target) == 0)
      expect (shown.shared_values, shown.matched_rows) == (Set.of(matched).size, matched.size)
      expect (shown.orphan_values, shown.orphan_rows) == (Set.of(orphaned).size, orphaned.size)
      expect Set.of(shown.orphan_examples.map(orphan => orphan.values.list().join("+")))
        == Set.of(orphaned)
      expect shown.inner_join_rows == source.sum(cell => matches(cell, target))
      expect shown.left_join_rows == source.sum(cell => max(matches(cell, target), 1))
    }
  }
}

test "each warning's numbers are a plain join's" (generated: [Sample; 4]) {
  for shown in report_of(generated).warnings {
    left = cells_of(generated, shown.left)
    right = cells_of(generated, shown.right)
    expect shown.shared_values == Set.of(left).count(cell => matches(cell, right) > 0)
    expect shown.left_matched_rows == left.count(cell => matches(cell, right) > 0)
    expect shown.right_matched_rows == right.count(cell => matches(cell, left) > 0)
    expect shown.inner_join_rows == left.sum(cell => matches(cell, right))
    expect left.any(cell => matches(cell, right) > 1)
  }
}

test "no key has duplicates, and no suggested join multiplies rows unannounced" (
  generated: [Sample; 4],
) {
  whole = report_of(generated)
  warned = whole.warnings.flat_map(shown => [(shown.left, shown.right), (shown.right, shown.left)])
  for group in groups_of(whole) {
    expect groups_of(whole).count(other => other.source == group.source) == 1
    for shown in group.explanations {
      target = cells_of(generated, shown.target)
      expect has_duplicates(target) == (shown.verdict is :not_unique)
      expect has_duplicates(target) == (shown.cardinality is :one_to_many | :many_to_many)
      if cells_of(generated, group.source).any(cell => matches(cell, target) > 1) {
        expect warned.has((group.source, shown.target))
      }
    }
  }
}

test "a report reads back from its JSON, with one part or several" (map: Report) {
  expect json.decode<Report>(json.encode(map)) == map
}
