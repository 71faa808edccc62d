import ./samples { catalog_of, csv_of }

type Value = Int where 0 <= it < 30

fn plain_orphans(source: [Value], target: [Value]) -> List<Orphan> {
  Set.of(source)
    .keys()
    .filter(value => not target.has(value))
    .map(value => Orphan { value: "{value}", rows: source.count(other => other == value) })
    .sorted_by(orphan => (-orphan.rows, orphan.value[..]))
}

fn column_of(values: [Value]) -> Text { csv_of("a", values.size, n => "{values[n - 1]}") }

test "the examples are the first of a plain, sorted list, with or without a ranking" (
  source: [Value; 40],
  columns: [List<Value>; 12],
) {
  known = catalog_of(
    [("source", column_of(source))]
      + List.filled_by(columns.size, i => ("target{i}", column_of(columns[i])))
  )

  plain = columns.map(target => plain_orphans(source, target))
  targets = List.filled_by(columns.size, i => Target {
    codes: known.values[i + 1].codes,
    shared_values: Set.of(source).size - plain[i].size,
  })

  for limit in [0, 1, 3, 100] {
    for ranking in [Ranking.empty(), Ranking.of(known.book, known.values[0], targets, limit)] {
      for i, target in targets {
        expect commonest(known.book, known.values[0], target, limit, ranking)
          == plain[i].first_items(limit)
      }
    }
  }
}
