import ./samples { catalog_of, csv_of }

type Value = Int where 0 <= it < 30

test "the examples are the first of a plain, sorted list" (
  source: [Value; 40],
  target: List<Value>,
) {
  known = catalog_of([
    ("source", csv_of("a", source.size, n => "{source[n - 1]}")),
    ("target", csv_of("b", target.size, n => "{target[n - 1]}")),
  ])

  plain = Set.of(source)
    .keys()
    .filter(value => not target.has(value))
    .map(value => Orphan { value: "{value}", rows: source.count(other => other == value) })
    .sorted_by(orphan => (-orphan.rows, orphan.value[..]))
  shared_values = Set.of(source).size - plain.size
  for limit in [0, 1, 3, 100] {
    expect commonest(known.book, known.values[0], known.values[1], shared_values, limit)
      == plain.first_items(limit)
  }
}
