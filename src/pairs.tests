fn check_counts(pairs: [Pair], batch_size: Size) {
  var counter = PairCounter(each(0, 20_000)), plain = Map<(u64, u64), Int>()
  for batch in pairs.chunks(batch_size) { counter.add_all(batch) }
  for pair in pairs { plain.increment((pair.low, pair.high)) }

  counted = counter.finish()
  expect counted.pairs.map(pair => (pair.low, pair.high)) == plain.keys()
  expect counted.counts.size == if plain.size == pairs.size { 0 } else { plain.size }
  for i, count in plain.values() { expect Int(counted.counts.get(i) else 1) == count }
}

test "pairs get a Map's counts" (pairs: List<Pair>) {
  check_counts(pairs, 3)
  check_counts(pairs + pairs.last_items(4), 3)
}

test "counts survive the table's growth past the cache" {
  period = each(5001, 9001)
  first = each(0, 1)  // With 1, the table has a repeat from the start.
  check_counts(
    List.filled_by(30_000, i => Pair {
      low: u64(max(i, first) % period),
      high: u64(max(i, first) % 2),
    }),
    1000,
  )
}

test "pairs whose hashes collide stay apart, in a small table or a large one" {
  colliding = List.filled_by(90, i => Pair { low: 0 -% mixed(u64(i % 40)), high: u64(i % 40) })
  expect colliding.all(pair => pair.hash() == colliding[0].hash())
  check_counts(List.filled_by(each(0, 9000), i => Pair { low: u64(i + 1) }) + colliding, 7)
}
