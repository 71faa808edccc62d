fn column(kind: Kind, distinct_values: Size, rows: Size) -> Profile {
  uniqueness: Uniqueness = if rows == distinct_values { :unique_key } else { :has_duplicates }
  Profile { rows, missing_rows: 0, distinct_values, uniqueness, kind }
}

// The source has 100 values in 500 rows, and the target has 100 values too.
fn sample(
  names: Match,
  kind: Kind,
  shared_values: Size = 100,
  target_rows: Size = 100,
) -> Evidence {
  Evidence {
    source: column(kind, 100, 500),
    target: column(kind, 100, target_rows),
    names,
    is_target_primary: false,
    shared_values,
  }
}

test "counters and dates need a name to be a reference" {
  kind = each(Kind.small_numbers, Kind.measurements)
  expect sample(each(:unrelated, :same_label), kind).verdict() == :coincidence
  expect sample(each(:names_table, :same_key, :similar), kind).verdict() == :likely
}

test "distinctive values need no name, and orphans weaken them" {
  expect sample(:unrelated, :identifiers).verdict() == :likely
  expect sample(:unrelated, :identifiers, 60).verdict() == :possible
  expect sample(:unrelated, :identifiers, 20).verdict() == :unrelated
}

test "a sequence is possible only from a column that repeats it" {
  repeated = sample(:unrelated, :sequence)
  expect repeated.verdict() == :possible
  expect Evidence { ..repeated, source: repeated.target }.verdict() == :coincidence
  expect Evidence { ..repeated, source: column(:sequence, 100, 103) }.verdict() == :coincidence
}

test "a target with duplicates is a damaged key or no key at all" {
  expect sample(:names_table, :small_numbers, target_rows: 101).verdict() == :not_unique
  tripled = sample(:same_key, :small_numbers, target_rows: 300)
  expect tripled.verdict() == :many_to_many
  expect Evidence { ..tripled, is_target_primary: true }.verdict() == :not_unique
}

test "a better name always scores higher" (kind: Kind) {
  scores = Match.all.map(names => sample(names, kind).score())
  for i in 1..scores.size { expect scores[i - 1] > scores[i] }
}

// Nothing in the names helps. The target has 100 values, and the source has 500 rows.
fn unnamed(
  kind: Kind,
  source_values: Size,
  shared_values: Size,
  target_rows: Size = 100,
) -> (Verdict, Int) {
  weighed = Evidence {
    ..sample(:unrelated, kind, 0, target_rows),
    source: column(kind, source_values, 500),
    shared_values,
  }

  (weighed.verdict(), weighed.score())
}

test unnamed {
  :identifiers, 100, 49, 100   => (:unrelated, 34)
  :identifiers, 100, 50, 100   => (:possible, 35)
  :identifiers, 100, 83, 100   => (:possible, 59)
  :identifiers, 12, 11, 100    => (:likely, 60)

  // It takes as much for two columns that repeat to be related, and so to be warned of.
  :identifiers, 100, 83, 300   => (:unrelated, 35)
  :identifiers, 12, 11, 300    => (:many_to_many, 36)

  // A few shared values may be chance.
  :identifiers, 2, 2, 100      => (:coincidence, 0)
  :identifiers, 3, 3, 100      => (:coincidence, 30)
  :identifiers, 9, 9, 100      => (:coincidence, 32)
  :identifiers, 10, 10, 100    => (:likely, 66)

  :small_numbers, 100, 49, 100 => (:unrelated, 5)
  :small_numbers, 100, 50, 100 => (:coincidence, 6)
}
