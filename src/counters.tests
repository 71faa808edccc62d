import ./samples { listed, with_cells }

fn Counter.add_all(edit self, values: [Text], missing: List<Text> = []) {
  with_cells(values, false, cells => @add(cells, missing, 0))
}

test "the pattern is chosen by most of the first values that aren't missing" {
  var counter = Counter()
  counter.add_all(["", "NULL"], ["NULL"])
  counter.add_all(["n/a", "100", "007", "008"], ["NULL"])
  expect counter.pattern is some(:numerals(Numeral { min_digits: 3, .. }, _))
  expect listed(counter.finish([])) == ["007*1", "008*1", "100*1", "n/a*1"]
}

test "a number may stand for a missing value" {
  var counter = Counter()
  counter.add_all(["1", "0", "2", "0"], ["0"])
  expect listed(counter.finish(["0"])) == ["1*1", "2*1"]
}

test "times that keep repeating move to the dictionary" {
  times: List<Text> = ["2024-01-31 10:00:00", "2024-01-31 10:00:01", "2024-01-31 10:00:00", "never"]
  var counter = Counter(review_at: 5)
  counter.add_all(times)
  expect counter.pattern is some(:stamps(_, _))
  for _ in 0..2 { counter.add_all(times) }
  expect counter.pattern is some(:plain)
  expect listed(counter.finish([])) == ["2024-01-31 10:00:00*6", "2024-01-31 10:00:01*3", "never*3"]
}

test "times that don't repeat stay packed" {
  times = List.filled_by(3000, n => "2024-01-31 10:{(n / 60).zero_pad(2)}:{(n % 60).zero_pad(2)}")
  var counter = Counter(review_at: 2000)
  counter.add_all(times + times[..1])
  expect counter.pattern is some(:stamps(_, _))
  expect listed(counter.finish([])) == ["{times[0]}*2"] + times[1..].map(time => "{time}*1")
}

test "a missing value is never counted, even if it looks like the column's other values" {
  (value, marker) = each(
    ("C-17", "C-0"),
    ("2.50", "0.00"),
    ("2024-01-31 10:00:00", "0000-00-00 00:00:00"),
    ("123e4567-e89b-12d3-a456-426614174f0c", "00000000-0000-0000-0000-000000000000"),
    ("paid", "n/a"),
  )
  is_quoted = each(false, true)
  values: List<Text> = [value, marker, "", value, marker, value]
  var counter = Counter(), unmarked = Counter()
  with_cells(values, is_quoted, cells => {
    counter.add(cells, [marker], 0)
    unmarked.add(cells, [], 0)
  })

  expect listed(counter.finish([marker])) == ["{value}*3"]

  // Without the marker, both values would have been packed.
  expect unmarked.is_quoted == is_quoted and unmarked.seen.finish().1 == []
}
