test "a run answers as its list does" {
  first = each(0, 5, (1 << 32) - 4)
  numbers = List.filled_by(4, i => u32(first + i))
  expect Rising.of(numbers) is :run(_)
  for rising in [Rising.of(numbers), Rising.listed(numbers)] {
    expect List.filled_by(rising.size(), i => rising.at(i)) == numbers
    expect rising.into_list() == numbers
    for target in max(first - 1, 0)..first + 6 {
      below = numbers.count(number => number < target)
      for from in 0..=4 { expect rising.position_of(from, target) == max(from, below) }
    }
  }
}

test "numbers with a gap stay listed" {
  expect Rising.of([1, 3]) is :listed(_) and Rising.of([]).size() == 0
}
