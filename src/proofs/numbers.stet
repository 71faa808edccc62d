// Why merging loses no count.
part of numbers

spec fn comes_before(numbers: [u32], side: [u32], from: Int) -> Bool {
  numbers.size == 0 or if side.get(from) is some(next) { numbers[numbers.size - 1] < next }
}

spec fn agree_before(a: [u32], a_counts: [u32], b: [u32], b_counts: [u32], end: Int) -> Bool {
  every at in 0..end {
    a.get(at) == b.get(at) and (a_counts.get(at) else 1) == (b_counts.get(at) else 1)
  }
}

proof fn same_times(a: [u32], a_counts: [u32], b: [u32], b_counts: [u32], end: Int) {
  require agree_before(a, a_counts, b, b_counts, end)
  claim every number: u32 {
    times_in(a, a_counts, end, number) == times_in(b, b_counts, end, number)
  }
}

proof fn copied_times(
  before: [u32],
  counts_before: [u32],
  numbers: [u32],
  counts: [u32],
  side: [u32],
  side_counts: [u32],
  from: Int,
  to: Int,
  number: u32,
) {
  require 0 <= from <= to <= side.size,
    agree_before(before, counts_before, numbers, counts, before.size)
  require every at in from..to {
    numbers.get(before.size + at - from) == side[at]
      and (counts.get(before.size + at - from) else 1) == (side_counts.get(at) else 1)
  }

  claim times_in(numbers, counts, before.size + to - from, number)
      - times_in(before, counts_before, before.size, number)
    == times_in(side, side_counts, to, number) - times_in(side, side_counts, from, number)
  decreases to - from

  if from < to {
    copied_times(before, counts_before, numbers, counts, side, side_counts, from, to - 1, number)
  }
}
