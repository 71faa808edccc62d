// Why two quartiles tell whether a column's integers are small.
part of profiles

spec fn Integers.packed(self) -> [Int] { @offsets.numbers().map(offset => @base + offset) }

spec fn Integers.all(self) -> [Int] { @loose + @packed() }

spec fn is_sorted(integers: [Int]) -> Bool {
  every j in 0..integers.size {
    every i in 0..j { integers[i] <= integers[j] }
  }
}

spec fn Integers.is_in_order(self) -> Bool { is_sorted(@loose) and rises(@offsets.numbers()) }

spec fn Integers.has_at_rank(self, rank: Int, integer: Int) -> Bool {
  @all().count(n => n < integer) <= rank < @all().count(n => n <= integer)
}

// The last loose integer that's taken is no more than the first packed one that isn't.
spec fn Integers.may_take(self, rank: Int, loose_taken: Int) -> Bool {
  packed_taken = rank + 1 - loose_taken
  0 <= loose_taken <= @loose.size
    and 0 <= packed_taken <= @offsets.size()
    and (loose_taken == 0
      or packed_taken == @offsets.size()
      or @loose[loose_taken - 1] <= @packed()[packed_taken])
}

proof fn merge_is_at_rank(integers: Integers, rank: Int, loose_taken: Int) {
  spec loose = integers.loose
  spec packed = integers.packed()
  spec packed_taken = rank + 1 - loose_taken

  require rank >= 0, integers.may_take(rank, loose_taken)
  require packed_taken == 0
    or loose_taken == loose.size
    or loose[loose_taken] >= packed[packed_taken - 1]

  spec last = if packed_taken == 0 {
    loose[loose_taken - 1]
  } else if loose_taken == 0 {
    packed[packed_taken - 1]
  } else {
    max(packed[packed_taken - 1], loose[loose_taken - 1])
  }

  claim if integers.is_in_order() { integers.has_at_rank(rank, last) }

  if integers.is_in_order() {
    cut_counts(loose, loose_taken, last)
    cut_counts(packed, packed_taken, last)
  }
}

proof fn cut_counts(integers: [Int], cut: Int, last: Int) {
  require is_sorted(integers), 0 <= cut <= integers.size
  require cut == 0 or integers[cut - 1] <= last, cut == integers.size or last <= integers[cut]
  claim integers.count(n => n <= last) >= cut
  claim integers.count(n => n < last) <= cut - Int(cut > 0 and integers[cut - 1] == last)
}

proof fn quartiles_decide(unsorted: Integers, sorted: Integers, low: Int, high: Int) {
  require is_permutation(sorted.loose, unsorted.loose), sorted.packed() == unsorted.packed()

  spec size = sorted.all().size
  spec limit = max(1000, 10 * size)
  claim if size > 0
      and sorted.has_at_rank(size / 4, low)
      and sorted.has_at_rank((3 * size - 1) / 4, high) {
    are_small(unsorted.all()) == (low >= -limit and high <= limit)
  }

  all = sorted.all()
  prove unsorted.all().count(n => n > limit) == all.count(n => n > limit)
  prove unsorted.all().count(n => n < -limit) == all.count(n => n < -limit)
  prove if high <= limit {
    all.count(n => n > limit) + all.count(n => n <= high) <= size
  }

  prove if high > limit { all.count(n => n > limit) + all.count(n => n < high) >= size }
  prove if low >= -limit { all.count(n => n < -limit) <= all.count(n => n < low) }
  prove if low < -limit { all.count(n => n < -limit) >= all.count(n => n <= low) }
}
