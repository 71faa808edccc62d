// Why `intersect` is exact. Its loops go through the left column's positions, so the plain sum over
// every code is first restated as a sum over those.
part of overlap

spec fn Listed.is_valid(self) -> Bool {
  rises(@codes)
    and (@counts.is_empty() or @counts.size == @codes.size)
    and (every count in @counts { count > 0 })
    and @rows_before(@codes.size) <= max_rows
}

spec fn Listed.rows_before(self, end: Int) -> Int { range_list(0, end).sum(at => @rows_at(at)) }

// The rows that hold `code`, if it's at one of these positions.
spec fn Listed.rows_between(self, from: Int, to: Int, code: Int) -> Int {
  require 0 <= from < to <= @codes.size

  if @codes[from] <= code <= @codes[to - 1] { @rows_with(code) } else { 0 }
}

// What the left column's value at one position adds to the measure.
spec fn Measure.at(self, left: Listed, right: Listed, position: Int) -> Int {
  code = left.codes.get(position) else return 0
  @of(left.rows_at(position), right.rows_with(code))
}

spec fn Measure.between(self, left: Listed, right: Listed, from: Int, to: Int) -> Int {
  range_list(from, to).sum(position => @at(left, right, position))
}

spec fn Overlap.is_sum_of(self, left: Listed, right: Listed, from: Int, to: Int) -> Bool {
  @shared_values == Measure.shared_values.between(left, right, from, to)
    and @left_rows == Measure.left_rows.between(left, right, from, to)
    and @right_rows == Measure.right_rows.between(left, right, from, to)
    and @join_rows == Measure.join_rows.between(left, right, from, to)
}

// No code that the right side has passed is still to come on the left.
spec fn are_in_step(left: Listed, i: Int, right: Listed, j: Int) -> Bool {
  0 <= i <= left.codes.size
    and 0 <= j <= right.codes.size
    and (j == 0 or i == left.codes.size or right.codes[j - 1] < left.codes[i])
}

spec fn lane_sum(sums: [u32; lanes]) -> Int {
  Int(sums[0]) + sums[1] + sums[2] + sums[3] + sums[4] + sums[5] + sums[6] + sums[7]
}

spec fn wide_lane_sum(sums: [u64; lanes]) -> Int {
  Int(sums[0]) + sums[1] + sums[2] + sums[3] + sums[4] + sums[5] + sums[6] + sums[7]
}

proof fn rows_with_own_code(column: Listed, position: Int) {
  require rises(column.codes), 0 <= position < column.codes.size
  claim column.rows_with(column.codes[position]) == column.rows_at(position)
}

proof fn sums_join(left: Listed, right: Listed, from: Int, middle: Int, to: Int) {
  require from <= middle <= to
  claim every measure: Measure {
    measure.between(left, right, from, to)
      == measure.between(left, right, from, middle) + measure.between(left, right, middle, to)
  }
}

// Codes that fall in a gap of the right column add nothing.
proof fn passes_unmatched(left: Listed, from: Int, to: Int, right: Listed, j: Int) {
  require rises(left.codes), rises(right.codes), are_in_step(left, from, right, j)
  require from <= to <= left.codes.size
  require j == right.codes.size or every i in from..to { left.codes[i] < right.codes[j] }
  claim every measure: Measure { measure.between(left, right, from, to) == 0 }
  claim every measure: Measure {
    measure.between(left, right, 0, to) == measure.between(left, right, 0, from)
  }
}

proof fn totals_flip(left: CodeCounts, right: CodeCounts) {
  claim Measure.shared_values.total(left, right) == Measure.shared_values.total(right, left)
  claim Measure.left_rows.total(left, right) == Measure.right_rows.total(right, left)
  claim Measure.right_rows.total(left, right) == Measure.left_rows.total(right, left)
  claim Measure.join_rows.total(left, right) == Measure.join_rows.total(right, left)
}

proof fn is_listed_validly(column: CodeCounts) { claim column.listed().is_valid() }

proof fn totals_by_position(left: CodeCounts, right: CodeCounts) {
  claim left.listed().is_valid()
  claim every measure: Measure {
    measure.total(left, right)
      == measure.between(left.listed(), right.listed(), 0, left.codes.size())
  } by {
    sum_below(measure, left, right, 1 << 32, left.codes.size())
  }

  is_listed_validly(left)
}

// The codes below `limit` are those before `position`, so both sums have the same terms.
proof fn sum_below(
  measure: Measure,
  left: CodeCounts,
  right: CodeCounts,
  limit: Int,
  position: Int,
) {
  require rises(left.listed().codes), limit >= 0, skips_to(left.listed().codes, 0, limit, position)
  claim range_list(0, limit).sum(code => measure.of(left.rows_with(code), right.rows_with(code)))
    == measure.between(left.listed(), right.listed(), 0, position)
  decreases limit

  if limit == 0 { return }
  if position > 0 and left.listed().codes[position - 1] == limit - 1 {
    sum_below(measure, left, right, limit - 1, position - 1)
  } else {
    sum_below(measure, left, right, limit - 1, position)
  }
}

spec fn Listed.is_run(self, run: Run) -> Bool {
  @counts.is_empty()
    and @codes.size == run.size
    and (every i in 0..run.size { @codes[i] == run.first + i })
}

proof fn rows_in_run(column: Listed, run: Run, code: Int) {
  require column.is_run(run)
  claim column.rows_with(code) == Int(run.first <= code < run.first + run.size)

  if run.first <= code < run.first + run.size { rows_with_own_code(column, code - run.first) }
}

proof fn sums_in_run(left: Listed, right: Listed, run: Run, from: Int, to: Int) {
  require left.is_valid(), right.is_run(run), 0 <= from <= to <= left.codes.size
  require every i, code in left.codes {
    (run.first <= code < run.first + run.size) == (from <= i < to)
  }

  spec rows = if left.counts.is_empty() {
    to - from
  } else {
    left.counts[from..to].sum(count => Int(count))
  }

  claim Measure.shared_values.between(left, right, 0, left.codes.size) == to - from
  claim Measure.right_rows.between(left, right, 0, left.codes.size) == to - from
  claim Measure.left_rows.between(left, right, 0, left.codes.size) == rows
  claim Measure.join_rows.between(left, right, 0, left.codes.size) == rows

  prove every i, code in left.codes { right.rows_with(code) == Int(from <= i < to) } by {
    rows_in_run(right, run, code)
  }

  prove every measure: Measure { measure.between(left, right, 0, from) == 0 }
  prove every measure: Measure { measure.between(left, right, to, left.codes.size) == 0 }
  sums_join(left, right, 0, from, to)
  sums_join(left, right, 0, to, left.codes.size)
  prove rows == range_list(from, to).sum(at => left.rows_at(at))
}

proof fn runs_meet(left: Listed, a: Run, right: Listed, b: Run) {
  require left.is_valid(), left.is_run(a), right.is_run(b)
  claim every measure: Measure {
    measure.between(left, right, 0, a.size)
      == max(min(a.first + a.size, b.first + b.size) - max(a.first, b.first), 0)
  }

  from = min(max(b.first - a.first, 0), a.size)
  to = min(max(b.first + b.size - a.first, 0), a.size)
  sums_in_run(left, right, b, from, to)
}

spec fn LaneSums.total(self, measure: Measure) -> Int {
  match measure {
    :shared_values => lane_sum(@shared)
    :left_rows => lane_sum(@left_rows)
    :right_rows => lane_sum(@right_rows)
    :join_rows => wide_lane_sum(@join_rows)
  }
}

spec fn LaneSums.has_added(self, before: LaneSums, lane: Int, count: Int, partners: Int) -> Bool {
  require 0 <= lane < lanes

  @shared[lane] == before.shared[lane] + Measure.shared_values.of(count, partners)
    and @left_rows[lane] == before.left_rows[lane] + Measure.left_rows.of(count, partners)
    and @right_rows[lane] == before.right_rows[lane] + Measure.right_rows.of(count, partners)
}

spec fn Measure.most(self) -> Int {
  if self is :join_rows { max_rows * max_rows } else { max_rows }
}

spec fn Measure.in_block(self, counts: [u32; lanes], partners: [u32; lanes]) -> Int {
  @of(counts[0], partners[0])
    + @of(counts[1], partners[1])
    + @of(counts[2], partners[2])
    + @of(counts[3], partners[3])
    + @of(counts[4], partners[4])
    + @of(counts[5], partners[5])
    + @of(counts[6], partners[6])
    + @of(counts[7], partners[7])
}

proof fn lanes_have_room(sums: LaneSums, counts: [u32; lanes], partners: [u32; lanes]) {
  require every measure: Measure {
    sums.total(measure) + measure.in_block(counts, partners) <= measure.most()
  }

  claim every k in 0..lanes {
    sums.shared[k] + Measure.shared_values.of(counts[k], partners[k]) <= max_rows
      and sums.left_rows[k] + Measure.left_rows.of(counts[k], partners[k]) <= max_rows
      and sums.right_rows[k] + Measure.right_rows.of(counts[k], partners[k]) <= max_rows
      and sums.join_rows[k] + Measure.join_rows.of(counts[k], partners[k]) <= max_rows * max_rows
  }
}

// The first `settled` codes of the left block have met every right code that could equal them. The
// others are above the right block, and add nothing yet.
proof fn block_adds_up(
  left: Listed,
  i: Int,
  right: Listed,
  j: Int,
  counts: [u32; lanes],
  partners: [u32; lanes],
  settled: Int,
) {
  require left.is_valid(), right.is_valid(), are_in_step(left, i, right, j)
  require i + lanes <= left.codes.size, j + lanes <= right.codes.size, 0 <= settled <= lanes
  require every k in i..i + lanes {
    (left.codes[k] <= right.codes[j + lanes - 1]) == (k < i + settled)
  }

  require every k in 0..lanes { counts[k] == left.rows_at(i + k) }
  require every k in 0..lanes {
    partners[k] == right.rows_between(j, j + lanes, left.codes[i + k])
  }

  claim every measure: Measure {
    measure.between(left, right, 0, i + settled)
      == measure.between(left, right, 0, i) + measure.in_block(counts, partners)
  } by {
    block_sum(measure, left, i, right, counts, partners, settled)
  }
}

proof fn block_sum(
  measure: Measure,
  left: Listed,
  i: Int,
  right: Listed,
  counts: [u32; lanes],
  partners: [u32; lanes],
  settled: Int,
) {
  require 0 <= i, i + lanes <= left.codes.size, 0 <= settled <= lanes
  require every k in 0..lanes { counts[k] == left.rows_at(i + k) }
  require every k in 0..lanes {
    partners[k] == if k < settled { right.rows_with(left.codes[i + k]) } else { 0 }
  }

  claim measure.between(left, right, 0, i + settled)
    == measure.between(left, right, 0, i) + measure.in_block(counts, partners)

  prove every n in 0..=lanes {
    measure.between(left, right, 0, i + min(n, settled))
      == measure.between(left, right, 0, i)
        + range_list(0, n).sum(k => measure.of(counts[k], partners[k]))
  }

  prove range_list(0, lanes).sum(k => measure.of(counts[k], partners[k]))
    == measure.in_block(counts, partners)
}

proof fn sums_fit(left: Listed, right: Listed, to: Int) {
  require left.is_valid(), right.is_valid(), 0 <= to <= left.codes.size
  claim every measure: Measure { measure.between(left, right, 0, to) <= measure.most() }

  sums_are_bounded(left, to, right, right.codes.size)
  prove left.rows_before(to) <= max_rows
}

// No row is counted twice, on either side.
proof fn sums_are_bounded(left: Listed, i: Int, right: Listed, j: Int) {
  require left.is_valid(), right.is_valid(), 0 <= i <= left.codes.size, 0 <= j <= right.codes.size
  require i == 0 or j == right.codes.size or left.codes[i - 1] < right.codes[j]
  claim Measure.shared_values.between(left, right, 0, i) <= left.rows_before(i)
  claim Measure.left_rows.between(left, right, 0, i) <= left.rows_before(i)
  claim Measure.right_rows.between(left, right, 0, i) <= right.rows_before(j)
  claim Measure.join_rows.between(left, right, 0, i) <= left.rows_before(i) * max_rows
  decreases i + j

  if i == 0 { return }
  if j > 0 and right.codes[j - 1] > left.codes[i - 1] {
    sums_are_bounded(left, i, right, j - 1)
  } else if j > 0 and right.codes[j - 1] == left.codes[i - 1] {
    rows_with_own_code(right, j - 1)
    prove right.rows_at(j - 1) <= max_rows
    sums_are_bounded(left, i - 1, right, j - 1)
  } else {
    sums_are_bounded(left, i - 1, right, j)
  }
}

proof fn extra_rows(left: CodeCounts, right: CodeCounts, limit: Int) {
  require limit >= 0

  spec joined = range_list(0, limit)
    .sum(code => Measure.join_rows.of(left.rows_with(code), right.rows_with(code)))
  spec matched = range_list(0, limit)
    .sum(code => Measure.left_rows.of(left.rows_with(code), right.rows_with(code)))
  claim joined >= matched
  claim (joined > matched)
    == any code in 0..limit { left.rows_with(code) > 0 and right.rows_with(code) > 1 }

  decreases limit

  if limit > 0 { extra_rows(left, right, limit - 1) }
}

proof fn shared_before(left: Listed, right: Listed, end: Int) {
  require 0 <= end <= left.codes.size
  claim 0 <= Measure.shared_values.between(left, right, 0, end) <= end
  claim Measure.shared_values.between(left, right, 0, end) == 0
    or any code in left.codes { right.codes.has(code) }
  decreases end

  if end > 0 { shared_before(left, right, end - 1) }
}
