// Intersects two columns' codes a block at a time, and counts what joining them would produce.
part proofs/overlap

import ./rising { Rising, Run, is_rising, rises, skip_below, skips_to }

// The square of this fits in an Int, so no join's size can overflow.
pub const max_rows = 3_000_000_000

// A block fills one AVX2 vector.
const lanes = 8

// A column's distinct values as codes, in rising order, and the number of rows that hold each.
// Missing values have no code. `counts` may be empty if each value is in one row.
pub data CodeCounts { codes: Rising, counts: List<u32> }
  where (counts.is_empty() and codes.size() <= max_rows)
      or (codes is :listed(list) and list.size == counts.size),
    (if codes is :listed(list) { is_rising(list) } else { true }),
    not counts.has(0) and counts.sum(count => Int(count)) <= max_rows

pub inline fn CodeCounts.count_at(self, position: Int) -> u32 {
  if @counts.is_empty() { 1 } else { @counts[position] }
}

// A column whose codes are listed.
data Listed { codes: [u32], counts: [u32] }

inline fn Listed.count_at(self, position: Int) -> u32 {
  if @counts.is_empty() { 1 } else { @counts[position] }
}

inline fn Listed.block_of_counts(self, from: Size) -> [u32; lanes] {
  require from + lanes <= @codes.size
  claim every k in 0..lanes { result[k] == @rows_at(from + k) }

  var block = [u32(1); lanes]
  if not @counts.is_empty() {
    for k in 0..lanes { block[k] = @counts[from + k] }
  }

  block
}

pub data Overlap {
  shared_values: Size = 0,
  left_rows: Size = 0,   // the left column's rows that have a match
  right_rows: Size = 0,  // the right column's rows that have a match
  join_rows: Int = 0,    // the rows of an inner join
}

pub fn Overlap.flipped(self) -> Overlap {
  Overlap { ..self, left_rows: @right_rows, right_rows: @left_rows }
}

// Whether some row on the left comes out of the join more than once.
pub fn Overlap.repeats_left(self) -> Bool { @join_rows > @left_rows }

pub fn Overlap.repeats_right(self) -> Bool { @join_rows > @right_rows }

// The plain calculation, which goes through every possible code in turn.

pub spec fn CodeCounts.rows_with(self, code: Int) -> Int { @listed().rows_with(code) }

spec fn CodeCounts.listed(self) -> Listed { Listed { codes: @codes.numbers(), counts: @counts } }

spec fn Listed.rows_with(self, code: Int) -> Int {
  if @codes.find_where(other => other == code) is some(at) { @rows_at(at) } else { 0 }
}

spec fn Listed.rows_at(self, position: Int) -> Int { Int(@counts.get(position) else 1) }

type Measure = shared_values | left_rows | right_rows | join_rows

// What one value adds to a measure, if it's in that many rows on each side.
spec fn Measure.of(self, left_rows: Int, right_rows: Int) -> Int {
  if left_rows == 0 or right_rows == 0 { return 0 }
  match self {
    :shared_values => 1
    :left_rows => left_rows
    :right_rows => right_rows
    :join_rows => left_rows * right_rows
  }
}

spec fn Measure.total(self, left: CodeCounts, right: CodeCounts) -> Int {
  range_list(0, 1 << 32).sum(code => @of(left.rows_with(code), right.rows_with(code)))
}

pub spec fn Overlap.is_exact(self, left: CodeCounts, right: CodeCounts) -> Bool {
  @shared_values == Measure.shared_values.total(left, right)
    and @left_rows == Measure.left_rows.total(left, right)
    and @right_rows == Measure.right_rows.total(left, right)
    and @join_rows == Measure.join_rows.total(left, right)
}

pub spec fn CodeCounts.values_shared_with(self, other: CodeCounts) -> Int {
  Measure.shared_values.total(self, other)
}

// Whether joining this column to `other` gives some row of it more than one partner.
pub spec fn CodeCounts.is_multiplied_by(self, other: CodeCounts) -> Bool {
  any code in 0..1 << 32 { @rows_with(code) > 0 and other.rows_with(code) > 1 }
}

pub spec fn CodeCounts.shares_code(self, other: CodeCounts) -> Bool {
  any code in @codes.numbers() { other.codes.numbers().has(code) }
}

pub fn intersect(left: CodeCounts, right: CodeCounts) -> Overlap {
  // The shared values, each side's matched rows and the join's size are the plain calculation's.
  claim result.is_exact(left, right)

  proof totals_by_position(left, right)
  proof totals_by_position(right, left)
  proof totals_flip(left, right)
  match (left.codes, right.codes) {
    (:listed(lefts), :listed(rights)) => intersect_lists(
      Listed { codes: lefts, counts: left.counts },
      Listed { codes: rights, counts: right.counts },
    )
    (:listed(codes), :run(run)) =>
      intersect_with_run(Listed { codes, counts: left.counts }, run, proof_only(right))
    (:run(run), :listed(codes)) =>
      intersect_with_run(Listed { codes, counts: right.counts }, run, proof_only(left)).flipped()
    (:run(a), :run(b)) => {
      proof runs_meet(left.listed(), a, right.listed(), b)
      shared = max(Int(min(a.last(), b.last())) - max(a.first, b.first) + 1, 0)
      Overlap { shared_values: shared, left_rows: shared, right_rows: shared, join_rows: shared }
    }
  }
}

// What the search relies on, in terms of the columns' own rows.
pub proof fn exact_overlap_facts(shared: Overlap, left: CodeCounts, right: CodeCounts) {
  require shared.is_exact(left, right)
  claim shared.flipped().is_exact(right, left)
  claim shared.repeats_left() == left.is_multiplied_by(right)

  totals_flip(left, right)
  extra_rows(left, right, 1 << 32)
}

pub proof fn shared_value_facts(left: CodeCounts, right: CodeCounts) {
  claim left.values_shared_with(right) == right.values_shared_with(left)
  claim 0 <= left.values_shared_with(right) <= min(left.codes.size(), right.codes.size())
  claim left.shares_code(right) or left.values_shared_with(right) == 0

  totals_by_position(left, right)
  totals_by_position(right, left)
  shared_before(left.listed(), right.listed(), left.codes.size())
  shared_before(right.listed(), left.listed(), right.codes.size())
}

// A run has every code up to its last, so that's all that a block has to be compared with.
simd fn intersect_with_run(left: Listed, run: Run, right: ProofOnly<CodeCounts>) -> Overlap {
  proved require left.is_valid() and right.codes == :run(run)
  claim result.is_sum_of(left, right.listed(), 0, left.codes.size)

  last = run.last()
  from = skip_below(left.codes, 0, run.first)
  var to = from
  while to + lanes <= left.codes.size and count_up_to(left.codes, to, last) == lanes {
    invariant from <= to <= left.codes.size and (to == from or left.codes[to - 1] <= last)

    to += lanes
  }

  while to < left.codes.size and left.codes[to] <= last {
    invariant from <= to <= left.codes.size and (to == from or left.codes[to - 1] <= last)

    to += 1
  }

  proof sums_in_run(left, right.listed(), run, from, to)
  rows = if left.counts.is_empty() {
    to - from
  } else {
    left.counts[from..to].sum(count => Int(count))
  }

  Overlap { shared_values: to - from, left_rows: rows, right_rows: to - from, join_rows: rows }
}

simd fn intersect_lists(left: Listed, right: Listed) -> Overlap {
  proved require left.is_valid() and right.is_valid()
  claim result.is_sum_of(left, right, 0, left.codes.size)

  var sums = LaneSums {}, i: Size = 0, j: Size = 0
  while i + lanes <= left.codes.size and j + lanes <= right.codes.size {
    // The lanes hold the whole sum for the left codes so far, and no later one has missed its
    // match.
    invariant are_in_step(left, i, right, j)
    invariant every measure: Measure { sums.total(measure) == measure.between(left, right, 0, i) }

    spec old_i = i
    left_last = left.codes[i + lanes - 1]
    right_last = right.codes[j + lanes - 1]
    if left_last < right.codes[j] {
      i = skip_below(left.codes, i + lanes, right.codes[j])
      proof passes_unmatched(left, old_i, i, right, j)
    } else if right_last < left.codes[i] {
      j = skip_below(right.codes, j + lanes, left.codes[i])
    } else {
      partners = partner_counts(left, i, right, j)
      counts = left.block_of_counts(i)
      settled = count_up_to(left.codes, i, right_last)
      proof block_adds_up(left, i, right, j, counts, partners, settled)
      proof sums_fit(left, right, i + settled)
      sums.add(counts, partners)

      // Passing every code that's settled lets a sparse side skip ahead in a dense one.
      (i, j) = (i + settled, j + count_up_to(right.codes, j, left_last))
    }
  }

  var total = intersect_tails(left, i, right, j)
  sums.add_to(edit total)
  total
}

// The parts of an Overlap, each spread over a vector's lanes.
data LaneSums {
  shared: [u32; lanes] = [0; lanes],
  left_rows: [u32; lanes] = [0; lanes],
  right_rows: [u32; lanes] = [0; lanes],
  join_rows: [u64; lanes] = [0; lanes],
}

inline fn LaneSums.add(edit self, counts: [u32; lanes], partners: [u32; lanes]) {
  // `max_rows` keeps each sum in range, so the wrapping operators never wrap.
  proved require every count in counts { count > 0 }
  proved require every measure: Measure {
    @total(measure) + measure.in_block(counts, partners) <= measure.most()
  }

  claim every measure: Measure {
    @total(measure) == (old self).total(measure) + measure.in_block(counts, partners)
  }

  spec before = self
  proof lanes_have_room(self, counts, partners)
  for k in 0..lanes {
    invariant every lane in 0..lanes {
      @has_added(before, lane, counts[lane], if lane < k { partners[lane] } else { 0 })
    }

    @shared[k] = @shared[k] +% (if partners[k] != 0 { 1 } else { 0 })
    @left_rows[k] = @left_rows[k] +% (if partners[k] != 0 { counts[k] } else { 0 })
    @right_rows[k] = @right_rows[k] +% partners[k]
  }

  for k in 0..lanes {
    invariant every lane in 0..lanes {
      @join_rows[lane]
        == before.join_rows[lane]
          + (if lane < k { Measure.join_rows.of(counts[lane], partners[lane]) } else { 0 })
    }

    @join_rows[k] = @join_rows[k] +% u64(counts[k]) *% u64(partners[k])
  }
}

inline fn LaneSums.add_to(self, edit total: Overlap) {
  claim total.shared_values == old total.shared_values + @total(:shared_values)
  claim total.left_rows == old total.left_rows + @total(:left_rows)
  claim total.right_rows == old total.right_rows + @total(:right_rows)
  claim total.join_rows == old total.join_rows + @total(:join_rows)

  for k in 0..lanes {
    total.shared_values += @shared[k]
    total.left_rows += @left_rows[k]
    total.right_rows += @right_rows[k]
    total.join_rows += Int(@join_rows[k])
  }
}

inline fn count_up_to(codes: [u32], from: Size, last: u32) -> Size {
  require from + lanes <= codes.size
  proved require rises(codes)
  claim result <= lanes
  claim every k in from..from + lanes { (codes[k] <= last) == (k < from + result) }

  var settled: u32 = 0
  for k in 0..lanes {
    settled |= if codes[from + k] <= last { u32(1) << k } else { 0 }
  }

  settled.count_ones()
}

// Compares every code in the left block at `i` with every code in the right block at `j`. Returns
// the right column's count for each left code, or 0 if it isn't in the right block.
inline fn partner_counts(left: Listed, i: Size, right: Listed, j: Size) -> [u32; lanes] {
  require i + lanes <= left.codes.size, j + lanes <= right.codes.size
  proved require right.is_valid()
  claim every k in 0..lanes {
    result[k] == right.rows_between(j, j + lanes, left.codes[i + k])
  }

  var partners = [u32(0); lanes]
  if right.counts.is_empty() {
    for other in 0..lanes {
      code = right.codes[j + other]
      for k in 0..lanes {
        partners[k] |= if left.codes[i + k] == code { 1 } else { 0 }
      }
    }
  } else {
    counts = right.counts[j..j + lanes]
    for other in 0..lanes {
      (code, count) = (right.codes[j + other], counts[other])
      for k in 0..lanes {
        partners[k] |= if left.codes[i + k] == code { count } else { 0 }
      }
    }
  }

  partners
}

// Finishes an intersection once one side has less than a block left.
fn intersect_tails(left: Listed, left_from: Size, right: Listed, right_from: Size) -> Overlap {
  proved require left.is_valid() and right.is_valid()
  proved require are_in_step(left, left_from, right, right_from)
  claim result.is_sum_of(left, right, left_from, left.codes.size)

  var total = Overlap {}, i = left_from, j = right_from
  while i < left.codes.size and j < right.codes.size {
    invariant left_from <= i and are_in_step(left, i, right, j)
    invariant total.is_sum_of(left, right, left_from, i)

    spec old_i = i
    if left.codes[i] < right.codes[j] {
      i = skip_below(left.codes, i + 1, right.codes[j])
      proof passes_unmatched(left, old_i, i, right, j)
      proof sums_join(left, right, left_from, old_i, i)
    } else if right.codes[j] < left.codes[i] {
      j = skip_below(right.codes, j + 1, left.codes[i])
    } else {
      proof rows_with_own_code(right, j)
      total.shared_values += 1
      total.left_rows += left.count_at(i)
      total.right_rows += right.count_at(j)
      total.join_rows += Int(left.count_at(i)) * Int(right.count_at(j))
      i += 1
      j += 1
    }
  }

  proof passes_unmatched(left, i, left.codes.size, right, j)
  proof sums_join(left, right, left_from, i, left.codes.size)
  total
}
