// Intersects two columns' codes a block at a time, and counts what joining them would produce.
import ./rising { Rising, Run, is_rising, skip_below }

// The square of this fits in an Int, so no join's size can overflow.
pub const max_rows = 3_000_000_000

// A block fills one AVX2 vector.
const lanes = 8

// A column's distinct values as codes, in rising order, and the number of rows that hold each.
// Missing values have no code. `counts` may be empty if each value is in one row.
pub data CodeCounts { codes: Rising, counts: List<u32> }
  where (counts.is_empty() and codes.size() <= max_rows)
      or (codes is :listed(list) and list.size == counts.size),
    (if codes is :listed(list) { is_rising(list) } else { true }),
    not counts.has(0) and counts.sum(count => Int(count)) <= max_rows

pub inline fn CodeCounts.count_at(self, position: Int) -> u32 {
  if @counts.is_empty() { 1 } else { @counts[position] }
}

// A column whose codes are listed.
data Listed { codes: [u32], counts: [u32] }

inline fn Listed.count_at(self, position: Int) -> u32 {
  if @counts.is_empty() { 1 } else { @counts[position] }
}

inline fn Listed.block_of_counts(self, from: Size) -> [u32; lanes] {
  require from + lanes <= @codes.size

  var block = [u32(1); lanes]
  if not @counts.is_empty() {
    for k in 0..lanes { block[k] = @counts[from + k] }
  }

  block
}

pub data Overlap {
  shared_values: Size = 0,
  left_rows: Size = 0,   // the left column's rows that have a match
  right_rows: Size = 0,  // the right column's rows that have a match
  join_rows: Int = 0,    // the rows of an inner join
}

pub fn Overlap.flipped(self) -> Overlap {
  Overlap { ..self, left_rows: @right_rows, right_rows: @left_rows }
}

// Whether some row on the left comes out of the join more than once.
pub fn Overlap.repeats_left(self) -> Bool { @join_rows > @left_rows }

pub fn Overlap.repeats_right(self) -> Bool { @join_rows > @right_rows }

spec fn codes_in_both(left: Rising, right: Rising) -> Int {
  match (left, right) {
    (:listed(lefts), :listed(rights)) => lefts.count(code => rights.has(code))
    (:listed(codes), :run(run)) => codes.count(code => 0 <= Int(code) - run.first < run.size)
    (:run(run), :listed(codes)) => codes.count(code => 0 <= Int(code) - run.first < run.size)
    (:run(a), :run(b)) => {
      span = max(a.first + a.size, b.first + b.size) - min(a.first, b.first)
      max(a.size + b.size - span, 0)
    }
  }
}

pub fn intersect(left: CodeCounts, right: CodeCounts) -> Overlap {
  tested claim result.shared_values == codes_in_both(left.codes, right.codes)

  match (left.codes, right.codes) {
    (:listed(lefts), :listed(rights)) => intersect_lists(
      Listed { codes: lefts, counts: left.counts },
      Listed { codes: rights, counts: right.counts },
    )
    (:listed(codes), :run(run)) => intersect_with_run(Listed { codes, counts: left.counts }, run)
    (:run(run), :listed(codes)) =>
      intersect_with_run(Listed { codes, counts: right.counts }, run).flipped()
    (:run(a), :run(b)) => {
      shared = max(Int(min(a.last(), b.last())) - max(a.first, b.first) + 1, 0)
      Overlap { shared_values: shared, left_rows: shared, right_rows: shared, join_rows: shared }
    }
  }
}

// A run has every code up to its last, so that's all that a block has to be compared with.
simd fn intersect_with_run(left: Listed, run: Run) -> Overlap {
  last = run.last()
  from = skip_below(left.codes, 0, run.first)
  var to = from
  while to + lanes <= left.codes.size and count_up_to(left.codes, to, last) == lanes { to += lanes }
  while to < left.codes.size and left.codes[to] <= last { to += 1 }
  rows = if left.counts.is_empty() {
    to - from
  } else {
    left.counts[from..to].sum(count => Int(count))
  }

  Overlap { shared_values: to - from, left_rows: rows, right_rows: to - from, join_rows: rows }
}

simd fn intersect_lists(left: Listed, right: Listed) -> Overlap {
  // `max_rows` keeps each lane's sums in range, so the wrapping operators below never wrap.
  var shared = [u32(0); lanes], left_rows = [u32(0); lanes], right_rows = [u32(0); lanes]
  var join_rows = [u64(0); lanes]
  var i: Size = 0, j: Size = 0
  while i + lanes <= left.codes.size and j + lanes <= right.codes.size {
    left_last = left.codes[i + lanes - 1]
    right_last = right.codes[j + lanes - 1]
    if left_last < right.codes[j] {
      i = skip_below(left.codes, i + lanes, right.codes[j])
    } else if right_last < left.codes[i] {
      j = skip_below(right.codes, j + lanes, left.codes[i])
    } else {
      partners = partner_counts(left, i, right, j)
      counts = left.block_of_counts(i)
      for k in 0..lanes {
        shared[k] = shared[k] +% (if partners[k] != 0 { 1 } else { 0 })
        left_rows[k] = left_rows[k] +% (if partners[k] != 0 { counts[k] } else { 0 })
        right_rows[k] = right_rows[k] +% partners[k]
      }

      for k in 0..lanes {
        join_rows[k] = join_rows[k] +% u64(counts[k]) *% u64(partners[k])
      }

      // Passing every code that's settled lets a sparse side skip ahead in a dense one.
      (i, j) =
        (i + count_up_to(left.codes, i, right_last), j + count_up_to(right.codes, j, left_last))
    }
  }

  var total = intersect_tails(left, i, right, j)
  for k in 0..lanes {
    total.shared_values += shared[k]
    total.left_rows += left_rows[k]
    total.right_rows += right_rows[k]
    total.join_rows += Int(join_rows[k])
  }

  total
}

inline fn count_up_to(codes: [u32], from: Size, last: u32) -> Size {
  require from + lanes <= codes.size

  var settled: u32 = 0
  for k in 0..lanes {
    settled |= if codes[from + k] <= last { u32(1) << k } else { 0 }
  }

  settled.count_ones()
}

// Compares every code in the left block at `i` with every code in the right block at `j`. Returns
// the right column's count for each left code, or 0 if it isn't in the right block.
inline fn partner_counts(left: Listed, i: Size, right: Listed, j: Size) -> [u32; lanes] {
  require i + lanes <= left.codes.size, j + lanes <= right.codes.size

  var partners = [u32(0); lanes]
  if right.counts.is_empty() {
    for other in 0..lanes {
      code = right.codes[j + other]
      for k in 0..lanes {
        partners[k] |= if left.codes[i + k] == code { 1 } else { 0 }
      }
    }
  } else {
    counts = right.counts[j..j + lanes]
    for other in 0..lanes {
      (code, count) = (right.codes[j + other], counts[other])
      for k in 0..lanes {
        partners[k] |= if left.codes[i + k] == code { count } else { 0 }
      }
    }
  }

  partners
}

// Finishes an intersection once one side has less than a block left.
fn intersect_tails(left: Listed, left_from: Size, right: Listed, right_from: Size) -> Overlap {
  var total = Overlap {}, i = left_from, j = right_from
  while i < left.codes.size and j < right.codes.size {
    if left.codes[i] < right.codes[j] {
      i = skip_below(left.codes, i + 1, right.codes[j])
    } else if right.codes[j] < left.codes[i] {
      j = skip_below(right.codes, j + 1, left.codes[i])
    } else {
      total.shared_values += 1
      total.left_rows += left.count_at(i)
      total.right_rows += right.count_at(j)
      total.join_rows += Int(left.count_at(i)) * Int(right.count_at(j))
      i += 1
      j += 1
    }
  }

  total
}
