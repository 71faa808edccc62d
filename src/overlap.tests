fn counted(rows: [u32]) -> CodeCounts {
  in_order = rows.sorted()
  runs = in_order.chunks_by(code => code)
  counts: List<u32> = if runs.size == rows.size { [] } else { runs.map(run => u32(run.size)) }
  codes = runs.map(run => run[0])
  CodeCounts { codes: if counts.is_empty() { Rising.of(codes) } else { :listed(codes) }, counts }
}

// The plain version compares every row with every other.
fn plain_overlap(left: [u32], right: [u32]) -> Overlap {
  Overlap {
    shared_values: Set.of(left).count(code => right.has(code)),
    left_rows: left.count(code => right.has(code)),
    right_rows: right.count(code => left.has(code)),
    join_rows: left.sum(code => right.count(other => other == code)),
  }
}

fn matches_plain(left: [u32], right: [u32]) -> Bool {
  expected = plain_overlap(left, right)
  intersect(counted(left), counted(right)) == expected
    and intersect(counted(right), counted(left)).flipped() == expected
}

type Stride = Int where 1 <= it <= 5
type RunSize = Int where 0 <= it <= 40

// Runs of codes overlap often, fill whole blocks and leave gaps to skip.
data Stretch { start: u8, stride: Stride, size: RunSize }

fn Stretch.codes(self) -> List<u32> { List.filled_by(@size, i => u32(@start + i * @stride)) }

test "any codes give a plain join's counts" (left: List<u32>, right: List<u32>) {
  expect matches_plain(left, right)
}

test "runs of codes give a plain join's counts" (left: [Stretch; 4], right: [Stretch; 4]) {
  expect matches_plain(left.flat_map(run => run.codes()), right.flat_map(run => run.codes()))
}

test "matches are found at every alignment of two blocks" {
  left = Stretch { start: 0, stride: each(1, 2), size: each(7, 8, 9, 16, 33) }
  right = Stretch { start: u8(each(0..18)), stride: each(1, 3), size: each(1, 8, 17) }
  expect matches_plain(left.codes(), right.codes())
}

test "the largest tables' join is exact, in a block and in a tail" {
  size = each(1, 8)
  most = max_rows - (size - 1)
  column = CodeCounts {
    codes: :listed(List.filled_by(size, i => u32(i))),
    counts: List.filled_by(size, i => u32(if i == 0 { most } else { 1 })),
  }

  expect intersect(column, column) == Overlap {
    shared_values: size,
    left_rows: max_rows,
    right_rows: max_rows,
    join_rows: most * most + size - 1,
  }
}
