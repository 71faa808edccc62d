fn column_of(codes: [u32]) -> CodeCounts {
  CodeCounts { codes: Rising.of(Set.of(codes).keys().sorted()), counts: [] }
}

test "no column that shares a code is left out" (drawn: List<List<u8>>) {
  columns = drawn.map(bytes => column_of(bytes.map(byte => u32(byte) * 256 - u32(byte % 2))))
  near = Neighbors.of(columns)
  for left, column in columns {
    for right in left + 1..columns.size {
      if column.codes.into_list().any(code => columns[right].codes.into_list().has(code)) {
        expect near.after(left).has(right)
      }
    }
  }
}

test "columns whose codes are far apart aren't neighbors" {
  near = Neighbors.of([column_of([1, 9000]), column_of([5000]), column_of([]), column_of([9000])])
  expect near.after(0) == [3] and near.after(1) == [] and near.after(3) == []
}

test "the last code has a region" { expect regions_of(:listed([u32.max_value()])).size == 1 }
