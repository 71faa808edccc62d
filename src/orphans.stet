// Picks examples of the values that a reference's target doesn't have.
import ./codes { Codebook }
import ./numbers { skip_below }
import ./overlap { CodeCounts }

pub data Orphan { value: Text, rows: Int }

data Candidate { value: List<u8>, rows: Int }

// Returns up to `limit` orphans: those with the most rows, and in a tie the first by their bytes.
// `shared_values` is the size of the two columns' intersection.
pub fn commonest(
  book: Codebook,
  source: CodeCounts,
  target: CodeCounts,
  shared_values: Size,
  limit: Size,
) -> List<Orphan> {
  if limit == 0 { return [] }

  // Once `limit` orphans are known to beat a value, it needn't be kept or sorted.
  var kept = List<Candidate>(), cutoff = Candidate { value: [], rows: 0 }, value = List<u8>()
  for_each_unmatched(source.codes, target.codes, shared_values, position => {
    rows = source.count_at(position)
    if rows < cutoff.rows { return }
    value.clear()
    book.spell(source.codes[position], edit value)
    if rows == cutoff.rows and cutoff.value.less(value) { return }
    kept.push(Candidate { value, rows })
    if kept.size / 2 == limit {
      keep_best(edit kept, limit)
      cutoff = kept[limit - 1]
    }
  })

  keep_best(edit kept, limit)
  kept.map(orphan => Orphan { value: orphan.value.utf8_lossy(), rows: orphan.rows })
}

// Visits the positions of the codes that `target` lacks. Both lists are in rising order.
fn for_each_unmatched(source: [u32], target: [u32], shared_values: Size, visit: fn(Size)) {
  from = skip_below(source, 0, target.first() else 0)
  to = if target.last() is some(last) { source.partition_point(code => code <= last) } else { from }
  for position in 0..from { visit(position) }
  for position in to..source.size { visit(position) }

  // Usually the target has every code that's within its range.
  var left = to - from - shared_values, position = from, at: Size = 0
  while left > 0 {
    at = skip_below(target, at, source[position])
    if target[at] == source[position] {
      at += 1
    } else {
      visit(position)
      left -= 1
    }

    position += 1
  }
}

fn keep_best(edit candidates: List<Candidate>, limit: Size) {
  candidates.sort_with((a, b) => if a.rows != b.rows {
    a.rows > b.rows
  } else {
    a.value.less(b.value)
  })

  candidates.truncate(limit)
}
