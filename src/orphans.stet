// Picks examples of the values that a reference's target doesn't have.
import ./codes { Codebook }
import ./overlap { CodeCounts }
import ./rising { Rising }

pub data Orphan { value: Text, rows: Int }

data Candidate { value: List<u8>, rows: Int }

// Returns up to `limit` orphans: those with the most rows, and in a tie the first by their bytes.
// `shared_values` is the size of the two columns' intersection.
pub fn commonest(
  book: Codebook,
  source: CodeCounts,
  target: CodeCounts,
  shared_values: Size,
  limit: Size,
) -> List<Orphan> {
  if limit == 0 { return [] }

  // Once `limit` orphans are known to beat a value, it needn't be kept or sorted.
  var kept = List<Candidate>(), cutoff = Candidate { value: [], rows: 0 }, value = List<u8>()
  for_each_unmatched(source.codes, target.codes, shared_values, position => {
    rows = source.count_at(position)
    if rows < cutoff.rows { return }
    value.clear()
    book.spell(source.codes.at(position), edit value)
    if rows == cutoff.rows and cutoff.value.less(value) { return }
    kept.push(Candidate { value, rows })
    if kept.size / 2 == limit {
      keep_best(edit kept, limit)
      cutoff = kept[limit - 1]
    }
  })

  keep_best(edit kept, limit)
  kept.map(orphan => Orphan { value: orphan.value.utf8_lossy(), rows: orphan.rows })
}

// Visits the positions of the codes that `target` lacks.
fn for_each_unmatched(source: Rising, target: Rising, shared_values: Size, visit: fn(Size)) {
  var from: Size = 0, to: Size = 0
  if target.size() > 0 {
    from = source.position_of(0, target.at(0))
    to = source.position_of(from, Int(target.at(target.size() - 1)) + 1)
  }

  for position in 0..from { visit(position) }
  for position in to..source.size() { visit(position) }

  // Usually the target has every code that's within its range.
  var left = to - from - shared_values, position = from, at: Size = 0
  while left > 0 {
    code = source.at(position)
    if target.at(at) < code { at = target.position_of(at, code) }
    if target.at(at) == code {
      at += 1
    } else {
      visit(position)
      left -= 1
    }

    position += 1
  }
}

fn keep_best(edit candidates: List<Candidate>, limit: Size) {
  candidates.sort_with((a, b) => if a.rows != b.rows {
    a.rows > b.rows
  } else {
    a.value.less(b.value)
  })

  candidates.truncate(limit)
}
