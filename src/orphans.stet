// Picks examples of the values that a reference's target doesn't have.
import ./codes { Codebook }
import ./numbers { skip_below }
import ./overlap { CodeCounts }

pub data Orphan { value: Text, rows: Int }

data Candidate { value: List<u8>, rows: Int }

// Returns up to `limit` orphans: those with the most rows, and in a tie the first by their bytes.
pub fn commonest(
  book: Codebook,
  source: CodeCounts,
  target: CodeCounts,
  limit: Size,
) -> List<Orphan> {
  if limit == 0 { return [] }

  // Once `limit` orphans are known to beat a value, it needn't be kept or sorted.
  var kept = List<Candidate>(), cutoff = Candidate { value: [], rows: 0 }
  var value = List<u8>(), at: Size = 0
  for position, code in source.codes {
    rows = source.count_at(position)
    if rows < cutoff.rows { continue }
    if target.codes.get(at + 1) == code {
      at += 1
      continue
    }

    at = skip_below(target.codes, at, code)
    if target.codes.get(at) == code { continue }

    value.clear()
    book.spell(code, edit value)
    if rows == cutoff.rows and cutoff.value.less(value) { continue }
    kept.push(Candidate { value, rows })
    if kept.size / 2 == limit {
      keep_best(edit kept, limit)
      cutoff = kept[limit - 1]
    }
  }

  keep_best(edit kept, limit)
  kept.map(orphan => Orphan { value: orphan.value.utf8_lossy(), rows: orphan.rows })
}

fn keep_best(edit candidates: List<Candidate>, limit: Size) {
  candidates.sort_with((a, b) => if a.rows != b.rows {
    a.rows > b.rows
  } else {
    a.value.less(b.value)
  })

  candidates.truncate(limit)
}
