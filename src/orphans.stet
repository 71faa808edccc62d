// Picks examples of the values that a reference's target doesn't have.
import ./codes { CodedColumn }

pub data Orphan { value: Text, rows: Int }

// Returns up to `limit` orphans: those with the most rows, and in a tie the first by their bytes.
pub fn commonest(source: CodedColumn, target: CodedColumn, limit: Size) -> List<Orphan> {
  if limit == 0 { return [] }

  // Once `limit` orphans are known to beat a value, it needn't be kept or sorted.
  var kept = List<Size>(), cutoff: Size? = none
  for position in unmatched(source.coded.codes, target.coded.codes) {
    if cutoff is some(worst) and not comes_before(source, position, worst) { continue }
    kept.push(position)
    if kept.size / 2 == limit {
      keep_best(source, edit kept, limit)
      cutoff = kept.last()
    }
  }

  keep_best(source, edit kept, limit)
  kept.map(position => Orphan {
    value: source.value(position).utf8_lossy(),
    rows: source.coded.counts[position],
  })
}

// Returns the positions of the codes that `target` lacks. Both lists are in rising order.
fn unmatched(source: [u32], target: [u32]) -> List<Size> {
  var positions = List<Size>(), at: Size = 0
  for position, code in source {
    while at < target.size and target[at] < code { at += 1 }
    if target.get(at) != code { positions.push(position) }
  }

  positions
}

fn keep_best(column: CodedColumn, edit positions: List<Size>, limit: Size) {
  positions.sort_with((a, b) => comes_before(column, a, b))
  positions.truncate(limit)
}

fn comes_before(column: CodedColumn, a: Size, b: Size) -> Bool {
  counts = column.coded.counts
  if counts[a] != counts[b] { counts[a] > counts[b] } else { column.value(a).less(column.value(b)) }
}
