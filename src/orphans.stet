// Picks examples of the values that a reference's target doesn't have.
import ./codes { Codebook }
import ./overlap { CodeCounts }
import ./rising { Rising }

pub data Orphan { value: Text, rows: Int }

data Candidate { code: u32, value: List<u8>, rows: Int }

// A column that the source is linked to. `shared_values` is the size of their intersection.
pub data Target { codes: read Rising, shared_values: Size }

// The first of a source's values, in the order that examples have. If a table is split into parts,
// nearly every value is an orphan of each part, so one such list has the examples for them all.
pub type Ranking { best: List<Candidate> }

pub fn Ranking.empty() -> Ranking { Ranking { best: [] } }

// Ranks more and more values, for as long as that costs less than it could save.
pub fn Ranking.of(book: Codebook, source: CodeCounts, targets: [Target], limit: Size) -> Ranking {
  values = source.codes.size()
  var ranking = Ranking.empty(), size = 2 * min(limit, values), cost = 0
  loop {
    unanswered = targets.filter(target => ranking.examples(source, target, limit) is none)
    cost += values + size * unanswered.size
    if cost >= unanswered.sum(target => values - target.shared_values) { return ranking }
    ranking.best = best_unmatched(book, source, :listed([]), 0, size)
    size *= 8
  }
}

// Returns none if too few of the ranked values are orphans.
fn Ranking.examples(self, source: CodeCounts, target: Target, limit: Size) -> List<Orphan>? {
  wanted = min(source.codes.size() - target.shared_values, limit)
  var found = List<Orphan>()
  for candidate in @best {
    if found.size == wanted { break }
    at = target.codes.position_of(0, candidate.code)
    is_matched = at < target.codes.size() and target.codes.at(at) == candidate.code
    if not is_matched { found.push(candidate.orphan()) }
  }

  if found.size == wanted { found } else { none }
}

// Returns up to `limit` orphans: those with the most rows, and in a tie the first by their bytes.
// The source's `ranking` changes only the speed.
pub fn commonest(
  book: Codebook,
  source: CodeCounts,
  target: Target,
  limit: Size,
  ranking: Ranking = Ranking.empty(),
) -> List<Orphan> {
  ranking.examples(source, target, limit)
    else best_unmatched(book, source, target.codes, target.shared_values, limit)
      .map(candidate => candidate.orphan())
}

fn Candidate.orphan(self) -> Orphan { Orphan { value: @value.utf8_lossy(), rows: @rows } }

fn best_unmatched(
  book: Codebook,
  source: CodeCounts,
  target: Rising,
  shared_values: Size,
  limit: Size,
) -> List<Candidate> {
  require limit > 0

  // Once `limit` orphans are known to beat a value, it needn't be kept or sorted.
  var kept = List<Candidate>(), cutoff = Candidate { code: 0, value: [], rows: 0 }
  var value = List<u8>()
  for_each_unmatched(source.codes, target, shared_values, position => {
    rows = source.count_at(position)
    if rows < cutoff.rows { return }
    code = source.codes.at(position)
    value.clear()
    book.spell(code, edit value)
    if rows == cutoff.rows and cutoff.value.less(value) { return }
    kept.push(Candidate { code, value, rows })
    if kept.size / 2 == limit {
      keep_best(edit kept, limit)
      cutoff = kept[limit - 1]
    }
  })

  keep_best(edit kept, limit)
  kept
}

// Visits the positions of the codes that `target` lacks.
fn for_each_unmatched(source: Rising, target: Rising, shared_values: Size, visit: fn(Size)) {
  var from: Size = 0, to: Size = 0
  if target.size() > 0 {
    from = source.position_of(0, target.at(0))
    to = source.position_of(from, Int(target.at(target.size() - 1)) + 1)
  }

  for position in 0..from { visit(position) }
  for position in to..source.size() { visit(position) }

  // Usually the target has every code that's within its range.
  var left = to - from - shared_values, position = from, at: Size = 0
  while left > 0 {
    code = source.at(position)
    if target.at(at) < code { at = target.position_of(at, code) }
    if target.at(at) == code {
      at += 1
    } else {
      visit(position)
      left -= 1
    }

    position += 1
  }
}

fn keep_best(edit candidates: List<Candidate>, limit: Size) {
  candidates.sort_with((a, b) => if a.rows != b.rows {
    a.rows > b.rows
  } else {
    a.value.less(b.value)
  })

  candidates.truncate(limit)
}
