// Picks examples of the values that a reference's target doesn't have.
import ./codes { Codebook }
import ./overlap { CodeCounts }
import ./rising { Rising }

pub data Orphan { value: Text, rows: Int }

data RankedValue { code: u32, value: List<u8>, rows: Int }

// A column that the source is linked to. `shared_values` is the size of their intersection.
pub data Target { codes: read Rising, shared_values: Size }

// The first of a source's values, in the order that examples have. If a table is split into parts,
// nearly every value is an orphan of each part, so one such list has the examples for them all.
pub type Ranking { best: List<RankedValue> }

pub fn Ranking.empty() -> Ranking { Ranking { best: [] } }

// The first ranking has this many values for each example that's wanted, so it has enough for any
// target that matches at most half of them.
const values_per_example = 2

// Each ranking takes a pass over all of the values, so the next is much longer, to need few passes.
const ranking_growth = 8

// Ranks more and more values, for as long as that costs less than it could save. Both are counted
// in visits to a value. This and the two constants above change only the speed.
pub fn Ranking.of(book: Codebook, source: CodeCounts, targets: [Target], limit: Size) -> Ranking {
  values = source.codes.size()
  var ranking = Ranking.empty(), size = values_per_example * min(limit, values), cost = 0
  loop {
    // A target that the ranking doesn't answer has to visit each of its own orphans.
    unanswered = targets.filter(target => ranking.examples(source, target, limit) is none)
    saving = unanswered.sum(target => values - target.shared_values)

    // One more ranking visits every value, and then looks its best up in each of those targets.
    cost += values + size * unanswered.size
    if cost >= saving { return ranking }

    var shortlist = Shortlist(size)
    for position in 0..values { shortlist.offer(book, source, position) }
    ranking.best = shortlist.finish()
    size *= ranking_growth
  }
}

// Returns none if too few of the ranked values are orphans.
fn Ranking.examples(self, source: CodeCounts, target: Target, limit: Size) -> List<Orphan>? {
  wanted = min(source.codes.size() - target.shared_values, limit)
  var found = List<Orphan>()
  for ranked in @best {
    if found.size == wanted { break }
    at = target.codes.position_of(0, ranked.code)
    is_matched = at < target.codes.size() and target.codes.at(at) == ranked.code
    if not is_matched { found.push(ranked.orphan()) }
  }

  if found.size == wanted { found } else { none }
}

// Returns up to `limit` orphans: those with the most rows, and in a tie the first by their bytes.
// The source's `ranking` changes only the speed.
pub fn commonest(
  book: Codebook,
  source: CodeCounts,
  target: Target,
  limit: Size,
  ranking: Ranking = Ranking.empty(),
) -> List<Orphan> {
  if ranking.examples(source, target, limit) is some(examples) { return examples }

  var shortlist = Shortlist(limit)
  for_each_unmatched(source.codes, target, position => shortlist.offer(book, source, position))
  shortlist.finish().map(ranked => ranked.orphan())
}

fn RankedValue.orphan(self) -> Orphan { Orphan { value: @value.utf8_lossy(), rows: @rows } }

// Visits the positions of the codes that `target` lacks.
fn for_each_unmatched(source: Rising, target: Target, visit: fn(Size)) {
  present = target.codes
  var from: Size = 0, to: Size = 0
  if present.size() > 0 {
    from = source.position_of(0, present.at(0))
    to = source.position_of(from, Int(present.at(present.size() - 1)) + 1)
  }

  for position in 0..from { visit(position) }
  for position in to..source.size() { visit(position) }

  // Usually the target has every code that's within its range.
  var left = to - from - target.shared_values, position = from, at: Size = 0
  while left > 0 {
    code = source.at(position)
    if present.at(at) < code { at = present.position_of(at, code) }
    if present.at(at) == code {
      at += 1
    } else {
      visit(position)
      left -= 1
    }

    position += 1
  }
}

// Keeps the first `limit` of the values that it's offered, in the order that examples have.
type Shortlist {
  limit: Size,
  kept: List<RankedValue> = [],
  cutoff: RankedValue,      // Once `limit` values are known to beat another, it needn't be kept.
  spelling: List<u8> = [],  // This is reused, so that a value that isn't kept takes no memory.
}

fn Shortlist.new(limit: Size) -> Shortlist {
  require limit > 0

  // Every value has a row, so this cuts off none.
  Shortlist { limit, cutoff: RankedValue { code: 0, value: [], rows: 0 } }
}

inline fn Shortlist.offer(edit self, book: Codebook, source: CodeCounts, position: Size) {
  rows = source.count_at(position)
  if rows < @cutoff.rows { return }
  code = source.codes.at(position)
  @spelling.clear()
  book.spell(code, edit @spelling)
  if rows == @cutoff.rows and @cutoff.value.less(@spelling) { return }
  @kept.push(RankedValue { code, value: @spelling, rows })

  // Sorting only once it's twice as long as it should be keeps the sorts few.
  if @kept.size / 2 == @limit {
    @keep_best()
    @cutoff = @kept[@limit - 1]
  }
}

fn Shortlist.finish(take self) -> List<RankedValue> {
  @keep_best()
  @kept
}

fn Shortlist.keep_best(edit self) {
  @kept.sort_with((a, b) => if a.rows != b.rows { a.rows > b.rows } else { a.value.less(b.value) })
  @kept.truncate(@limit)
}
