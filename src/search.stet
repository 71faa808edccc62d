// Intersects every promising pair of columns, and keeps the references and the risky joins.
import parallel
import ./catalog { Catalog, Column }
import ./evidence { Evidence, Percent, Verdict }
import ./names { Match }
import ./neighbors { Neighbors }
import ./overlap { Overlap }
import ./profiles { Kind }

// An explanation this close to the best one's score is as good as it.
const rival_margin = 10

// One explanation of the `source` column's values, which is on the left of `overlap`. Columns are
// positions in the catalog.
pub data Link {
  source: Size,
  target: Size,
  verdict: Verdict,
  score: Percent,
  names: Match,
  kind: Kind,
  overlap: Overlap,
}

// A join that looks natural, but would multiply rows.
pub data FanOut { left: Size, right: Size, overlap: Overlap }

// `links` has each source's links together, best first. `fan_outs` has the largest first.
pub data Findings { links: List<Link> = [], fan_outs: List<FanOut> = [] }

pub fn find(known: Catalog, wants_coincidences: Bool) -> Findings {
  near = Neighbors.of(known.values)
  parts = parallel.filled_by(known.columns.size, left => {
    var part = Findings {}
    for right in near.after(left) {
      pair = Pair.at_best(known.columns, left, right)
      if pair.is_promising(wants_coincidences) { part.examine(known, pair, wants_coincidences) }
    }

    part
  })

  combine(parts)
}

fn combine(take parts: List<Findings>) -> Findings {
  var all = Findings {}
  for part in take parts {
    all.links.extend(part.links)
    all.fan_outs.extend(part.fan_outs)
  }

  all.links.sort_by(
    link => (link.source, not link.verdict.is_reference(), -link.score, link.target)
  )
  all.fan_outs.sort_by_int(fan_out => -fan_out.overlap.join_rows)
  all
}

// Whether the evidence fails to single out the first of one source's links.
pub fn is_ambiguous(links: [Link]) -> Bool {
  links is [best, rival, ..]
    and rival.verdict.is_reference()
    and best.score - rival.score < rival_margin
}

// `forward` is the evidence that left refers to right, and `backward` the reverse.
data Pair { left: Size, right: Size, forward: Evidence, backward: Evidence }

// Supposes that the columns share as many values as they could.
fn Pair.at_best(columns: [Column], left: Size, right: Size) -> Pair {
  Pair {
    left,
    right,
    forward: best_case(columns[left], columns[right]),
    backward: best_case(columns[right], columns[left]),
  }
}

fn best_case(source: Column, target: Column) -> Evidence {
  Evidence {
    source: source.profile,
    target: target.profile,
    names: names.compare(
      source.parsed_name,
      target.parsed_name,
      source.table_name == target.table_name,
    ),
    is_target_primary: target.parsed_name.is_primary(),
    shared_values: min(source.profile.distinct_values, target.profile.distinct_values),
  }
}

// Sharing fewer values never helps, so a pair whose best case isn't wanted needs no intersection.
fn Pair.is_promising(self, wants_coincidences: Bool) -> Bool {
  // This settles most pairs of counters without weighing anything.
  are_named = @forward.names.suggests_link() or @backward.names.suggests_link()
  if @forward.kind().needs_names() and not are_named and not wants_coincidences { return false }

  is_wanted(@forward.verdict(), wants_coincidences)
    or is_wanted(@backward.verdict(), wants_coincidences)
}

table is_wanted(verdict: Verdict, wants_coincidences: Bool) -> Bool {
  :unrelated   | _     => false
  :coincidence | false => false
  _            | _     => true
}

fn Findings.examine(edit self, known: Catalog, pair: Pair, wants_coincidences: Bool) {
  shared = overlap.intersect(known.values[pair.left], known.values[pair.right])
  if shared.shared_values == 0 { return }
  forward = Link(pair.left, pair.right, pair.forward, shared)
  backward = Link(pair.right, pair.left, pair.backward, shared.flipped())

  var is_warned = false
  for (link, opposite) in [(forward, backward), (backward, forward)] {
    if not is_wanted(link.verdict, wants_coincidences) or link.is_reverse_of(opposite) { continue }
    if link.verdict is not :many_to_many { @links.push(link) }
    if link.multiplies_rows() and not is_warned {
      @fan_outs.push(FanOut { left: link.source, right: link.target, overlap: link.overlap })
      is_warned = true
    }
  }
}

fn Link.new(source: Size, target: Size, supposed: Evidence, shared: Overlap) -> Link {
  actual = Evidence { ..supposed, shared_values: shared.shared_values }
  Link {
    source,
    target,
    verdict: actual.verdict(),
    score: actual.score(),
    names: actual.names,
    kind: actual.kind(),
    overlap: shared,
  }
}

// Whether this is only a better reference, seen from its other end. In a tie, both directions stay.
fn Link.is_reverse_of(self, opposite: Link) -> Bool {
  opposite.verdict.is_reference()
    and (not @verdict.is_reference() or opposite.direction_rank() < @direction_rank())
}

// Names tell a reference's direction better than the counts do. The lower rank wins.
fn Link.direction_rank(self) -> (Int, Int) { (Int(@names), -@score) }

// If only one side's shared values repeat, two related columns join as a key and its reference do.
fn Link.multiplies_rows(self) -> Bool {
  @overlap.repeats_left() and (@verdict is not :many_to_many or @overlap.repeats_right())
}
