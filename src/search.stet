// Intersects every promising pair of columns, and keeps the references and the risky joins.
part proofs/search

import parallel
import ./catalog { Catalog, Column }
import ./evidence { Evidence, Percent, Verdict }
import ./mentions { Mentions }
import ./names { Match }
import ./neighbors { Neighbors }
import ./overlap { Overlap, exact_overlap_facts, shared_value_facts }
import ./profiles { Kind }

// An explanation this close to the best one's score is as good as it.
const rival_margin = 10

// One explanation of the `source` column's values, which is on the left of `overlap`. Columns are
// positions in the catalog.
pub data Link {
  source: Size,
  target: Size,
  verdict: Verdict,
  score: Percent,
  names: Match,
  kind: Kind,
  overlap: Overlap,
}

// A join that looks natural, but would multiply rows.
pub data FanOut { left: Size, right: Size, overlap: Overlap }

// `links` has each source's links together, best first. `fan_outs` has the largest first.
pub data Findings { links: List<Link> = [], fan_outs: List<FanOut> = [] }

// The plain search weighs every pair of columns by its true overlap, and skips none.
spec fn weigh(known: Catalog, source: Int, target: Int) -> Evidence {
  require are_two_columns(known, source, target)

  (from, to) = (known.columns[source], known.columns[target])
  proof shared_value_facts(known.values[source], known.values[target])
  Evidence {
    source: from.profile,
    target: to.profile,
    names: from.match_with(to),
    is_target_primary: to.parsed_name.is_primary(),
    shared_values: known.values[source].values_shared_with(known.values[target]),
  }
}

spec fn are_two_columns(known: Catalog, a: Int, b: Int) -> Bool {
  0 <= a < known.columns.size and 0 <= b < known.columns.size and a != b
}

spec fn refers_to(known: Catalog, source: Int, target: Int) -> Bool {
  are_two_columns(known, source, target)
    and weigh(known, source, target).verdict() is :likely | :possible | :not_unique
}

// Whether the target could explain the source, and the reverse isn't the better explanation.
pub spec fn explains(known: Catalog, source: Int, target: Int) -> Bool {
  if not refers_to(known, source, target) { return false }
  (forward, backward) = (weigh(known, source, target), weigh(known, target, source))
  not refers_to(known, target, source)
    or (forward.verdict() is :likely | :possible
      and backward.verdict() is :not_unique
      and backward.names is not :names_table | :similar)
    or Int(forward.names) < Int(backward.names)
    or (forward.names == backward.names and forward.score() >= backward.score())
}

// Whether joining two columns would give some row of each more than one partner.
spec fn multiply_each_other(known: Catalog, a: Int, b: Int) -> Bool {
  are_two_columns(known, a, b)
    and known.values[a].is_multiplied_by(known.values[b])
    and known.values[b].is_multiplied_by(known.values[a])
}

spec fn needs_warning(known: Catalog, a: Int, b: Int) -> Bool {
  multiply_each_other(known, a, b) and weigh(known, a, b).verdict() is :many_to_many
}

spec fn are_siblings(a: Link, b: Link) -> Bool {
  a.verdict is :likely and b.verdict is :likely and a.target == b.target
}

pub spec fn Link.is_true(self, known: Catalog) -> Bool {
  are_two_columns(known, @source, @target)
    and @overlap.is_exact(known.values[@source], known.values[@target])
    and @verdict == weigh(known, @source, @target).verdict()
    and @score == weigh(known, @source, @target).score()
    and @names == weigh(known, @source, @target).names
}

pub spec fn FanOut.is_true(self, known: Catalog) -> Bool {
  are_two_columns(known, @left, @right)
    and @overlap.is_exact(known.values[@left], known.values[@right])
    and @overlap.join_rows > @overlap.left_rows
}

pub spec fn Findings.are_true(self, known: Catalog) -> Bool {
  (every link in @links { link.is_true(known) })
    and (every fan_out in @fan_outs { fan_out.is_true(known) })
}

pub spec fn Findings.has_link(self, source: Int, target: Int) -> Bool {
  any link in @links { link.source == source and link.target == target }
}

pub spec fn Findings.warns_of(self, a: Int, b: Int) -> Bool {
  any join in @fan_outs {
    (join.left == a and join.right == b) or (join.left == b and join.right == a)
  }
}

// A column's links are together, and its references come first, from the highest score down.
pub spec fn are_in_order(links: [Link]) -> Bool {
  every j, later in links {
    every earlier in links[..j] {
      earlier.source < later.source
        or (earlier.source == later.source
          and if later.verdict.is_reference() {
            earlier.verdict.is_reference() and earlier.score >= later.score
          })
    }
  }
}

pub fn find(known: Catalog, wants_coincidences: Bool) -> Findings {
  // Each link has the exact counts and the plain search's verdict, and each warning is of a join
  // that does multiply rows.
  claim result.are_true(known)

  // Every key that could explain a column is listed, and a column's links are together.
  claim every source in 0..known.columns.size {
    every target in 0..known.columns.size {
      if explains(known, source, target) { result.has_link(source, target) }
    }
  }

  claim are_in_order(result.links)

  // A column with duplicates never hides a unique key that could explain it, unless that key's own
  // name points to it.
  claim every source in 0..known.columns.size {
    every target in 0..known.columns.size {
      if source != target
          and known.columns[source].profile.uniqueness is :has_duplicates
          and weigh(known, source, target).verdict() is :likely | :possible {
        result.has_link(source, target)
          or weigh(known, target, source).names is :names_table | :similar
      }
    }
  }

  // No link would give a row two partners, unless it comes with a warning.
  claim every link in result.links {
    if known.values[link.source].is_multiplied_by(known.values[link.target]) {
      result.warns_of(link.source, link.target)
    }
  } by {
    exact_overlap_facts(link.overlap, known.values[link.source], known.values[link.target])
  }

  // Nor would two references to one key multiply each other's rows,
  claim every a in result.links {
    every b in result.links {
      if are_siblings(a, b) and multiply_each_other(known, a.source, b.source) {
        result.warns_of(a.source, b.source)
      }
    }
  }

  // or two columns that are related by their own names or values.
  claim every a in 0..known.columns.size {
    every b in 0..known.columns.size {
      if needs_warning(known, a, b) { result.warns_of(a, b) }
    }
  }

  // A column that has a value in two rows is never proposed as a key.
  claim every link in result.links {
    if link.verdict is :likely | :possible {
      every count in known.values[link.target].counts { count == 1 }
    }
  }

  // Small numbers are never linked on their values alone.
  claim every link in result.links {
    if known.columns[link.source].profile.kind is :small_numbers
        or known.columns[link.target].profile.kind is :small_numbers {
      link.verdict is :coincidence | :unrelated or link.names is :names_table | :same_key | :similar
    }
  }

  near = Neighbors.of(known.values)
  parts = parallel.filled_by(
    known.columns.size,
    left => find_after(left, known, near, wants_coincidences),
  )
  spec pieces = parts
  var all = combine(parts)
  proof union_keeps_warnings(all, pieces)
  prove every source in 0..known.columns.size {
    every target in 0..known.columns.size {
      if explains(known, source, target) { all.has_link(source, target) }
    }
  } by {
    union_keeps_link(all, pieces, min(source, target), source, target)
  }

  prove every a in 0..known.columns.size {
    every b in 0..known.columns.size {
      if needs_warning(known, a, b) { all.warns_of(a, b) }
    }
  } by {
    union_keeps_warning(all, pieces, min(a, b), a, b)
  }

  all.warn_of_siblings(known, near)
  proof siblings_have_no_order(all, known)
  spec unsorted = all
  all.fan_outs.sort_by_int(fan_out => -fan_out.overlap.join_rows)
  proof sorting_keeps_warnings(unsorted, all)
  all
}

// A column that `forget_unlinkable` would empty has no link or warning to lose.
pub proof fn unlinkable_column_has_no_link(
  known: Catalog,
  mentions: Mentions,
  column: Int,
  other: Int,
) {
  require are_two_columns(known, column, other), mentions.includes(known.columns[other].parsed_name)
  require known.columns[column].profile.kind.needs_names()
  require not mentions.may_link(known.columns[column].parsed_name)
  claim weigh(known, column, other).verdict() is :coincidence | :unrelated
  claim weigh(known, other, column).verdict() is :coincidence | :unrelated
}

// Small numbers that repeat, as house numbers do, are never taken for what an id refers to if their
// table has an id of its own. Nor are they judged to refer to an id, or to be related to one,
// unless they spell out its table's name.
pub proof fn house_numbers_are_no_key(known: Catalog, number: Int, id: Int) {
  require are_two_columns(known, number, id), known.columns[id].parsed_name.ends_in_id()
  require known.columns[number].parsed_name.is_number_beside_id()
  require known.columns[number].profile.kind is :small_numbers
  require 10 * known.columns[number].profile.duplicate_rows()
    > known.columns[number].profile.distinct_values
  claim weigh(known, id, number).verdict() is :coincidence | :unrelated
  claim weigh(known, number, id).verdict() is :coincidence | :unrelated
    or known.columns[number].parsed_name.spells_table_of(known.columns[id].parsed_name)
}

// Pairs one column with each later one.
fn find_after(left: Size, known: Catalog, near: Neighbors, wants_coincidences: Bool) -> Findings {
  proved require left < known.columns.size and covers(near, known)
  claim result.are_true(known) and result.warns_of_all()
  claim every right in left + 1..known.columns.size { result.covers(known, left, right) } by {
    unshared_pair_is_unrelated(known, left, right)
  }

  var part = Findings {}
  others = near.after(left)
  for done, right in others {
    invariant every i in 0..done { part.covers(known, left, others[i]) }

    pair = Pair.at_best(known.columns, left, right)
    proof unpromising_pair_is_unrelated(known, pair, wants_coincidences)
    if pair.is_promising(wants_coincidences) { part.examine(known, pair, wants_coincidences) }
  }

  part
}

fn combine(take parts: List<Findings>) -> Findings {
  claim result.is_union_of(old parts)
  claim are_in_order(result.links)

  var all = Findings {}
  for done, part in take parts {
    invariant all.is_union_of((old parts)[..done])

    all.links.extend(part.links)
    all.fan_outs.extend(part.fan_outs)
  }

  all.links.sort_by(
    link => (link.source, not link.verdict.is_reference(), -link.score, link.target)
  )
  all
}

// Siblings are likely references to one key. That relates them even if nothing else does.
fn Findings.warn_of_siblings(edit self, known: Catalog, near: Neighbors) {
  proved require covers(near, known) and @are_true(known)
  claim @links == old @links and (old @fan_outs).is_prefix_of(@fan_outs) and @are_true(known)
  claim every a in @links {
    every b in @links {
      if are_siblings(a, b)
          and a.source < b.source
          and multiply_each_other(known, a.source, b.source) {
        @warns_of(a.source, b.source)
      }
    }
  }

  keys = likely_keys(@links, known.columns.size)
  warned = Set.of(@fan_outs.map(join => (min(join.left, join.right), max(join.left, join.right))))
  added =
    parallel.filled_by(known.columns.size, left => siblings_after(left, known, near, keys, warned))
  spec before = self
  @fan_outs.append(added.flatten())
  prove every a in @links {
    every b in @links {
      if are_siblings(a, b)
          and a.source < b.source
          and multiply_each_other(known, a.source, b.source) {
        @warns_of(a.source, b.source)
      }
    }
  } by {
    prove keys[a.source].has(a.target) and keys[b.source].has(a.target)
    prove keys[a.source].has_any(keys[b.source])
    prove if warned.has((a.source, b.source)) { before.warns_of(a.source, b.source) }
    prove every join in added[a.source] { @fan_outs.has(join) }
  }
}

// Returns the keys that each column likely refers to.
fn likely_keys(links: [Link], column_count: Size) -> List<Set<Size>> {
  proved require every link in links { link.source < column_count }
  claim result.size == column_count
  claim every link in links {
    if link.verdict is :likely { result[link.source].has(link.target) }
  }

  var keys = List.filled(column_count, Set<Size>())
  for link in links {
    if link.verdict is :likely { keys[link.source].add(link.target) }
  }

  keys
}

// Returns one column's multiplying joins with its later siblings, but for those in `warned`.
fn siblings_after(
  left: Size,
  known: Catalog,
  near: Neighbors,
  keys: [Set<Size>],
  warned: Set<(Int, Int)>,
) -> List<FanOut> {
  proved require left < known.columns.size == keys.size and covers(near, known)
  claim every join in result { join.is_true(known) and join.left == left }
  claim every right in left + 1..keys.size {
    if keys[left].has_any(keys[right]) and multiply_each_other(known, left, right) {
      warned.has((left, right)) or any join in result { join.right == right }
    }
  } by {
    multiplying_pair_shares_code(known, left, right)
  }

  var joins = List<FanOut>()
  if keys[left].is_empty() { return joins }
  others = near.after(left)
  for done, right in others {
    invariant every i in 0..done {
      if keys[left].has_any(keys[others[i]]) and multiply_each_other(known, left, others[i]) {
        warned.has((left, others[i])) or any join in joins { join.right == others[i] }
      }
    }

    if not keys[left].has_any(keys[right]) or warned.has((left, right)) { continue }
    shared = overlap.intersect(known.values[left], known.values[right])
    proof exact_overlap_facts(shared, known.values[left], known.values[right])
    proof exact_overlap_facts(shared.flipped(), known.values[right], known.values[left])
    if shared.repeats_left() and shared.repeats_right() {
      joins.push(FanOut { left, right, overlap: shared })
    }
  }

  joins
}

// Whether the evidence fails to single out the first of one source's links.
pub fn is_ambiguous(links: [Link]) -> Bool {
  claim if are_in_order(links) and links.all(link => link.source == links[0].source) {
    result == any i in 1..links.size {
      links[i].verdict.is_reference() and links[i].score > links[0].score - 10
    }
  }

  links is [best, rival, ..]
    and rival.verdict.is_reference()
    and best.score - rival.score < rival_margin
}

// `forward` is the evidence that left refers to right, and `backward` the reverse.
data Pair { left: Size, right: Size, forward: Evidence, backward: Evidence }

// Supposes that the columns share as many values as they could.
fn Pair.at_best(columns: [Column], left: Size, right: Size) -> Pair {
  Pair {
    left,
    right,
    forward: best_case(columns[left], columns[right]),
    backward: best_case(columns[right], columns[left]),
  }
}

fn best_case(source: Column, target: Column) -> Evidence {
  Evidence {
    source: source.profile,
    target: target.profile,
    names: source.match_with(target),
    is_target_primary: target.parsed_name.is_primary(),
    shared_values: min(source.profile.distinct_values, target.profile.distinct_values),
  }
}

// Sharing fewer values never helps, so a pair whose best case isn't wanted needs no intersection.
fn Pair.is_promising(self, wants_coincidences: Bool) -> Bool {
  // This settles most pairs of counters without weighing anything.
  are_named = @forward.names.suggests_link() or @backward.names.suggests_link()
  if @forward.kind().needs_names() and not are_named and not wants_coincidences { return false }

  is_wanted(@forward.verdict(), wants_coincidences)
    or is_wanted(@backward.verdict(), wants_coincidences)
}

table is_wanted(verdict: Verdict, wants_coincidences: Bool) -> Bool {
  :unrelated   | _     => false
  :coincidence | false => false
  _            | _     => true
}

fn Findings.examine(edit self, known: Catalog, pair: Pair, wants_coincidences: Bool) {
  proved require pair.is_best_case(known)
  claim if (old self).are_true(known) { @are_true(known) }
  claim if (old self).warns_of_all() { @warns_of_all() }
  claim @covers(known, pair.left, pair.right)
  claim (old @links).is_prefix_of(@links) and (old @fan_outs).is_prefix_of(@fan_outs)

  shared = overlap.intersect(known.values[pair.left], known.values[pair.right])
  proof exact_overlap_facts(shared, known.values[pair.left], known.values[pair.right])
  proof exact_overlap_facts(shared.flipped(), known.values[pair.right], known.values[pair.left])
  if shared.shared_values == 0 { return }
  forward = Link(pair.left, pair.right, pair.forward, shared)
  backward = Link(pair.right, pair.left, pair.backward, shared.flipped())

  var is_warned = false
  for (link, opposite) in [(forward, backward), (backward, forward)] {
    if not is_wanted(link.verdict, wants_coincidences) or link.is_reverse_of(opposite) { continue }
    if link.verdict is not :many_to_many { @links.push(link) }
    if link.multiplies_rows() and not is_warned {
      @fan_outs.push(FanOut { left: link.source, right: link.target, overlap: link.overlap })
      is_warned = true
    }
  }
}

fn Link.new(source: Size, target: Size, supposed: Evidence, shared: Overlap) -> Link {
  actual = Evidence { ..supposed, shared_values: shared.shared_values }
  Link {
    source,
    target,
    verdict: actual.verdict(),
    score: actual.score(),
    names: actual.names,
    kind: actual.kind(),
    overlap: shared,
  }
}

// Whether this is only a better reference, seen from its other end. In a tie, both directions stay.
fn Link.is_reverse_of(self, opposite: Link) -> Bool {
  // A column with duplicates takes a unique key's place only if that key's name points to it.
  is_pointed_to = opposite.names is :names_table | :similar
  if @verdict.proposes_key() and opposite.verdict is :not_unique and not is_pointed_to {
    return false
  }

  opposite.verdict.is_reference()
    and (not @verdict.is_reference() or opposite.direction_rank() < @direction_rank())
}

// Names tell a reference's direction better than the counts do. The lower rank wins.
fn Link.direction_rank(self) -> (Int, Int) { (Int(@names), -@score) }

// If only one side's shared values repeat, two related columns join as a key and its reference do.
fn Link.multiplies_rows(self) -> Bool {
  @overlap.repeats_left() and (@verdict is not :many_to_many or @overlap.repeats_right())
}
