// Weighs containment, uniqueness and names, to tell a real reference from a coincidence.
import ./names { Match }
import ./profiles { Kind, Profile, Uniqueness }

pub type Percent = Int where 0 <= it <= 100

const likely_score = 60
const possible_score = 35

// The cases are in order, from the best explanation of a column to the worst.
pub type Verdict =
  | likely        // a reference to a unique key
  | possible      // the same, with weaker evidence or many orphans
  | not_unique    // a reference to a column that should be a key, but has duplicates
  | coincidence   // most of the values are in a unique column, but nothing else connects them
  | many_to_many  // related columns that both repeat their values
  | unrelated

pub fn Verdict.proposes_key(self) -> Bool { self is :likely | :possible }

pub fn Verdict.is_reference(self) -> Bool { @proposes_key() or self is :not_unique }

// What's known about whether `source` refers to `target`.
pub data Evidence {
  source: Profile,
  target: Profile,
  names: Match,
  is_target_primary: Bool,
  shared_values: Size,
} where shared_values <= source.distinct_values, shared_values <= target.distinct_values

pub fn Evidence.verdict(self) -> Verdict {
  // A column with duplicates is never proposed as a unique key.
  claim if result is :likely | :possible { @target.uniqueness is not :has_duplicates }

  // Small counters, dates and amounts are never linked on their values alone.
  claim if @source.kind is :small_numbers | :measurements
      or @target.kind is :small_numbers | :measurements {
    result is :coincidence | :unrelated or @names is :names_table | :same_key | :similar
  }

  // The catalog and the search rely on this to pass a column over.
  claim if (@source.kind.needs_names() or @target.kind.needs_names())
      and not @names.suggests_link() {
    result is :coincidence | :unrelated
  }

  // Past the line where small numbers end, a run of numbers with no help from its name is never
  // likely, and is linked only from a column that repeats it.
  claim if (@source.kind is :sequence or @target.kind is :sequence)
      and @names is :same_label | :unrelated {
    result is not :likely
      and (result is :coincidence | :unrelated
        or (@shared_values >= 10 and 10 * @source.duplicate_rows() > @source.distinct_values))
  }

  // Names alone never link columns that have no value in common.
  claim if @shared_values == 0 { result is :unrelated }

  // A column that names a table isn't hidden, however many orphans it has, and however damaged the
  // table's key is.
  claim if @names is :names_table and @shared_values > 0 {
    if @target.uniqueness is :has_duplicates {
      result is :not_unique
    } else {
      result is :likely | :possible
    }
  }

  if @shared_values == 0 { return :unrelated }
  is_credible = @names is :names_table or @strength() >= possible_score
  if @target.is_unique() {
    if is_credible {
      return if @score() >= likely_score { :likely } else { :possible }
    }

    return if @containment() >= 50 { :coincidence } else { :unrelated }
  }

  is_meant_as_key = @names is :names_table or @is_target_primary or @target.is_nearly_unique()
  if is_credible and is_meant_as_key { return :not_unique }
  is_related = @names.suggests_link() or @strength() >= likely_score
  if is_related and not @source.is_unique() { :many_to_many } else { :unrelated }
}

// This ranks explanations, and isn't a probability.
pub fn Evidence.score(self) -> Percent { scale(@strength(), uniqueness_weight(@target.uniqueness)) }

// The share of the source's distinct values that the target has.
fn Evidence.containment(self) -> Percent { percent(@shared_values, @source.distinct_values) }

// The score before uniqueness is weighed. Orphans count against it.
fn Evidence.strength(self) -> Percent { scale(100 - @doubt(), @containment()) }

// Each sign of a link removes its share of the doubt that's left.
fn Evidence.doubt(self) -> Percent {
  coverage_weight = percent(@shared_values, @target.distinct_values) / 4
  scale(scale(100 - name_weight(@names), 100 - @value_weight()), 100 - coverage_weight)
}

table name_weight(names: Match) -> Percent {
  :names_table => 85
  :same_key    => 65
  :similar     => 50
  :same_label  => 10
  :unrelated   => 0
}

table uniqueness_weight(uniqueness: Uniqueness) -> Percent {
  :unique_key           => 100
  :unique_where_present => 90
  :has_duplicates       => 60
}

// How unlikely it is that the shared values match by chance.
fn Evidence.value_weight(self) -> Percent {
  match @kind() {
    :identifiers if @shared_values >= 10 => 65
    :identifiers if @shared_values >= 3 => 30
    // Two tables' own sequences may just have started at the same number.
    :sequence if @shared_values >= 10 and not @source.is_nearly_unique() => 35
    :identifiers | :sequence | :measurements | :small_numbers => 0
  }
}

// The shared values are no more distinctive than either column's.
pub fn Evidence.kind(self) -> Kind {
  if Int(@source.kind) < Int(@target.kind) { @source.kind } else { @target.kind }
}

// Rounds down, so that 100 means all.
fn percent(part: Size, whole: Size) -> Percent {
  require part <= whole

  if whole == 0 { 0 } else { 100 * part / whole }
}

fn scale(amount: Percent, factor: Percent) -> Percent { amount * factor / 100 }

// The search relies on this to skip a pair by its best case, without intersecting it.
pub proof fn more_overlap_never_hurts(actual: Evidence, best: Evidence) {
  require actual.source == best.source, actual.target == best.target, actual.names == best.names
  require actual.is_target_primary == best.is_target_primary
  require actual.shared_values <= best.shared_values
  claim if actual.verdict() is not :unrelated { best.verdict() is not :unrelated }
  claim if best.verdict() is :coincidence { actual.verdict() is :coincidence | :unrelated }

  strength_rises(actual, best)
}

proof fn strength_rises(actual: Evidence, best: Evidence) {
  require actual.source == best.source, actual.target == best.target, actual.names == best.names
  require actual.shared_values <= best.shared_values
  claim actual.containment() <= best.containment()
  claim actual.strength() <= best.strength()

  percent_rises(actual.shared_values, best.shared_values, best.target.distinct_values)
  prove best.doubt() <= actual.doubt()
}

proof fn percent_rises(part: Size, larger_part: Size, whole: Size) {
  require part <= larger_part <= whole
  claim percent(part, whole) <= percent(larger_part, whole)
}
