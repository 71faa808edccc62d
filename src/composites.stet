// Finds the links whose keys have two or three columns.
import parallel
import ./candidates { Candidate, Columns }
import ./catalog { Catalog, is_profile_of }
import ./codes { Codebook }
import ./evidence { Verdict }
import ./overlap { CodeCounts, Overlap }
import ./profiles { Profile }
import ./tallies { Tally }

// Several columns of one table, taken as one. Its values are packed by `tuples`.
pub data Combination { columns: Columns, profile: Profile, values: CodeCounts }
  where values.codes.size() == profile.distinct_values, is_profile_of(profile, values)

// `source` and `target` are positions in a list of combinations. The source is on the left of
// `overlap`.
pub data CompositeLink { source: Size, target: Size, verdict: Verdict, overlap: Overlap }

// `links` is in the map's order.
pub data Composites { combinations: List<Combination>, book: Codebook, links: List<CompositeLink> }

// Its counts are the plain calculation's, and its verdict goes by the share that they give.
spec fn CompositeLink.is_true(self, combinations: [Combination]) -> Bool {
  source = combinations.get(@source)?.values else return false
  target = combinations.get(@target)?.values else return false
  (shared, all) = (@overlap.shared_values, source.codes.size())
  @overlap.is_exact(source, target)
    and shared > 0
    and 100 * shared >= 50 * all
    and if any count in target.counts { count > 1 } {
      @verdict is :not_unique
    } else if 100 * shared >= 90 * all {
      @verdict is :likely
    } else {
      @verdict is :possible
    }
}

// The catalog doesn't know which values share a row, so `count` has to read the tables again. It
// returns a tally for each list of columns.
pub fn find<E>(
  known: Catalog,
  take tried: List<Candidate>,
  count: fn([Columns]) -> List<Tally> fails E,
) -> Composites {
  claim if succeeds {
    every link in result.links { link.is_true(result.combinations) }
  }

  // A combination that has a value in two rows is never proposed as a key.
  claim if succeeds {
    every link in result.links {
      if link.verdict is :likely | :possible {
        every rows in result.combinations[link.target].values.counts { rows == 1 }
      }
    }
  }

  tried.retain(set => may_be_link(profiles_of(known, set.source), profiles_of(known, set.target)))

  // A source is only read once its target has turned out to be a key.
  var counted = Counted {}
  counted.add(known, tried.flat_map(set => with_smaller_parts(set.target)), count)
  tried.retain(set => counted.is_key(known, set.target))

  // In this order, their positions compare as their tables and columns do.
  wanted = Set.of(tried.flat_map(set => [set.source, set.target])).keys().sorted()
  counted.keep(wanted)
  counted.add(known, wanted, count)
  (book, combinations) = counted.coded(wanted)
  Composites { links: links_of(combinations, tried), combinations, book }
}

fn profiles_of(known: Catalog, columns: [Size]) -> List<Profile> {
  columns.map(column => known.columns[column].profile)
}

// The single columns' counts often rule a link out, so that no table has to be read again. The
// target may have too few values to go round its rows, or to cover half of the source's.
fn may_be_link(source: [Profile], target: [Profile]) -> Bool {
  var most_values = 1
  for part in target {
    most_values = min(most_values * part.distinct_values, part.rows)
  }

  fewest_rows = target[0].rows - target.sum(part => part.missing_rows)

  // Each row that lacks another part can take away one of a column's values.
  gaps = source.sum(part => part.missing_rows)
  10 * fewest_rows <= 11 * most_values
    and source.all(part => part.distinct_values - (gaps - part.missing_rows) <= 2 * most_values)
}

// Returns each way to choose two or more of these columns, in their table's order.
fn with_smaller_parts(columns: [Size]) -> List<Columns> {
  whole = columns.sorted()
  if whole is [a, b, c] { [[a, b], [a, c], [b, c], whole] } else { [whole] }
}

type Counted { profiles: Map<Columns, Profile> = Map(), tallies: Map<Columns, Tally> = Map() }

fn Counted.add<E>(
  edit self,
  known: Catalog,
  wanted: [Columns],
  count: fn([Columns]) -> List<Tally> fails E,
) {
  new = Set.of(wanted).keys().filter(columns => not @tallies.has(columns))
  for i, tally in take count(new) {
    rows = known.columns[new[i][0]].profile.rows
    @profiles[new[i]] = Profile.of_kind(tally, rows, :identifiers)
    @tallies[new[i]] = tally
  }
}

fn Counted.keep(edit self, wanted: [Columns]) {
  kept = Set.of(wanted)
  @tallies.retain((columns, _) => kept.has(columns))
}

fn Counted.profile(self, columns: [Size]) -> Profile {
  @profiles.get(columns) else panic("these columns were counted")
}

fn Counted.is_key(self, known: Catalog, columns: [Size]) -> Bool {
  var parts = with_smaller_parts(columns).map(part => @profile(part))
  whole = parts.pop() else panic("the whole comes last")
  is_key(whole, parts + profiles_of(known, columns))
}

fn Counted.coded(take self, wanted: [Columns]) -> (Codebook, List<Combination>) {
  var tallies = List<Tally>(), combinations = List<Combination>()
  for columns in wanted {
    tallies.push(@tallies.swap_remove(columns) else panic("these columns were counted"))
  }

  (book, coded) = codes.assign(tallies)
  for i, values in take coded {
    combinations.push(Combination { columns: wanted[i], profile: @profile(wanted[i]), values })
  }

  (book, combinations)
}

// Whether it's unique or damaged, and none of its columns is spare.
fn is_key(whole: Profile, smaller_parts: [Profile]) -> Bool {
  if whole.is_unique() { return not smaller_parts.any(part => part.is_unique()) }
  whole.distinct_values > 0
    and whole.is_nearly_unique()
    and not smaller_parts.any(part => part.is_nearly_unique())
}

// Each candidate's target has to be a key.
fn links_of(combinations: [Combination], tried: [Candidate]) -> List<CompositeLink> {
  claim every link in result { link.is_true(combinations) }

  position_of = Map.of_pairs(List.filled_by(combinations.size, i => (combinations[i].columns, i)))
  judged = parallel.map(
    tried,
    set => judge(
      combinations,
      position_of.get(set.source) else panic("every source was coded"),
      position_of.get(set.target) else panic("every target was coded"),
    ),
  )

  var links = judged.filter_map(link => link)
  link_of = Map.of(links, link => (link.columns(combinations), link))
  links.retain(link => {
    opposite = link_of.get(link.columns(combinations).reversed()) else return true
    not link.gives_way_to(opposite, combinations)
  })

  links.sort_by(link => (link.source, Int(link.verdict), -link.overlap.shared_values, link.target))
  links
}

fn judge(combinations: [Combination], source: Size, target: Size) -> CompositeLink? {
  claim if result is some(link) { link.is_true(combinations) }

  // A key that has half of the source's values is never passed over.
  claim if result is none {
    found = combinations[source].values.values_shared_with(combinations[target].values)
    found == 0 or 100 * found < 50 * combinations[source].values.codes.size()
  }

  (from, to) = (combinations[source], combinations[target])
  shared = overlap.intersect(from.values, to.values)
  verdict = try verdict_for(shared.shared_values, from.profile, to.profile)
  CompositeLink { source, target, verdict, overlap: shared }
}

fn verdict_for(shared_values: Size, source: Profile, key: Profile) -> Verdict? {
  if shared_values == 0 or 2 * shared_values < source.distinct_values { return none }
  if not key.is_unique() { return :not_unique }
  if 10 * shared_values >= 9 * source.distinct_values { :likely } else { :possible }
}

pub fn CompositeLink.columns(self, combinations: [Combination]) -> Candidate {
  Candidate { source: combinations[@source].columns, target: combinations[@target].columns }
}

// Whether two of one source's links are likely.
pub fn is_ambiguous(links: [CompositeLink]) -> Bool {
  links.count(link => link.verdict is :likely) >= 2
}

// Returns the links that multiply rows, largest first. If both directions do, only the first in the
// map is returned.
pub fn Composites.fan_outs(self) -> List<CompositeLink> {
  claim every link in result { @links.has(link) and link.overlap.repeats_left() }
  claim every link in @links {
    if link.overlap.repeats_left() {
      result.has(link) or any other in result {
        other.columns(@combinations) == link.columns(@combinations).reversed()
      }
    }
  }

  var warned = Set<Candidate>(), found = List<CompositeLink>()
  opposites = @links.map(link => link.columns(@combinations).reversed())
  for done, link in @links {
    invariant every set in warned {
      any other in found { other.columns(@combinations) == set }
    }

    if link.overlap.repeats_left() and not warned.has(opposites[done]) {
      _ = warned.add(link.columns(@combinations))
      found.push(link)
    }
  }

  found.sort_by_int(link => -link.overlap.join_rows)
  found
}

// Returns the likely and possible links that include each pair of columns, the earlier one first.
pub fn Composites.safe_links_by_pair(self) -> Map<(Size, Size), List<CompositeLink>> {
  claim every _, offered in result {
    every link in offered { @links.has(link) and link.verdict is :likely | :possible }
  }

  var by_pair = Map<(Size, Size), List<CompositeLink>>()
  for link in @links {
    if not link.verdict.proposes_key() { continue }
    columns = link.columns(@combinations)
    for i, source in columns.source {
      target = columns.target[i]
      by_pair.get_or_insert((min(source, target), max(source, target)), []).push(link)
    }
  }

  by_pair
}

// Both directions share the same values, so the source that has more has the smaller share.
fn CompositeLink.gives_way_to(self, opposite: CompositeLink, combinations: [Combination]) -> Bool {
  if @verdict.proposes_key() and opposite.verdict is :not_unique { return false }
  combinations[@source].profile.distinct_values
    > combinations[opposite.source].profile.distinct_values
}
