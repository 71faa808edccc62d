// Finds the links whose keys have two or three columns.
import parallel
import ./candidates { Candidate, Columns }
import ./catalog { Catalog, is_profile_of }
import ./codes { Codebook }
import ./evidence { Verdict }
import ./orphans { Orphan, Target }
import ./overlap { CodeCounts, Overlap }
import ./profiles { Profile }
import ./tallies { Tally }

// A round's sources have this many rows between them, or as many as the keys have values.
const usual_round_rows = 1 << 23

// The source is on the left of `overlap`. The orphans' values are packed by `tuples`.
pub data CompositeLink {
  columns: Candidate,
  source: Profile,
  target: Profile,
  verdict: Verdict,
  overlap: Overlap,
  orphans: List<Orphan>,
  values: ProofOnly<(CodeCounts, CodeCounts)>,
}

// Its counts are the plain calculation's, and its verdict goes by the share that they give.
spec fn CompositeLink.is_true(self) -> Bool {
  (source, target) = @values
  (shared, all) = (@overlap.shared_values, source.codes.size())
  @overlap.is_exact(source, target)
    and all == @source.distinct_values
    and shared > 0
    and 100 * shared >= 50 * all
    and if any count in target.counts { count > 1 } {
      @verdict is :not_unique
    } else if 100 * shared >= 90 * all {
      @verdict is :likely
    } else {
      @verdict is :possible
    }
}

// The catalog doesn't know which values share a row, so `count` has to read the tables again. It
// returns a tally for each list of columns. The links are in the map's order.
pub fn find<E>(
  known: Catalog,
  take tried: List<Candidate>,
  max_orphans: Size,
  count: fn([Columns]) -> List<Tally> fails E,
  round_rows: Size = usual_round_rows,
) -> List<CompositeLink> {
  claim if succeeds {
    every link in result { link.is_true() }
  }

  // A combination that has a value in two rows is never proposed as a key.
  claim if succeeds {
    every link in result {
      if link.verdict is :likely | :possible {
        every rows in link.values.1.counts { rows == 1 }
      }
    }
  }

  tried.retain(set => may_be_link(profiles_of(known, set.source), profiles_of(known, set.target)))

  // A source is only read once its target has turned out to be a key.
  var tallied = Tallied {}
  tallied.add(known, tried.flat_map(set => with_smaller_parts(set.target)), count)
  tried.retain(set => tallied.is_key(known, set.target))
  tallied.keep(columns_in(tried))

  var links = List<CompositeLink>()
  keys = Set.of(tried.map(set => set.target))
  rounds = tallied.in_rounds(known, tried, round_rows)
  for i, round in rounds {
    wanted = columns_in(round).keys()
    tallied.add(known, wanted, count)
    coded = tallied.code(wanted, columns => i + 1 < rounds.size and keys.has(columns))
    links.append(coded.links(round, max_orphans))
  }

  without_reverses(links)
}

fn columns_in(sets: [Candidate]) -> Set<Columns> {
  Set.of(sets.flat_map(set => [set.source, set.target]))
}

fn profiles_of(known: Catalog, columns: [Size]) -> List<Profile> {
  columns.map(column => known.columns[column].profile)
}

// The single columns' counts often rule a link out, so that no table has to be read again. The
// target may have too few values to go round its rows, or to cover half of the source's.
fn may_be_link(source: [Profile], target: [Profile]) -> Bool {
  var most_values = 1
  for part in target {
    most_values = min(most_values * part.distinct_values, part.rows)
  }

  fewest_rows = target[0].rows - target.sum(part => part.missing_rows)
  if not profiles.are_few_duplicates(fewest_rows - most_values, most_values) { return false }

  // Each row that lacks another part can take away one of a column's values.
  gaps = source.sum(part => part.missing_rows)
  source.all(part => {
    fewest_values = part.distinct_values - (gaps - part.missing_rows)
    is_enough_shared(most_values, fewest_values)
  })
}

// Returns each way to choose two or more of these columns, in their table's order.
fn with_smaller_parts(columns: [Size]) -> List<Columns> {
  whole = columns.sorted()
  if whole is [a, b, c] { [[a, b], [a, c], [b, c], whole] } else { [whole] }
}

// The combinations that have been counted. A profile stays even after its tally is dropped.
type Tallied { profiles: Map<Columns, Profile> = Map(), tallies: Map<Columns, Tally> = Map() }

fn Tallied.add<E>(
  edit self,
  known: Catalog,
  wanted: [Columns],
  count: fn([Columns]) -> List<Tally> fails E,
) {
  new = Set.of(wanted).keys().filter(columns => not @tallies.has(columns))
  for i, tally in take count(new) {
    rows = known.columns[new[i][0]].profile.rows
    @profiles[new[i]] = Profile.of_kind(tally, rows, :identifiers)
    @tallies[new[i]] = tally
  }
}

fn Tallied.keep(edit self, wanted: Set<Columns>) {
  @tallies.retain((columns, _) => wanted.has(columns))
}

fn Tallied.profile(self, columns: [Size]) -> Profile {
  @profiles.get(columns) else panic("these columns were counted")
}

fn Tallied.is_key(self, known: Catalog, columns: [Size]) -> Bool {
  var parts = with_smaller_parts(columns).map(part => @profile(part))
  whole = parts.pop() else panic("the whole comes last")
  is_key(whole, parts + profiles_of(known, columns))
}

// A wide table can have thousands of combinations, whose values wouldn't fit in memory together.
// Each source is in one round. The keys are coded again in each, so it may be as large as they are.
fn Tallied.in_rounds(
  self,
  known: Catalog,
  take tried: List<Candidate>,
  round_rows: Size,
) -> List<List<Candidate>> {
  var key_values = 0, rounds = List<List<Candidate>>(), room = 0
  for _, tally in @tallies { key_values += tally.distinct_values() }
  tried.sort_by(set => set.source[..])
  for sets in tried.chunks_by(set => set.source[..]) {
    // A source that has been counted already takes no more room.
    rows = if @tallies.has(sets[0].source) {
      0
    } else {
      known.columns[sets[0].source[0]].profile.rows
    }

    if rounds.is_empty() or rows > room {
      rounds.push([])
      room = max(max(key_values, round_rows), rows)
    }

    rounds[rounds.size - 1].extend(sets)
    room -= rows
  }

  rounds
}

// Gives up each tally, unless it `is_needed_later`.
fn Tallied.code(edit self, wanted: [Columns], is_needed_later: fn(Columns) -> Bool) -> Coded {
  var tallies = List<Tally>(), combinations = Map<Columns, Combination>()
  for columns in wanted {
    tally = @tallies.swap_remove(columns) else panic("these columns were counted")
    if is_needed_later(columns) { @tallies[columns] = tally }
    tallies.push(tally)
  }

  (book, all_values) = codes.assign(tallies)
  for i, values in take all_values {
    combinations[wanted[i]] = Combination { profile: @profile(wanted[i]), values }
  }

  Coded { combinations, book }
}

// Whether it's unique or damaged, and none of its columns is spare.
fn is_key(whole: Profile, smaller_parts: [Profile]) -> Bool {
  if whole.is_unique() { return not smaller_parts.any(part => part.is_unique()) }
  whole.distinct_values > 0
    and whole.is_nearly_unique()
    and not smaller_parts.any(part => part.is_nearly_unique())
}

// Several columns of one table, taken as one.
data Combination { profile: Profile, values: CodeCounts }
  where values.codes.size() == profile.distinct_values, is_profile_of(profile, values)

type Coded { combinations: Map<Columns, Combination>, book: Codebook }

// Each candidate's target has to be a key.
fn Coded.links(self, tried: [Candidate], max_orphans: Size) -> List<CompositeLink> {
  claim every link in result { link.is_true() }

  parallel
    .map(tried, set => {
      source = @combinations.get(set.source) else panic("every source was coded")
      key = @combinations.get(set.target) else panic("every target was coded")
      judge(set, source, key, @book, max_orphans)
    })
    .filter_map(link => link)
}

fn judge(
  columns: Candidate,
  source: Combination,
  key: Combination,
  book: Codebook,
  max_orphans: Size,
) -> CompositeLink? {
  claim if result is some(link) {
    link.is_true() and link.columns == columns and link.values == (source.values, key.values)
  }

  // A key that has half of the source's values is never passed over.
  claim if result is none {
    found = source.values.values_shared_with(key.values)
    found == 0 or 100 * found < 50 * source.values.codes.size()
  }

  shared = overlap.intersect(source.values, key.values)
  verdict = try verdict_for(shared.shared_values, source.profile, key.profile)
  target = Target { codes: key.values.codes, shared_values: shared.shared_values }
  CompositeLink {
    columns,
    source: source.profile,
    target: key.profile,
    verdict,
    overlap: shared,
    orphans: orphans.commonest(book, source.values, target, max_orphans),
    values: proof_only((source.values, key.values)),
  }
}

fn verdict_for(shared_values: Size, source: Profile, key: Profile) -> Verdict? {
  if shared_values == 0 or not is_enough_shared(shared_values, source.distinct_values) {
    return none
  }

  if not key.is_unique() { return :not_unique }
  if 10 * shared_values >= 9 * source.distinct_values { :likely } else { :possible }
}

// A link's target has at least half of its source's values.
fn is_enough_shared(shared_values: Int, source_values: Int) -> Bool {
  2 * shared_values >= source_values
}

// Drops each link that's only a better one seen from its other end, and puts the rest in order.
fn without_reverses(links: [CompositeLink]) -> List<CompositeLink> {
  claim every link in result { links.has(link) }

  position_of = Map.of_pairs(List.filled_by(links.size, i => (links[i].columns, i)))
  var kept = links.filter(link => {
    opposite = position_of.get(link.columns.reversed()) else return true
    not link.gives_way_to(links[opposite])
  })

  kept.sort_by(
    link => (
      link.columns.source[..],
      Int(link.verdict),
      -link.overlap.shared_values,
      link.columns.target[..],
    )
  )
  kept
}

// Whether two of one source's links are likely.
pub fn is_ambiguous(links: [CompositeLink]) -> Bool {
  links.count(link => link.verdict is :likely) >= 2
}

// Returns the links that multiply rows, largest first. If both directions do, only the first in the
// map is returned.
pub fn fan_outs(links: [CompositeLink]) -> List<CompositeLink> {
  claim every link in result { links.has(link) and link.overlap.repeats_left() }
  claim every link in links {
    if link.overlap.repeats_left() {
      result.has(link) or any other in result { other.columns == link.columns.reversed() }
    }
  }

  var warned = Set<Candidate>(), found = List<CompositeLink>()
  opposites = links.map(link => link.columns.reversed())
  for done, link in links {
    invariant every set in warned {
      any other in found { other.columns == set }
    }

    if link.overlap.repeats_left() and not warned.has(opposites[done]) {
      _ = warned.add(link.columns)
      found.push(link)
    }
  }

  found.sort_by_int(link => -link.overlap.join_rows)
  found
}

// Returns the likely and possible links that include each pair of columns, the earlier one first.
pub fn safe_links_by_pair(links: [CompositeLink]) -> Map<(Size, Size), List<CompositeLink>> {
  claim every _, offered in result {
    every link in offered { links.has(link) and link.verdict is :likely | :possible }
  }

  var by_pair = Map<(Size, Size), List<CompositeLink>>()
  for link in links {
    if not link.verdict.proposes_key() { continue }
    for i, source in link.columns.source {
      target = link.columns.target[i]
      by_pair.get_or_insert((min(source, target), max(source, target)), []).push(link)
    }
  }

  by_pair
}

// Both directions share the same values, so the source that has more has the smaller share.
fn CompositeLink.gives_way_to(self, opposite: CompositeLink) -> Bool {
  if @verdict.proposes_key() and opposite.verdict is :not_unique { return false }
  @source.distinct_values > opposite.source.distinct_values
}
