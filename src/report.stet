// The relationship map, as plain data. Its JSON is the output of --json.
part report_json, proofs/report

import json { Json }
import parallel
import ./catalog { Catalog, Column }
import ./composites { CompositeLink }
import ./evidence { Verdict }
import ./names { Match }
import ./orphans { Ranking, Target }
import ./overlap { Overlap }
import ./profiles { Kind, Profile }
import ./search { FanOut, Findings, Link }
import ./tuples

pub data Report {
  tables: List<TableSummary>,
  relationships: List<Relationship>,
  composite_relationships: List<Relationship>,
  warnings: List<Warning>,
  skipped: List<Skipped>,
}

pub data TableSummary { name: Text, rows: Int, columns: List<ColumnSummary> }
pub data ColumnSummary { name: Text, distinct_values: Int, missing_rows: Int, is_unique: Bool }
pub data Skipped { file: Text, reason: Text }

pub data ColumnName { table_name: Text, columns: Parts }
pub data OrphanExample { values: Parts, rows: Int }

// A single column's name or value, or those of a key of several columns.
pub type Parts = one(Text) | several(List<Text>)

pub fn Parts.list(self) -> List<Text> {
  match self {
    :one(part) => [part]
    :several(parts) => parts
  }
}

// A column or several, and everything that it may refer to, best first.
pub data Relationship {
  source: ColumnName,
  rows: Int,
  distinct_values: Int,
  missing_rows: Int,
  is_ambiguous: Bool,
  explanations: List<Explanation>,
}

pub table Cardinality | text: Str {
  one_to_one          | "one to one"
  many_to_one         | "many to one"
  one_to_many         | "one to many"
  many_to_many        | "many to many"
}

// Only a single column's has a score, and the evidence in `names` and `values`.
pub data Explanation {
  target: ColumnName,
  verdict: Verdict,
  score: Int? = none,
  cardinality: Cardinality,
  names: Match? = none,
  values: Kind? = none,
  target_values: Int,
  shared_values: Int,
  matched_rows: Int,
  orphan_values: Int,
  orphan_rows: Int,
  orphan_examples: List<OrphanExample>,
  inner_join_rows: Int,
  left_join_rows: Int,
}

pub data Warning {
  left: ColumnName,
  right: ColumnName,
  shared_values: Int,
  left_matched_rows: Int,
  right_matched_rows: Int,
  inner_join_rows: Int,
  instead: List<SafeJoin> = [],
}

// A link of several columns, which include the two that a warning is about.
pub data SafeJoin { source: ColumnName, target: ColumnName }

spec fn ColumnName.is_of(self, known: Catalog, column: Int) -> Bool {
  known.columns.get(column) is some(named)
    and @table_name == named.table_name
    and @columns == :one(named.name)
}

spec fn Explanation.tells(self, known: Catalog, link: Link) -> Bool {
  source = known.columns.get(link.source)?.profile else return false
  @target.is_of(known, link.target)
    and (@verdict, @score) == (link.verdict, some(link.score))
    and @has_counts(source, link.overlap)
}

spec fn Explanation.has_counts(self, source: Profile, shared: Overlap) -> Bool {
  @shared_values == shared.shared_values
    and @matched_rows == shared.left_rows
    and @inner_join_rows == shared.join_rows
    and @shared_values + @orphan_values == source.distinct_values
    and @matched_rows + @orphan_rows + source.missing_rows == source.rows
    and @left_join_rows == @inner_join_rows + @orphan_rows + source.missing_rows
}

// Whether it has all of one column's links, in order, and nothing else.
spec fn Relationship.tells(self, known: Catalog, links: [Link]) -> Bool {
  links.size > 0
    and @source.is_of(known, links[0].source)
    and @is_ambiguous == search.is_ambiguous(links)
    and @explanations.size == links.size
    and every i, link in links { @explanations[i].tells(known, link) }
}

spec fn Warning.tells(self, known: Catalog, join: FanOut) -> Bool {
  @left.is_of(known, join.left) and @right.is_of(known, join.right) and @has_counts(join.overlap)
}

spec fn Warning.has_counts(self, shared: Overlap) -> Bool {
  @shared_values == shared.shared_values
    and @left_matched_rows == shared.left_rows
    and @right_matched_rows == shared.right_rows
    and @inner_join_rows == shared.join_rows
}

fn Warning.is_single(self) -> Bool { @left.columns is :one(_) }

spec fn ColumnName.is_of_all(self, known: Catalog, columns: [Size]) -> Bool {
  @columns is :several(names)
    and names.size == columns.size
    and known.columns.get(columns.first() else -1)?.table_name == @table_name
    and every i, column in columns { known.columns.get(column)?.name == names[i] }
}

spec fn Explanation.tells_composite(self, known: Catalog, link: CompositeLink) -> Bool {
  @target.is_of_all(known, link.columns.target)
    and @verdict == link.verdict
    and @has_counts(link.source, link.overlap)
}

spec fn Relationship.tells_composite(self, known: Catalog, links: [CompositeLink]) -> Bool {
  links.size > 0
    and @source.is_of_all(known, links[0].columns.source)
    and @explanations.size == links.size
    and every i, link in links { @explanations[i].tells_composite(known, link) }
}

spec fn SafeJoin.tells(self, known: Catalog, link: CompositeLink) -> Bool {
  @source.is_of_all(known, link.columns.source) and @target.is_of_all(known, link.columns.target)
}

spec fn Warning.offers_only_keys(self, known: Catalog, composite: [CompositeLink]) -> Bool {
  every join in @instead {
    any link in composite {
      link.verdict is :likely | :possible and join.tells(known, link)
    }
  }
}

pub fn Report.of(
  known: Catalog,
  found: Findings,
  composite: [CompositeLink],
  take skipped: List<Skipped>,
  max_orphans: Size,
) -> Report {
  proved require search.are_in_order(found.links)

  // Each column's links are all under one heading, with the search's own numbers.
  claim every link in found.links {
    any group in result.relationships {
      group.tells(known, found.links.filter(other => other.source == link.source))
    }
  } by {
    chunk_has_all(found.links, link)
  }

  claim every group in result.relationships {
    any links in found.links.chunks_by(link => link.source) { group.tells(known, links) }
  }

  // No warning is left out.
  claim result.warnings.filter(shown => shown.is_single()).size == found.fan_outs.size
  claim every i, join in found.fan_outs {
    result.warnings.filter(shown => shown.is_single())[i].tells(known, join)
  }

  claim every link in composites.fan_outs(composite) {
    result.warnings.has(composite_warning(known, link))
  }

  // The links of several columns have their own numbers too, and only a sound one is offered.
  claim result.composite_relationships.size
    == composite.chunks_by(link => link.columns.source[..]).size
  claim every i, links in composite.chunks_by(link => link.columns.source[..]) {
    result.composite_relationships[i].tells_composite(known, links)
  }

  claim every shown in result.warnings { shown.offers_only_keys(known, composite) }

  warnings = merged(
    single_warnings(known, found.fan_outs, composite),
    composites.fan_outs(composite).map(link => composite_warning(known, link)),
  )
  links_by_source = found.links.chunks_by(link => link.source)
  Report {
    tables: known.columns
      .chunks_by(column => column.table_name[..])
      .map(columns => summarize(columns)),
    relationships: parallel.map(links_by_source, links => relationship(known, links, max_orphans)),
    composite_relationships: parallel.map(
      composite.chunks_by(link => link.columns.source[..]),
      links => composite_relationship(known, links),
    ),
    warnings,
    skipped,
  }
}

fn name_of(column: Column) -> ColumnName {
  ColumnName { table_name: column.table_name, columns: :one(column.name) }
}

fn names_of(known: Catalog, columns: [Size]) -> ColumnName {
  claim result.is_of_all(known, columns) and result.columns is :several(_)

  ColumnName {
    table_name: known.columns[columns[0]].table_name,
    columns: :several(columns.map(column => known.columns[column].name)),
  }
}

fn summarize(columns: [Column]) -> TableSummary {
  require not columns.is_empty()

  TableSummary {
    name: columns[0].table_name,
    rows: columns[0].profile.rows,
    columns: columns.map(column => ColumnSummary {
      name: column.name,
      distinct_values: column.profile.distinct_values,
      missing_rows: column.profile.missing_rows,
      is_unique: column.profile.is_unique(),
    }),
  }
}

fn relationship(known: Catalog, links: [Link], max_orphans: Size) -> Relationship {
  require not links.is_empty()
  claim result.tells(known, links)

  source = known.columns[links[0].source]
  targets = links.map(link => target_of(known, link))
  ranking = Ranking.of(known.book, known.values[links[0].source], targets, max_orphans)
  Relationship {
    source: name_of(source),
    rows: source.profile.rows,
    distinct_values: source.profile.distinct_values,
    missing_rows: source.profile.missing_rows,
    is_ambiguous: search.is_ambiguous(links),
    explanations: links.map(link => explanation(known, link, ranking, max_orphans)),
  }
}

fn target_of(known: Catalog, link: Link) -> Target {
  Target { codes: known.values[link.target].codes, shared_values: link.overlap.shared_values }
}

fn explanation(known: Catalog, link: Link, ranking: Ranking, max_orphans: Size) -> Explanation {
  claim result.tells(known, link)

  (source, target) = (known.columns[link.source], known.columns[link.target])
  examples = orphans.commonest(
    known.book,
    known.values[link.source],
    target_of(known, link),
    max_orphans,
    ranking,
  )

  Explanation {
    ..Explanation(name_of(target), link.verdict, source.profile, target.profile, link.overlap),
    score: link.score,
    names: link.names,
    values: link.kind,
    orphan_examples: examples.map(orphan => OrphanExample {
      values: :one(orphan.value),
      rows: orphan.rows,
    }),
  }
}

fn composite_relationship(known: Catalog, links: [CompositeLink]) -> Relationship {
  require not links.is_empty()
  claim result.tells_composite(known, links)

  source = links[0].source
  Relationship {
    source: names_of(known, links[0].columns.source),
    rows: source.rows,
    distinct_values: source.distinct_values,
    missing_rows: source.missing_rows,
    is_ambiguous: composites.is_ambiguous(links),
    explanations: links.map(link => composite_explanation(known, link)),
  }
}

fn composite_explanation(known: Catalog, link: CompositeLink) -> Explanation {
  claim result.tells_composite(known, link)

  name = names_of(known, link.columns.target)
  Explanation {
    ..Explanation(name, link.verdict, link.source, link.target, link.overlap),
    orphan_examples: link.orphans.map(orphan => OrphanExample {
      values: :several(tuples.parts_of(orphan.value).map(part => part.utf8_lossy())),
      rows: orphan.rows,
    }),
  }
}

// Has no evidence, and no examples of orphans.
fn Explanation.new(
  take target_name: ColumnName,
  verdict: Verdict,
  source: Profile,
  target: Profile,
  shared: Overlap,
) -> Explanation {
  unmatched_rows = source.rows - shared.left_rows
  Explanation {
    target: target_name,
    verdict,
    cardinality: cardinality(source.is_unique(), target.is_unique()),
    target_values: target.distinct_values,
    shared_values: shared.shared_values,
    matched_rows: shared.left_rows,
    orphan_values: source.distinct_values - shared.shared_values,
    orphan_rows: unmatched_rows - source.missing_rows,
    orphan_examples: [],
    inner_join_rows: shared.join_rows,
    left_join_rows: shared.join_rows + unmatched_rows,
  }
}

table cardinality(is_source_unique: Bool, is_target_unique: Bool) -> Cardinality {
  true  | true  => :one_to_one
  false | true  => :many_to_one
  true  | false => :one_to_many
  false | false => :many_to_many
}

// Both lists have the largest join first. In a tie, a single column's comes first.
fn merged(take singles: List<Warning>, others: [Warning]) -> List<Warning> {
  proved require singles.all(shown => shown.is_single())
    and not others.any(shown => shown.is_single())
  claim result.filter(shown => shown.is_single()) == old singles
  claim every shown in others { result.has(shown) }
  claim every shown in result { (old singles).has(shown) or others.has(shown) }

  var all = List<Warning>(), next: Size = 0
  for done, single in take singles {
    invariant all.filter(shown => shown.is_single()) == (old singles)[..done]

    while next < others.size and others[next].inner_join_rows > single.inner_join_rows {
      all.push(others[next])
      next += 1
    }

    all.push(single)
  }

  all.extend(others[next..])
  all
}

fn single_warnings(
  known: Catalog,
  fan_outs: [FanOut],
  composite: [CompositeLink],
) -> List<Warning> {
  claim result.size == fan_outs.size
  claim every i, join in fan_outs { result[i].tells(known, join) }
  claim every shown in result {
    shown.is_single() and shown.offers_only_keys(known, composite)
  }

  safe_links = composites.safe_links_by_pair(composite)
  parallel.map(fan_outs, fan_out => {
    pair = (min(fan_out.left, fan_out.right), max(fan_out.left, fan_out.right))
    instead = (safe_links.get(pair) else []).map(link => safe_join(known, link))
    Warning { ..warning(known, fan_out), instead }
  })
}

fn warning(known: Catalog, fan_out: FanOut) -> Warning {
  claim result.tells(known, fan_out)

  (left, right) = (known.columns[fan_out.left], known.columns[fan_out.right])
  Warning(name_of(left), name_of(right), fan_out.overlap)
}

fn composite_warning(known: Catalog, link: CompositeLink) -> Warning {
  claim result.left.is_of_all(known, link.columns.source)
  claim result.right.is_of_all(known, link.columns.target)
  claim result.has_counts(link.overlap)

  columns = link.columns
  Warning(names_of(known, columns.source), names_of(known, columns.target), link.overlap)
}

fn Warning.new(take left: ColumnName, take right: ColumnName, shared: Overlap) -> Warning {
  Warning {
    left,
    right,
    shared_values: shared.shared_values,
    left_matched_rows: shared.left_rows,
    right_matched_rows: shared.right_rows,
    inner_join_rows: shared.join_rows,
  }
}

fn safe_join(known: Catalog, link: CompositeLink) -> SafeJoin {
  claim result.tells(known, link)

  columns = link.columns
  SafeJoin { source: names_of(known, columns.source), target: names_of(known, columns.target) }
}
