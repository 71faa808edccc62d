// The relationship map, as plain data. Its JSON is the output of --json.
part proofs/report

import json { Json }
import parallel
import ./catalog { Catalog, Column }
import ./evidence { Verdict }
import ./names { Match }
import ./orphans { Orphan }
import ./profiles { Kind }
import ./search { FanOut, Findings, Link }

pub data Report {
  tables: List<TableSummary>,
  relationships: List<Relationship>,
  warnings: List<Warning>,
  skipped: List<Skipped>,
}

pub Report is Json
pub TableSummary is Json
pub Relationship is Json
pub Warning is Json
pub Skipped is Json

pub data TableSummary { name: Text, rows: Int, columns: List<ColumnSummary> }
pub data ColumnSummary { name: Text, distinct_values: Int, missing_rows: Int, is_unique: Bool }
pub data Skipped { file: Text, reason: Text }
pub data ColumnName { table_name: Text, column: Text }

pub ColumnName is Json { table_name as "table" }

// A column, and everything that it may refer to, best first.
pub data Relationship {
  source: ColumnName,
  rows: Int,
  distinct_values: Int,
  missing_rows: Int,
  is_ambiguous: Bool,
  explanations: List<Explanation>,
}

pub table Cardinality | text: Str {
  one_to_one          | "one to one"
  many_to_one         | "many to one"
  one_to_many         | "one to many"
  many_to_many        | "many to many"
}

pub data Explanation {
  target: ColumnName,
  verdict: Verdict,
  score: Int,
  cardinality: Cardinality,
  names: Match,
  values: Kind,
  target_values: Int,
  shared_values: Int,
  matched_rows: Int,
  orphan_values: Int,
  orphan_rows: Int,
  orphan_examples: List<Orphan>,
  inner_join_rows: Int,
  left_join_rows: Int,
}

pub data Warning {
  left: ColumnName,
  right: ColumnName,
  shared_values: Int,
  left_matched_rows: Int,
  right_matched_rows: Int,
  inner_join_rows: Int,
}

spec fn ColumnName.is_of(self, known: Catalog, column: Int) -> Bool {
  known.columns.get(column) is some(named)
    and @table_name == named.table_name
    and @column == named.name
}

spec fn Explanation.tells(self, known: Catalog, link: Link) -> Bool {
  source = known.columns.get(link.source)?.profile else return false
  @target.is_of(known, link.target)
    and (@verdict, @score) == (link.verdict, link.score)
    and @shared_values == link.overlap.shared_values
    and @matched_rows == link.overlap.left_rows
    and @inner_join_rows == link.overlap.join_rows
    and @shared_values + @orphan_values == source.distinct_values
    and @matched_rows + @orphan_rows + source.missing_rows == source.rows
    and @left_join_rows == @inner_join_rows + @orphan_rows + source.missing_rows
}

// Whether it has all of one column's links, in order, and nothing else.
spec fn Relationship.tells(self, known: Catalog, links: [Link]) -> Bool {
  links.size > 0
    and @source.is_of(known, links[0].source)
    and @is_ambiguous == search.is_ambiguous(links)
    and @explanations.size == links.size
    and every i, link in links { @explanations[i].tells(known, link) }
}

spec fn Warning.tells(self, known: Catalog, join: FanOut) -> Bool {
  @left.is_of(known, join.left)
    and @right.is_of(known, join.right)
    and @shared_values == join.overlap.shared_values
    and @left_matched_rows == join.overlap.left_rows
    and @right_matched_rows == join.overlap.right_rows
    and @inner_join_rows == join.overlap.join_rows
}

pub fn Report.of(
  known: Catalog,
  found: Findings,
  take skipped: List<Skipped>,
  max_orphans: Size,
) -> Report {
  proved require search.are_in_order(found.links)

  // Each column's links are all under one heading, with the search's own numbers.
  claim every link in found.links {
    any group in result.relationships {
      group.tells(known, found.links.filter(other => other.source == link.source))
    }
  } by {
    chunk_has_all(found.links, link)
  }

  claim every group in result.relationships {
    any links in found.links.chunks_by(link => link.source) { group.tells(known, links) }
  }

  // No warning is left out.
  claim result.warnings.size == found.fan_outs.size
  claim every i, join in found.fan_outs { result.warnings[i].tells(known, join) }

  links_by_source = found.links.chunks_by(link => link.source)
  Report {
    tables: known.columns
      .chunks_by(column => column.table_name[..])
      .map(columns => summarize(columns)),
    relationships: parallel.map(links_by_source, links => relationship(known, links, max_orphans)),
    warnings: parallel.map(found.fan_outs, fan_out => warning(known, fan_out)),
    skipped,
  }
}

fn name_of(column: Column) -> ColumnName {
  ColumnName { table_name: column.table_name, column: column.name }
}

fn summarize(columns: [Column]) -> TableSummary {
  require not columns.is_empty()

  TableSummary {
    name: columns[0].table_name,
    rows: columns[0].profile.rows,
    columns: columns.map(column => ColumnSummary {
      name: column.name,
      distinct_values: column.profile.distinct_values,
      missing_rows: column.profile.missing_rows,
      is_unique: column.profile.is_unique(),
    }),
  }
}

fn relationship(known: Catalog, links: [Link], max_orphans: Size) -> Relationship {
  require not links.is_empty()
  claim result.tells(known, links)

  source = known.columns[links[0].source]
  Relationship {
    source: name_of(source),
    rows: source.profile.rows,
    distinct_values: source.profile.distinct_values,
    missing_rows: source.profile.missing_rows,
    is_ambiguous: search.is_ambiguous(links),
    explanations: links.map(link => explanation(known, link, max_orphans)),
  }
}

fn explanation(known: Catalog, link: Link, max_orphans: Size) -> Explanation {
  claim result.tells(known, link)

  source = known.columns[link.source].profile
  target = known.columns[link.target].profile
  orphan_values = source.distinct_values - link.overlap.shared_values
  unmatched_rows = source.rows - link.overlap.left_rows
  Explanation {
    target: name_of(known.columns[link.target]),
    verdict: link.verdict,
    score: link.score,
    cardinality: cardinality(source.is_unique(), target.is_unique()),
    names: link.names,
    values: link.kind,
    target_values: target.distinct_values,
    shared_values: link.overlap.shared_values,
    matched_rows: link.overlap.left_rows,
    orphan_values,
    orphan_rows: unmatched_rows - source.missing_rows,
    orphan_examples: orphans.commonest(
      known.book,
      known.values[link.source],
      known.values[link.target],
      link.overlap.shared_values,
      min(orphan_values, max_orphans),
    ),
    inner_join_rows: link.overlap.join_rows,
    left_join_rows: link.overlap.join_rows + unmatched_rows,
  }
}

table cardinality(is_source_unique: Bool, is_target_unique: Bool) -> Cardinality {
  true  | true  => :one_to_one
  false | true  => :many_to_one
  true  | false => :one_to_many
  false | false => :many_to_many
}

fn warning(known: Catalog, fan_out: FanOut) -> Warning {
  claim result.tells(known, fan_out)

  Warning {
    left: name_of(known.columns[fan_out.left]),
    right: name_of(known.columns[fan_out.right]),
    shared_values: fan_out.overlap.shared_values,
    left_matched_rows: fan_out.overlap.left_rows,
    right_matched_rows: fan_out.overlap.right_rows,
    inner_join_rows: fan_out.overlap.join_rows,
  }
}
