// The relationship map, as plain data. Its JSON is the output of --json.
import json { Json }
import parallel
import ./catalog { Catalog, Column }
import ./evidence { Verdict }
import ./names { Match }
import ./orphans { Orphan }
import ./profiles { Kind }
import ./search { FanOut, Findings, Link }

pub data Report {
  tables: List<TableSummary>,
  relationships: List<Relationship>,
  warnings: List<Warning>,
  skipped: List<Skipped>,
}

pub Report is Json
pub TableSummary is Json
pub Relationship is Json
pub Warning is Json
pub Skipped is Json

pub data TableSummary { name: Text, rows: Int, columns: List<ColumnSummary> }
pub data ColumnSummary { name: Text, distinct_values: Int, missing_rows: Int, is_unique: Bool }
pub data Skipped { file: Text, reason: Text }
pub data ColumnName { table_name: Text, column: Text }

pub ColumnName is Json { table_name as "table" }

// A column, and everything that it may refer to, best first.
pub data Relationship {
  source: ColumnName,
  rows: Int,
  distinct_values: Int,
  missing_rows: Int,
  is_ambiguous: Bool,
  explanations: List<Explanation>,
}

pub table Cardinality | text: Str {
  one_to_one          | "one to one"
  many_to_one         | "many to one"
  one_to_many         | "one to many"
  many_to_many        | "many to many"
}

pub data Explanation {
  target: ColumnName,
  verdict: Verdict,
  score: Int,
  cardinality: Cardinality,
  names: Match,
  values: Kind,
  target_values: Int,
  shared_values: Int,
  matched_rows: Int,
  orphan_values: Int,
  orphan_rows: Int,
  orphan_examples: List<Orphan>,
  inner_join_rows: Int,
  left_join_rows: Int,
}

pub data Warning {
  left: ColumnName,
  right: ColumnName,
  shared_values: Int,
  left_matched_rows: Int,
  right_matched_rows: Int,
  inner_join_rows: Int,
}

pub fn Report.of(
  known: Catalog,
  found: Findings,
  take skipped: List<Skipped>,
  max_orphans: Size,
) -> Report {
  links_by_source = found.links.chunks_by(link => link.source)
  Report {
    tables: known.columns
      .chunks_by(column => column.table_name[..])
      .map(columns => summarize(columns)),
    relationships: parallel.map(links_by_source, links => relationship(known, links, max_orphans)),
    warnings: parallel.map(found.fan_outs, fan_out => warning(known, fan_out)),
    skipped,
  }
}

fn name_of(column: Column) -> ColumnName {
  ColumnName { table_name: column.table_name, column: column.name }
}

fn summarize(columns: [Column]) -> TableSummary {
  require not columns.is_empty()

  TableSummary {
    name: columns[0].table_name,
    rows: columns[0].profile.rows,
    columns: columns.map(column => ColumnSummary {
      name: column.name,
      distinct_values: column.profile.distinct_values,
      missing_rows: column.profile.missing_rows,
      is_unique: column.profile.is_unique(),
    }),
  }
}

fn relationship(known: Catalog, links: [Link], max_orphans: Size) -> Relationship {
  require not links.is_empty()

  source = known.columns[links[0].source]
  Relationship {
    source: name_of(source),
    rows: source.profile.rows,
    distinct_values: source.profile.distinct_values,
    missing_rows: source.profile.missing_rows,
    is_ambiguous: search.is_ambiguous(links),
    explanations: links.map(link => explanation(known, link, max_orphans)),
  }
}

fn explanation(known: Catalog, link: Link, max_orphans: Size) -> Explanation {
  source = known.columns[link.source].profile
  target = known.columns[link.target].profile
  orphan_values = source.distinct_values - link.overlap.shared_values
  unmatched_rows = source.rows - link.overlap.left_rows
  Explanation {
    target: name_of(known.columns[link.target]),
    verdict: link.verdict,
    score: link.score,
    cardinality: cardinality(source.is_unique(), target.is_unique()),
    names: link.names,
    values: link.kind,
    target_values: target.distinct_values,
    shared_values: link.overlap.shared_values,
    matched_rows: link.overlap.left_rows,
    orphan_values,
    orphan_rows: unmatched_rows - source.missing_rows,
    orphan_examples: orphans.commonest(
      known.book,
      known.values[link.source],
      known.values[link.target],
      link.overlap.shared_values,
      min(orphan_values, max_orphans),
    ),
    inner_join_rows: link.overlap.join_rows,
    left_join_rows: link.overlap.join_rows + unmatched_rows,
  }
}

table cardinality(is_source_unique: Bool, is_target_unique: Bool) -> Cardinality {
  true  | true  => :one_to_one
  false | true  => :many_to_one
  true  | false => :one_to_many
  false | false => :many_to_many
}

fn warning(known: Catalog, fan_out: FanOut) -> Warning {
  Warning {
    left: name_of(known.columns[fan_out.left]),
    right: name_of(known.columns[fan_out.right]),
    shared_values: fan_out.overlap.shared_values,
    left_matched_rows: fan_out.overlap.left_rows,
    right_matched_rows: fan_out.overlap.right_rows,
    inner_join_rows: fan_out.overlap.join_rows,
  }
}
