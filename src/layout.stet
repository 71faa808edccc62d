// Lays the report out for a person to read.
import json
import parallel
import printf
import unicode
import ./evidence { Verdict }
import ./names { Match }
import ./profiles { Kind }
import ./report { ColumnName, Explanation, Parts, Relationship, Report, Warning }

// `named` has the tables that the map was narrowed to, and is empty if it's whole.
pub fn as_text(map: Report, max_warnings: Size, named: Set<Text> = Set()) -> Text {
  var paragraphs: List<Text> = [paragraph([overview(map)])]
  for groups in [map.relationships[..], map.composite_relationships[..]] {
    paragraphs.append(parallel.map(groups, group => paragraph(relationship_lines(group))))
  }

  if paragraphs.size == 1 { paragraphs.push(paragraph(["No links were found."])) }
  for section in [
    titled("Joins that would multiply rows:", warning_lines(map.warnings, max_warnings)),
    titled("Tables with no links:", unlinked_tables(map, named)),
    titled("Skipped:", map.skipped.map(skipped => "{skipped.file}: {skipped.reason}")),
  ] {
    if not section.is_empty() { paragraphs.push(paragraph(section)) }
  }

  paragraphs.join("\n")
}

// Names and values come from the tables, so they mustn't reach a terminal as they are.
fn paragraph(lines: [Text]) -> Text {
  lines.map(line => printf.replace_control_chars(line) + "\n").join("")
}

fn titled(title: Str, lines: [Text]) -> List<Text> {
  var section = lines.map(line => "  {line}")
  if not section.is_empty() { section.insert(0, title) }
  section
}

fn counted(count: Int, noun: Str) -> Text {
  "{count.with_commas()} {noun}{if count == 1 { "" } else { "s" }}"
}

fn label(name: ColumnName) -> Text {
  "{name.table_name}.{listed(name.columns, part => copy part)}"
}

fn listed(parts: Parts, spell: fn(Str) -> Text) -> Text {
  match parts {
    :one(part) => spell(part)
    :several(all) => "({all.map(part => spell(part)).join(", ")})"
  }
}

fn overview(map: Report) -> Text {
  columns = map.tables.sum(summary => summary.columns.size)
  rows = map.tables.sum(summary => summary.rows)
  "{counted(map.tables.size, "table")}, {counted(columns, "column")}, {counted(rows, "row")}"
}

fn relationship_lines(group: Relationship) -> List<Text> {
  var heading = "{label(group.source)}: {counted(group.rows, "row")}"
  if group.missing_rows > 0 {
    heading.add(", {group.missing_rows.with_commas()} with no value")
  }

  if group.is_ambiguous { heading.add(", AMBIGUOUS") }

  var lines: List<Text> = [heading]
  for shown in group.explanations {
    score = if shown.score is some(points) { " score {points}," } else { "" }
    lines.push(
      "  -> {label(shown.target)}: {verdict_text(shown.verdict)},{score} {shown.cardinality.text}"
    )
    for detail in details(group, shown) { lines.push("       {detail}") }
  }

  lines
}

fn details(group: Relationship, shown: Explanation) -> List<Text> {
  found = "{shown.shared_values.with_commas()} of {counted(group.distinct_values, "value")}"
  var lines: List<Text> = [
    "overlap:  {found} found among the target's {shown.target_values.with_commas()}",
    "join:     {counted(shown.inner_join_rows, "row")} inner, {shown.left_join_rows.with_commas()} left",
  ]

  if shown.names is some(names) and shown.values is some(kind) {
    lines.insert(1, "evidence: {names_text(names)}, and the values are {kind_text(kind)}")
  }

  if shown.orphan_values > 0 { lines.push("orphans:  {orphans_text(shown)}") }
  if shown.inner_join_rows > shown.matched_rows {
    matched = counted(shown.matched_rows, "matching row")
    lines.push("WARNING:  the join turns {matched} into {shown.inner_join_rows.with_commas()}")
  }

  lines
}

fn orphans_text(shown: Explanation) -> Text {
  total = "{counted(shown.orphan_values, "value")} in {counted(shown.orphan_rows, "row")}"
  var examples = shown.orphan_examples.map(
    orphan => "{listed(orphan.values, part => json.quote(part))} ({orphan.rows.with_commas()})"
  )
  if examples.is_empty() { return total }
  if examples.size < shown.orphan_values { examples.push("...") }
  "{total}: {examples.join(", ")}"
}

fn warning_lines(warnings: [Warning], limit: Size) -> List<Text> {
  if warnings.is_empty() { return [] }
  var rows: List<List<Text>> = [["column", "matching rows", "joined to", "matching rows", "result"]]
  for warning in warnings.first_items(limit) {
    rows.push([
      label(warning.left),
      warning.left_matched_rows.with_commas(),
      label(warning.right),
      warning.right_matched_rows.with_commas(),
      warning.inner_join_rows.with_commas(),
    ])
  }

  aligned = unicode.format_table(rows, [:left, :right, :left, :right, :right])
  var lines = List<Text>()
  for row, line in aligned.lines() {
    lines.push(line)
    if row == 0 { continue }
    for join in warnings[row - 1].instead {
      lines.push("  instead: {label(join.source)} -> {label(join.target)}")
    }
  }

  if warnings.size > limit {
    lines.push(
      "and {(warnings.size - limit).with_commas()} more, which --warnings {warnings.size} shows"
    )
  }

  lines
}

fn unlinked_tables(map: Report, named: Set<Text>) -> List<Text> {
  var linked = Set<Text>()
  for groups in [map.relationships[..], map.composite_relationships[..]] {
    for group in groups {
      for shown in group.explanations {
        if shown.verdict.is_reference() {
          linked.extend([group.source.table_name, shown.target.table_name])
        }
      }
    }
  }

  map.tables
    .map(summary => summary.name)
    .filter(name => not linked.has(name) and (named.is_empty() or named.has(name)))
}

table verdict_text(verdict: Verdict) -> Str {
  :likely       => "likely"
  :possible     => "possible"
  :not_unique   => "NOT A UNIQUE KEY"
  :coincidence  => "coincidence"
  :many_to_many => "no key"
  :unrelated    => "unrelated"
}

table names_text(names: Match) -> Str {
  :names_table => "it names the table"
  :same_key    => "they share a key's name"
  :similar     => "the names are related"
  :same_label  => "they share only a label"
  :unrelated   => "the names say nothing"
}

table kind_text(kind: Kind) -> Str {
  :small_numbers => "small numbers"
  :measurements  => "dates, amounts or flags"
  :sequence      => "a run of numbers"
  :identifiers   => "distinctive"
}
