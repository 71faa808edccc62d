// Narrows the whole map to the part that's about some of its tables.
import printf
import ./report { ColumnName, Relationship, Report, Warning }

pub data UnknownTables { names: List<Text> }

// Returns the tables that these names stand for. The text map replaces a name's control characters
// and invalid bytes, so that spelling will do as well as the file's own.
pub fn tables_called(map: Report, names: [Text]) -> Set<Text> {
  wanted = Set.of(names)
  var named = Set<Text>(), matched = Set<Text>()
  for summary in map.tables {
    for spelling in [copy summary.name, printf.replace_control_chars(summary.name)] {
      if not wanted.has(spelling) { continue }
      named.add(summary.name)
      matched.add(spelling)
    }
  }

  unknown = wanted.keys().filter(name => not matched.has(name))
  if not unknown.is_empty() { fail UnknownTables { names: unknown } }
  named
}

spec fn is_about(group: Relationship, named: Set<Text>) -> Bool {
  any shown in group.explanations {
    named.has(group.source.table_name) or named.has(shown.target.table_name)
  }
}

// A heading is kept or left out whole, since one key would look like a column's only explanation if
// its rivals were hidden.
pub fn narrow(edit map: Report, named: Set<Text>) {
  // Every link from or to a named table is kept as it was, with all of its rivals and in order, and
  // no other heading is.
  claim map.relationships == (old map.relationships).filter(group => is_about(group, named))
  claim map.composite_relationships
    == (old map.composite_relationships).filter(group => is_about(group, named))

  // So is every warning about one, and none is made up.
  claim every warning in old map.warnings {
    if named.has(warning.left.table_name) or named.has(warning.right.table_name) {
      map.warnings.has(warning)
    }
  }

  claim every warning in map.warnings { (old map.warnings).has(warning) }

  // No link that's left multiplies rows and has lost its warning.
  claim every group in map.relationships + map.composite_relationships {
    every shown in group.explanations {
      every warning in old map.warnings {
        if shown.inner_join_rows > shown.matched_rows
            and ((warning.left == group.source and warning.right == shown.target)
              or (warning.left == shown.target and warning.right == group.source)) {
          map.warnings.has(warning)
        }
      }
    }
  }

  claim map.tables == old map.tables and map.skipped == old map.skipped

  map.relationships.retain(group => has_link_with(group, named))
  map.composite_relationships.retain(group => has_link_with(group, named))

  // A rival may join two other tables, and mustn't lose its warning. That may be either way round.
  risky = multiplying_joins(map.relationships).union(multiplying_joins(map.composite_relationships))
  map.warnings.retain(warning => {
    has_side_in(warning, named)
      or risky.has(Join(warning.left, warning.right))
      or risky.has(Join(warning.right, warning.left))
  })
}

fn has_link_with(group: Relationship, named: Set<Text>) -> Bool {
  claim result == is_about(group, named)

  is_from_named = named.has(group.source.table_name)
  group.explanations.any(shown => is_from_named or named.has(shown.target.table_name))
}

fn has_side_in(warning: Warning, named: Set<Text>) -> Bool {
  named.has(warning.left.table_name) or named.has(warning.right.table_name)
}

// The pairs of columns are sorted, since a key's reverse may list them in another order.
data Join { from_table: Text, to_table: Text, pairs: List<(Text, Text)> }

fn Join.new(from: ColumnName, to: ColumnName) -> Join {
  (sources, targets) = (from.columns.list(), to.columns.list())
  pairs = List.filled_by(sources.size, i => (sources[i], targets[i]))
  Join { from_table: from.table_name, to_table: to.table_name, pairs: pairs.sorted() }
}

fn multiplying_joins(groups: [Relationship]) -> Set<Join> {
  claim every group in groups {
    every shown in group.explanations {
      if shown.inner_join_rows > shown.matched_rows { result.has(Join(group.source, shown.target)) }
    }
  }

  var joins = Set<Join>()
  for group in groups {
    for shown in group.explanations {
      if shown.inner_join_rows > shown.matched_rows { joins.add(Join(group.source, shown.target)) }
    }
  }

  joins
}
