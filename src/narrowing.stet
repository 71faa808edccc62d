// Narrows the whole map to the part that's about some of its tables.
import ./report { Relationship, Report, Warning }

// A heading is kept or left out whole, since one key would look like a column's only explanation if
// its rivals were hidden.
pub fn narrow(edit map: Report, named: Set<Text>) {
  map.relationships.retain(group => has_link_with(group, named))
  map.composite_relationships.retain(group => has_link_with(group, named))
  map.warnings.retain(warning => has_side_in(warning, named))
}

fn has_link_with(group: Relationship, named: Set<Text>) -> Bool {
  named.has(group.source.table_name)
    or group.explanations.any(shown => named.has(shown.target.table_name))
}

fn has_side_in(warning: Warning, named: Set<Text>) -> Bool {
  named.has(warning.left.table_name) or named.has(warning.right.table_name)
}
