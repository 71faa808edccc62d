// The report's JSON. It has `column` and `value` for one part, and `columns` and `values` for
// several.
part of report

pub Report is Json
pub TableSummary is Json
pub Relationship is Json
pub Warning is Json
pub Skipped is Json

pub data ColumnNameJson { table_name: Text, column: Text? = none, columns: List<Text>? = none }
pub data OrphanExampleJson { value: Text? = none, values: List<Text>? = none, rows: Int }

pub ColumnNameJson is Json { table_name as "table" }

pub ColumnName is StandIn {
  fn stand_in(self) -> ColumnNameJson {
    match @columns {
      :one(column) => ColumnNameJson { table_name: @table_name, column }
      :several(columns) => ColumnNameJson { table_name: @table_name, columns }
    }
  }

  fn from_stand_in(take name: ColumnNameJson) -> ColumnName? {
    ColumnName { table_name: name.table_name, columns: try parts_from(name.column, name.columns) }
  }
}

pub OrphanExample is StandIn {
  fn stand_in(self) -> OrphanExampleJson {
    match @values {
      :one(value) => OrphanExampleJson { value, rows: @rows }
      :several(values) => OrphanExampleJson { values, rows: @rows }
    }
  }

  fn from_stand_in(take orphan: OrphanExampleJson) -> OrphanExample? {
    OrphanExample { values: try parts_from(orphan.value, orphan.values), rows: orphan.rows }
  }
}

// Returns none unless just one of the two fields is there.
fn parts_from(one: Text?, several: List<Text>?) -> Parts? {
  match (one, several) {
    (some(part), none) => :one(part)
    (none, some(parts)) => :several(parts)
    else => none
  }
}
