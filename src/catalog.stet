// Everything that's known about each column, before any two are compared.
import ./codes { Codebook }
import ./mentions { Mentions }
import ./names { Match, Name }
import ./overlap { CodeCounts }
import ./profiles { Profile }
import ./table_names { TableNames }
import ./tables { Table }
import ./tallies { Tally }

// The search reads every pair of these, so the bulky values are kept apart from them.
pub data Column { table_name: Text, name: Text, parsed_name: Name, profile: Profile }

// What the names suggest about whether this column refers to `target`.
pub fn Column.match_with(self, target: Column) -> Match {
  // An id never refers to a house number, so orders.address_id doesn't to addresses.number.
  if target.is_like_house_number() and @parsed_name.ends_in_id() { return :unrelated }

  // Nor does a house number refer to an id, unless it names that table, as code does codes.
  if @is_like_house_number() and target.parsed_name.ends_in_id() {
    return if @parsed_name.spells_table_of(target.parsed_name) { :names_table } else { :unrelated }
  }

  names.compare(@parsed_name, target.parsed_name, @table_name == target.table_name)
}

// Whether it's named like its table's key, but is plainly just a detail beside the real one.
fn Column.is_like_house_number(self) -> Bool {
  @profile.kind is :small_numbers
    and not @profile.is_nearly_unique()
    and @parsed_name.is_number_beside_id()
}

pub data Catalog { columns: List<Column>, values: List<CodeCounts>, book: Codebook }
  where columns.size == values.size,
    every i in 0..columns.size { is_profile_of(columns[i].profile, values[i]) }

// A profile is made before its values are coded, so this catches a coding that loses a value or
// gives two the same code. A column that has dropped its values has no codes.
pub fn is_profile_of(profile: Profile, values: CodeCounts) -> Bool {
  values.codes.size() == 0
    or (values.codes.size() == profile.distinct_values
      and values.counts.any(count => count > 1) == (profile.uniqueness is :has_duplicates))
}

// A table's columns, and their values.
pub type NamedTable { columns: List<Column>, tallies: List<Tally> }
  where columns.size == tallies.size

// `title` is what the table's topic is told from, if that isn't its name.
pub fn NamedTable.new(
  table_name: Str,
  take contents: Table,
  all_tables: TableNames = TableNames.of([]),
  title: Str? = none,
) -> NamedTable {
  parsed_names = names.parse_header(title else table_name, contents.names, all_tables)
  columns = List.filled_by(contents.names.size, index => Column {
    table_name,
    name: contents.names[index],
    parsed_name: parsed_names[index],
    profile: Profile.of(contents.tallies[index], contents.rows),
  })

  NamedTable { columns, tallies: contents.tallies }
}

// Frees the values of the columns that could only ever be coincidences, as most amounts and times
// could. `mentions` must have every column of every table.
pub fn NamedTable.forget_unlinkable(edit self, mentions: Mentions) {
  claim identical(@columns, old @columns)
  claim every index, column in @columns {
    identical(@tallies[index], (old @tallies)[index])
      or (column.profile.kind.needs_names() and not mentions.may_link(column.parsed_name))
  }

  for index, column in @columns {
    if column.profile.kind.needs_names() and not mentions.may_link(column.parsed_name) {
      @tallies[index] = Tally()
    }
  }
}

// No two tables may have the same name.
pub fn Catalog.of(take named_tables: List<NamedTable>) -> Catalog {
  var columns = List<Column>(), tallies = List<Tally>()
  for named in take named_tables {
    columns.append(take named.columns)
    tallies.append(take named.tallies)
  }

  (book, values) = codes.assign(tallies)
  Catalog { columns, values, book }
}

// Returns where the columns of this one's table start and end.
pub fn Catalog.table_around(self, column: Size) -> (Size, Size) {
  name = @columns[column].table_name
  before = @columns[..column].find_last_where(other => other.table_name != name) else -1
  after = @columns[column..].find_where(other => other.table_name != name)
  (before + 1, after.map(offset => column + offset) else @columns.size)
}

pub fn Catalog.without(take self, table_name: Str) -> Catalog {
  var columns = List<Column>(), kept = List<CodeCounts>()
  for i, values in take @values {
    if @columns[i].table_name == table_name { continue }
    columns.push(@columns[i])
    kept.push(values)
  }

  Catalog { columns, values: kept, book: take @book }
}
