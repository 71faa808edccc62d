// Everything that's known about each column, before any two are compared.
import parallel
import ./codes { Codebook }
import ./names { Name }
import ./overlap { CodeCounts }
import ./profiles { Profile }
import ./tables { Table }
import ./tallies { Tally }

pub data NamedTable { name: Text, contents: Table }

// The search reads every pair of these, so the bulky values are kept apart from them.
pub data Column { table_name: Text, name: Text, parsed_name: Name, profile: Profile }

pub data Catalog { columns: List<Column>, values: List<CodeCounts>, book: Codebook }
  where columns.size == values.size

// No two tables may have the same name.
pub fn Catalog.of(take named_tables: List<NamedTable>) -> Catalog {
  var columns = List<Column>(), tallies = List<Tally>()
  for named in take named_tables {
    NamedTable { name: table_name, contents } = take named
    column_profiles = parallel.map(contents.tallies, tally => Profile.of(tally, contents.rows))
    for index, name in contents.names {
      parsed_name = Name(table_name, name, index == 0)
      columns.push(Column { table_name, name, parsed_name, profile: column_profiles[index] })
    }

    tallies.append(take contents.tallies)
  }

  (book, values) = codes.assign(tallies)
  Catalog { columns, values, book }
}
