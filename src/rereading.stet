// Reads tables a second time, to count the values that several of their columns have together.
import cores
import io
import ./candidates { Columns }
import ./catalog { Catalog }
import ./reading { attempt, read_file }
import ./report { Skipped }
import ./sources { Source }
import ./tables { Dialect, Loader, Unreadable }
import ./tallies { Tally }

// A table's file, as it was when it was first read.
pub data Original { source: Source, stat: io.Stat }

// The tables that couldn't be read as they were the first time, by name.
pub data Lost { tables: Map<Text, Skipped> }

// Reads tables again, each just once, and returns a tally for each list of columns.
pub fn count_combinations(
  originals: Map<Text, Original>,
  dialect: Dialect,
  known: Catalog,
  wanted: [Columns],
) -> List<Tally> {
  var jobs = Map<Text, List<Size>>()
  for i, columns in wanted {
    jobs.get_or_insert(known.columns[columns[0]].table_name, []).push(i)
  }

  order = jobs.entry_list().sorted_by(job => -known.columns[wanted[job.value[0]][0]].profile.rows)
  outcomes = cores.map(order, job => {
    original = originals.get(job.key) else panic("a table from a pipe takes no part")
    combinations = job.value.map(i => wanted[i])
    attempt(original.source, () => original.reread(dialect, known, combinations))
  })

  var tallies = List.filled(wanted.size, Tally()), lost = Map<Text, Skipped>()
  for done, outcome in take outcomes {
    match take outcome {
      :read(own) => for i, tally in take own { tallies[order[done].value[i]] = tally }
      :skipped(skipped) => lost[order[done].key] = skipped
    }
  }

  if not lost.is_empty() { fail Lost { tables: lost } }
  tallies
}

// Rows that have been added since the first reading are left out, so that all counts agree.
fn Original.reread(self, dialect: Dialect, known: Catalog, wanted: [Columns]) -> List<Tally> {
  (first, end) = known.table_around(wanted[0][0])
  var loader = Loader.for_combinations(
    @source.dialect(dialect),
    known.columns[first..end].map(column => column.name),
    wanted.map(columns => columns.map(column => column - first)),
  )
  file = io.open(@source.path)
  contents = {
    read_file(file, @stat.size, edit loader)
    loader.finish()
  } catch Unreadable(_) {
    // It had no fault the first time.
    fail Unreadable.changed
  }

  now = file.stat()
  is_intact = now == @stat or (now.is_same_file(@stat) and now.size > @stat.size)
  if not is_intact or contents.rows != known.columns[first].profile.rows { fail Unreadable.changed }
  contents.tallies
}
