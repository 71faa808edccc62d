// Pairs up the columns of different tables, and lists the sets of pairs that might be a link.
import parallel
import ./catalog { Catalog, Column }
import ./search { Findings }
import ./words { plain_spelling }

// A key's columns are among this many at the start of their table.
const key_span = 4

// Columns of one table, as positions in the catalog.
pub type Columns = List<Size>

// `source` is in its table's order, and `target` in matching order.
pub data Candidate { source: Columns, target: Columns }

// The same pairs, in the other direction.
pub fn Candidate.reversed(self) -> Candidate {
  order = @target.sorted_indexes((a, b) => a < b)
  Candidate { source: order.map(i => @target[i]), target: order.map(i => @source[i]) }
}

// The tables that are named in `piped` take no part.
pub fn find(known: Catalog, found: Findings, piped: Set<Text>) -> List<Candidate> {
  pairing = Pairing.of(known.columns, found)
  var all = parallel.map(pairing.tables, columns => pairing.candidates_for(columns)).flatten()
  all.retain(
    set => not [set.source[0], set.target[0]].any(at => piped.has(known.columns[at].table_name))
  )
  all
}

// A weak pair has small numbers, dates, amounts or flags, and shares only a label.
data Pair { source: Size, target: Size, is_weak: Bool }

type Pairing {
  columns: [Column],
  tables: List<Columns> = [],
  table_of: List<Size> = [],            // each column's position in `tables`
  spellings: List<Text?>,               // none if the column can have no namesake
  spelled: Map<Text, Columns> = Map(),  // the columns that have each spelling, in order
  joined: List<Columns>,                // what the map links each column to, or warns of
}

fn Pairing.of(columns: [Column], found: Findings) -> Pairing {
  var pairing = Pairing {
    columns,
    spellings: parallel.map(columns, column => spelling_of(column)),
    joined: columns.map(_ => []),
  }

  for i, column in columns {
    if i == 0 or columns[i - 1].table_name != column.table_name { pairing.tables.push([]) }
    pairing.tables[pairing.tables.size - 1].push(i)
    pairing.table_of.push(pairing.tables.size - 1)
    if pairing.spellings[i] is some(spelling) {
      pairing.spelled.get_or_insert(spelling, []).push(i)
    }
  }

  for link in found.links {
    if link.verdict.is_reference() { pairing.join(link.source, link.target) }
  }

  for fan_out in found.fan_outs { pairing.join(fan_out.left, fan_out.right) }
  pairing
}

fn spelling_of(column: Column) -> Text? {
  if column.parsed_name.wording.is_anonymous { none } else { plain_spelling(column.name) }
}

fn Pairing.join(edit self, a: Size, b: Size) {
  @joined[a].push(b)
  @joined[b].push(a)
}

// Includes the column itself, unless it can have none.
fn Pairing.namesakes(self, column: Size) -> [Size] {
  spelling = @spellings[column] else return []
  @spelled.get(spelling) else panic("every spelling was listed")
}

fn Pairing.has_namesake_beside(self, column: Size, other: Size) -> Bool {
  namesakes = @namesakes(column)
  at = namesakes.partition_point(namesake => @table_of[namesake] < @table_of[other])
  at < namesakes.size and @table_of[namesakes[at]] == @table_of[other]
}

// Returns the candidates whose target is the table with these columns.
fn Pairing.candidates_for(self, table_columns: [Size]) -> List<Candidate> {
  // Beside a unique column, any other would be spare.
  targets = table_columns.first_items(key_span)
    .filter(column => @columns[column].profile.uniqueness is :has_duplicates)
  if targets.size < 2 { return [] }

  // Thousands of tables may share nothing but labels, so their pairs are never collected.
  var has_strong_pair = List.filled(@tables.size, false), pairs = List<Pair>()
  for target in targets {
    @each_pair(target, pair => if not pair.is_weak {
      has_strong_pair[@table_of[pair.source]] = true
    })
  }

  has_strong_pair[@table_of[targets[0]]] = false
  if not has_strong_pair.has(true) { return [] }
  for target in targets {
    @each_pair(target, pair => if has_strong_pair[@table_of[pair.source]] { pairs.push(pair) })
  }

  pairs.sort_by_int(pair => pair.source)
  pairs.dedup()
  pairs.chunks_by(pair => @table_of[pair.source]).flat_map(of_one_table => sets_of(of_one_table))
}

// Some of the pairs are within the target's own table.
inline fn Pairing.each_pair(self, target: Size, visit: fn(Pair)) {
  for source in @namesakes(target) {
    visit(Pair { source, target, is_weak: are_weak(@columns[source], @columns[target]) })
  }

  for source in @joined[target] {
    if not @has_namesake_beside(source, target) and not @has_namesake_beside(target, source) {
      visit(Pair { source, target, is_weak: false })
    }
  }
}

fn are_weak(source: Column, target: Column) -> Bool {
  (source.profile.kind.needs_names() or target.profile.kind.needs_names())
    and source.parsed_name.shares_only_label(target.parsed_name)
}

// The pairs are in the order of their sources.
fn sets_of(pairs: [Pair]) -> List<Candidate> {
  var sets = List<Candidate>()
  for i, first in pairs {
    for j in i + 1..pairs.size {
      second = pairs[j]
      if second.overlaps(first) { continue }
      add_set([first, second], edit sets)
      for third in pairs[j + 1..] {
        if not third.overlaps(first) and not third.overlaps(second) {
          add_set([first, second, third], edit sets)
        }
      }
    }
  }

  sets
}

fn Pair.overlaps(self, other: Pair) -> Bool { @source == other.source or @target == other.target }

fn add_set(pairs: [Pair], edit sets: List<Candidate>) {
  if pairs.all(pair => pair.is_weak) { return }
  sets.push(Candidate {
    source: pairs.map(pair => pair.source),
    target: pairs.map(pair => pair.target),
  })
}
