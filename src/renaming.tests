// Generates names for tables and columns, and checks the links and warnings that they give. Most of
// these tests expect a change of name to make no difference.
import server/scenarios { run_command, write_file }
import ./main { real_findings, with_shop }
import ./samples { catalog_of }
import ./search { Findings }

// Columns are positions in the catalog, so the result has no table's name in it.
fn findings_of(files: [(Text, Text)]) -> Findings { search.find(catalog_of(files), false) }

// The last column refers to the first, and has more orphans than not.
fn key_and_reference(key: Str, reference: Str, is_damaged: Bool) -> (Text, Text) {
  (
    "{key},label\n1,a\n{if is_damaged { 1 } else { 4 }},b\n2,c\n3,d\n",
    "id,{reference}\n1,1\n2,1\n3,2\n4,7\n5,8\n6,9\n",
  )
}

// That must be the only link, and be warned of if it multiplies rows.
fn expect_only_reference(found: Findings, is_damaged: Bool) {
  expect found.links.map(link => (link.source, link.target, link.names)) == [(3, 0, :names_table)]
  expect found.fan_outs.size == Int(is_damaged)
}

table Mark   | text: Str {
  underscore | "_"
  dash       | "-"
  space      | " "
  dot        | "."
}

type Width = Int where 1 <= it <= 5

data Number { mark: Mark, value: u16, width: Width }

fn Number.text(self) -> Text { Int(@value).zero_pad(@width) }

table BlankWord | text: Str  | needs_number: Bool {
  nothing       | ""         | true
  plain         | "data"     | false
  export        | "export"   | false
  dump          | "DUMP"     | false
  dataset       | "Dataset"  | false
  two_words     | "raw_data" | false
  sheet         | "Sheet"    | true
  piece         | "part"     | true
  capital_piece | "PART"     | true
}

// A name that says nothing, such as 0000_part_00.
data BlankName { before: Number?, word: BlankWord, after: List<Number>, is_run_together: Bool }

fn BlankName.text(self) -> Text {
  var name = @before.map(number => "{number.text()}{number.mark.text}") else ""
  name.add(@word.text)
  for i, number in @after {
    if i > 0 or not @is_run_together { name.add(number.mark.text) }
    name.add(number.text())
  }

  if @word.needs_number and @before is none and @after.is_empty() { name.add("1") }
  name
}

table Partition | text: Str {
  day           | "dt=2024-01-01"
  year          | "year=2024"
  region        | "region=eu"
  unset         | "shop=__HIVE_DEFAULT_PARTITION__"
}

type BlankFolder = partition(Partition) | named(BlankName)

data BlankPath { folders: List<BlankFolder>, file: BlankName }

fn BlankPath.text(self) -> Text {
  folders = @folders.map(folder => match folder {
    :partition(partition) => "{partition.text}/"
    :named(name) => "{name.text()}/"
  })

  folders.join("") + @file.text()
}

test "a table goes by its folder, whatever says nothing below it" (
  first: BlankPath,
  second: BlankPath?,
  is_damaged: Bool,
) {
  (customers, orders) = key_and_reference("id", "customer_id", is_damaged)
  found = findings_of([
    ("customers/{first.text()}", customers),
    ("orders/{(second else first).text()}", orders),
  ])

  expect_only_reference(found, is_damaged)
}

test "counters aren't linked for their tables' names, if all of those say nothing" (
  first: BlankPath,
  second: BlankPath?,
) {
  counter = "id\n1\n2\n3\n"
  found =
    findings_of([("2023/{first.text()}", counter), ("2024/{(second else first).text()}", counter)])

  expect found == Findings {}
}

table Noun | text: Str {
  book     | "book"
  user     | "user"
  job      | "job"
  ship     | "ship"
  car      | "car"
  customer | "customer"
}

// A # stands for a noun.
table KeyName | text: Str {
  bare        | "id"
  named       | "#_id"
  code        | "#_code"
}

table ReferenceName | text: Str {
  plain             | "#_id"
  camel             | "#Id"
  numbered          | "#_no"
  prefixed          | "old_#_id"
}

type Letter = u8 where 'a' <= it <= 'r'
type Letters = List<Letter> where 1 <= it.size <= 6

// Each table has a key, and a reference to the other.
test "it makes no difference that one table's name starts like another's" (
  noun: Noun,
  rest: Letters,
  keys: [KeyName; 2],
  references: [ReferenceName; 2],
  is_damaged: Bool,
) {
  longer = noun.text + rest.map(letter => "{Char(letter)}").join("") + "t"
  maps = [longer, "widget"].map(other => {
    nouns: List<Text> = [noun.text, other]
    findings_of(List.filled_by(2, i => {
      key = keys[i].text.replace("#", nouns[i])
      reference = references[i].text.replace("#", nouns[1 - i])
      ("{nouns[i]}s", "{key},{reference}\n1,1\n2,1\n{if is_damaged { 1 } else { 4 }},2\n3,3\n")
    }))
  })

  expect maps[0] == maps[1]
  expect maps[0].links.map(link => (link.source, link.target)) == [(1, 2), (3, 0)]
}

// Most of these mean something else to one of the rules for names.
table NameWord | one: Str   | many: Str {
  ordinary     | "reason"   | "reasons"
  code         | "code"     | "codes"
  key          | "key"      | "keys"
  number       | "number"   | "numbers"
  duplicate    | "copy"     | "copies"
  master       | "master"   | "masters"
  facts        | "data"     | "data"
  grid         | "table"    | "tables"
  piece        | "part"     | "parts"
  position     | "record"   | "records"
  hierarchy    | "parent"   | "parents"
  initial      | "t"        | "t"
  ends_in_id   | "asteroid" | "asteroids"
  year         | "tax_2024" | "tax_2024"
}

type Phrase = List<NameWord> where 1 <= it.size <= 3

table Folder | text: Str {
  top        | ""
  below      | "erp/"
}

// A # stands for a table's whole name.
table Spelled | text: Str {
  alone       | "#"
  with_id     | "#_id"
  with_no     | "# No"
  id_first    | "id_#"
}

test "a column that spells out a table's whole name refers to it, whatever its words" (
  phrase: Phrase,
  is_plural: Bool,
  folder: Folder,
  key: KeyName,
  reference: Spelled,
  is_damaged: Bool,
) {
  one = phrase.map(word => word.one).join("_")
  last = phrase[phrase.size - 1]
  name = if is_plural { "{one.trim_suffix(last.one)}{last.many}" } else { one }
  (lookup, orders) =
    key_and_reference(key.text.replace("#", one), reference.text.replace("#", one), is_damaged)
  found = findings_of([("{folder.text}{name}", lookup), ("{folder.text}orders", orders)])
  expect found.links.any(link => (link.source, link.target, link.names) == (3, 0, :names_table))
  expect found.fan_outs.any(join => (join.left, join.right) == (3, 0)) == is_damaged
}

test "a column refers to the table that it spells out, even if its own table's name only adds a word" (
  word: NameWord,
  key: KeyName,
  is_damaged: Bool,
) {
  (books, other) = key_and_reference(key.text.replace("#", "book"), "book_id", is_damaged)
  found = findings_of([("books", books), ("book_{word.many}", other)])
  expect found.links.any(link => (link.source, link.target, link.names) == (3, 0, :names_table))
  expect found.fan_outs.any(join => (join.left, join.right) == (3, 0)) == is_damaged
}

type Year = Int where 1990 <= it <= 2099
type Month = Int where 1 <= it <= 12
type Day = Int where 1 <= it <= 28
type Hour = Int where 0 <= it <= 23
type Minute = Int where 0 <= it <= 59

data Stamp { year: Year, month: Month, day: Day, hour: Hour, minute: Minute, count: u8 }

const month_names: List<Text> = [
  "Jan", "February", "MAR", "apr", "May", "June", "Jul", "Aug", "September", "Oct", "Nov", "DEC",
]

// Returns every style of ending, with what separates it from a name.
fn Stamp.endings(self, mark: Str) -> List<Text> {
  (month, day, named) = (@month.zero_pad(2), @day.zero_pad(2), month_names[@month - 1])
  (hour, minute, quarter) = (@hour.zero_pad(2), @minute.zero_pad(2), @month.ceil_div(3))
  dates: List<Text> = [
    "{@year}{mark}{month}{mark}{day}",
    "{month}{mark}{day}{mark}{@year}",
    "{@day}{mark}{@month}{mark}{@year}",
    "{@year}{month}{day}",
    "{month}{day}{@year}",
    "{day}{month}{@year}",
    "{day}{mark}{named}{mark}{@year}",
    "{named} {@day}, {@year}",
    "{@year}{mark}{named}{mark}{day}",
    "{month}-{day}-{(@year % 100).zero_pad(2)}",
  ]
  times: List<Text> = [
    "",
    "T{hour}-{minute}-00",
    "T{hour}:{minute}:59.123Z",
    "T{hour}{minute}00+0100",
    "_{hour}{minute}",
    "_{hour}_{minute}_00",
    " at {@hour % 12 + 1}.{minute}.00 PM",
    " {hour}h{minute}m UTC",
  ]
  seconds = 30_000_000 * (@year - 1950) + @count
  others: List<Text> = [
    "{day}{month}{@year}{hour}{minute}00",
    "{seconds}",
    "{seconds}{@minute.zero_pad(3)}",
    "{@year}{mark}Q{quarter}",
    "{@year}q{quarter}",
    "Q{quarter}{mark}{@year}",
    "v{@count}",
    "V{@count}.{@day}",
    "({@count})",
  ]
  (dates.flat_map(date => times.map(time => date + time)) + others).map(ending => mark + ending)
}

table Download | stem: Str           | reference: Str {
  plain        | "customers"         | "customer_id"
  prefixed     | "crm/dbo.Customers" | "billing_customer_id"
  short        | "hr"                | "hr_id"
  lookup       | "reason_codes"      | "reason_code"
  plural       | "tables"            | "table_id"
  numbered     | "F0101"             | "f0101_id"
  in_folder    | "customers/data"    | "customer_id"
}

table Afterword | text: Str {
  nothing       | ""
  again         | " (2)"
  version       | "_v3"
}

// There are two exports of the table, which are rivals, and copies of each other.
test "a date, a version or a download's number at the end of a name changes no link" (
  download: Download,
  stamp: Stamp,
  mark: Mark,
  afterword: Afterword,
  style: u8,
  is_damaged: Bool,
) {
  endings = stamp.endings(mark.text)
  (contents, orders) = key_and_reference("id", download.reference, is_damaged)
  maps = ["", endings[style % endings.size] + afterword.text].map(ending => findings_of([
    ("new/{download.stem}{ending}", contents),
    ("old/{download.stem}", contents),
    ("orders", orders),
  ]))

  expect maps[0] == maps[1]
  expect maps[0].links.count(link => link.source == 5 and link.names is :names_table) == 2
}

test "every style of ending leaves a table its links, and can stand for a file's whole name" {
  stamp = Stamp { year: 2024, month: 1, day: 28, hour: 10, minute: 30, count: 2 }
  (customers, orders) = key_and_reference("id", "customer_id", true)
  for ending in stamp.endings(each(Mark.all).text) {
    for name in ["customers{ending}", "customers/{ending[1..]}", "customers{ending}/data"] {
      expect_only_reference(findings_of([(name, customers), ("orders", orders)]), true)
    }
  }
}

table Position | text: Str {
  object_id    | "OBJECTID"
  camel_id     | "ObjectID"
  feature      | "FID"
  ogc          | "ogc_fid"
  serial       | "Sr. No."
  sl           | "sl_no"
  spark        | "_c0"
  unnamed      | "Unnamed: 0"
  index        | "index"
  row          | "row_id"
  row_number   | "ROWNUM"
  record       | "RecordNumber"
  rec          | "rec_no"
  rec_id       | "RecId"
  seq          | "seq_no"
  col          | "col_id"
}

// The last four could be what a position's name is short for.
table Layer | text: Str {
  parks     | "parks"
  resources | "resources"
  sequences | "sequences"
  colors    | "colors"
  rowers    | "rowers"
}

test "counters aren't linked for a position's name, whatever follows it or their tables are" (
  position: Position,
  numbers: List<Number>,
  is_run_together: Bool,
  layer: Layer,
) {
  var column = copy position.text
  for number in numbers {
    column.add(if is_run_together { number.text() } else { number.mark.text + number.text() })
  }

  found = findings_of([(layer.text, "{column}\n1\n2\n3\n4\n"), ("wells", "{column}\n1\n2\n3\n")])
  expect found == Findings {}
}

test "a number beside its table's id refers to a table of that name, and is still no key" {
  found = findings_of([
    ("numbers", "id\n1\n1\n2\n"),
    ("orders", "id,number\n1,1\n2,1\n3,2\n"),
    ("returns", "order_id\n1\n2\n"),
  ])

  expect found.links.map(link => (link.source, link.target)) == [(2, 0), (3, 1)]
  expect found.fan_outs.map(join => (join.left, join.right)) == [(2, 0)]
}

table Word | text: Str {
  id       | "id"
  customer | "customer"
  cust     | "cust"
  order    | "order"
  item     | "item"
  day      | "day"
  parent   | "parent"
}

type Heading = List<Word> where 1 <= it.size <= 3

// With --coincidences, no column's values are dropped.
test "dropping values loses no link or warning, whatever the names" (headers: [[Heading; 4]; 3])
    with scenarios {
  with_shop(() => {
    for i, name in ["customers", "orders", "order_items"] {
      header = headers[i].map(words => words.map(word => word.text).join("_")).join(",")
      write_file("{name}.csv", "{header}\n1,1,1,1.5\n2,2,1,2.5\n3,3,2,3.5\n")
    }

    files = "customers.csv orders.csv order_items.csv"
    expect real_findings(files) == real_findings("{files} --coincidences")
  })
}

table ShortTable | noun: Str | file: Str {
  plural         | "job"     | "jobs"
  singular       | "org"     | "org"
  with_es        | "box"     | "boxes"
  with_ies       | "spy"     | "spies"
  ending_in_s    | "bus"     | "buses"
  decorated      | "app"     | "dbo.DimApps_2024"
  in_folder      | "car"     | "cars/export"
}

// A # stands for the table's noun and `id`.
table Role | text: Str {
  bare     | "#"
  prefixed | "old_#"
  parent   | "parent_#"
  own_id   | "id"
  number   | "number"
  other    | "size"
}

test "three letters and id give the same map with or without an underscore, if they name a table" (
  named: ShortTable,
  headers: [[Role; 3]; 3],
  is_upper: Bool,
) with scenarios {
  with_shop(() => {
    maps = ["_", ""].map(mark => {
      spelled = "{named.noun}{mark}id"
      column = if is_upper { spelled.upper_ascii() } else { spelled }
      for i, name in [named.file, "runs", "notes"] {
        roles = Set.of(headers[i]).keys()
        rows = ["1,1,1", "2,2,1", "3,2,2", "4,{i},3"].map(row => row[..2 * roles.size - 1] + "\n")
        header = roles.map(role => role.text.replace("#", column)).join(",")
        write_file("work/{name}.csv", "{header}\n{rows.join("")}")
      }

      run_command("work --json").stdout.replace(column, "#")
    })

    expect maps[0] == maps[1] and maps[0].contains("runs")
  })
}
