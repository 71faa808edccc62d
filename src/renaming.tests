// Checks that the links and warnings don't depend on what an exporter or a browser called a file.
import ./samples { catalog_of }
import ./search { Findings }

// Columns are positions in the catalog, so the result has no table's name in it.
fn findings_of(files: [(Text, Text)]) -> Findings { search.find(catalog_of(files), false) }

// The last column refers to the first, and has more orphans than not.
fn key_and_reference(key: Str, reference: Str, is_damaged: Bool) -> (Text, Text) {
  (
    "{key},label\n1,a\n{if is_damaged { 1 } else { 4 }},b\n2,c\n3,d\n",
    "id,{reference}\n1,1\n2,1\n3,2\n4,7\n5,8\n6,9\n",
  )
}

// That must be the only link, and be warned of if it multiplies rows.
fn expect_only_reference(found: Findings, is_damaged: Bool) {
  expect found.links.map(link => (link.source, link.target, link.names)) == [(3, 0, :names_table)]
  expect found.fan_outs.size == Int(is_damaged)
}

table Mark   | text: Str {
  underscore | "_"
  dash       | "-"
  space      | " "
  dot        | "."
}

type Width = Int where 1 <= it <= 5

data Number { mark: Mark, value: u16, width: Width }

fn Number.text(self) -> Text { Int(@value).zero_pad(@width) }

table BlankWord | text: Str  | needs_number: Bool {
  nothing       | ""         | true
  plain         | "data"     | false
  export        | "export"   | false
  dump          | "DUMP"     | false
  dataset       | "Dataset"  | false
  two_words     | "raw_data" | false
  sheet         | "Sheet"    | true
  piece         | "part"     | true
  capital_piece | "PART"     | true
}

// A name that says nothing, such as 0000_part_00.
data BlankName { before: Number?, word: BlankWord, after: List<Number>, is_run_together: Bool }

fn BlankName.text(self) -> Text {
  var name = @before.map(number => "{number.text()}{number.mark.text}") else ""
  name.add(@word.text)
  for i, number in @after {
    if i > 0 or not @is_run_together { name.add(number.mark.text) }
    name.add(number.text())
  }

  if @word.needs_number and @before is none and @after.is_empty() { name.add("1") }
  name
}

table Partition | text: Str {
  day           | "dt=2024-01-01"
  year          | "year=2024"
  region        | "region=eu"
  unset         | "shop=__HIVE_DEFAULT_PARTITION__"
}

type BlankFolder = partition(Partition) | named(BlankName)

data BlankPath { folders: List<BlankFolder>, file: BlankName }

fn BlankPath.text(self) -> Text {
  folders = @folders.map(folder => match folder {
    :partition(partition) => "{partition.text}/"
    :named(name) => "{name.text()}/"
  })

  folders.join("") + @file.text()
}

test "a table goes by its folder, whatever says nothing below it" (
  first: BlankPath,
  second: BlankPath?,
  is_damaged: Bool,
) {
  (customers, orders) = key_and_reference("id", "customer_id", is_damaged)
  found = findings_of([
    ("customers/{first.text()}", customers),
    ("orders/{(second else first).text()}", orders),
  ])

  expect_only_reference(found, is_damaged)
}

test "counters aren't linked for their tables' names, if all of those say nothing" (
  first: BlankPath,
  second: BlankPath?,
) {
  counter = "id\n1\n2\n3\n"
  found =
    findings_of([("2023/{first.text()}", counter), ("2024/{(second else first).text()}", counter)])

  expect found == Findings {}
}

table Noun | text: Str {
  book     | "book"
  user     | "user"
  job      | "job"
  ship     | "ship"
  car      | "car"
  customer | "customer"
}

// A # stands for a noun.
table KeyName | text: Str {
  bare        | "id"
  named       | "#_id"
  code        | "#_code"
}

table ReferenceName | text: Str {
  plain             | "#_id"
  camel             | "#Id"
  numbered          | "#_no"
  prefixed          | "old_#_id"
}

type Letter = u8 where 'a' <= it <= 'r'
type Letters = List<Letter> where 1 <= it.size <= 6

// Each table has a key, and a reference to the other.
test "it makes no difference that one table's name starts like another's" (
  noun: Noun,
  rest: Letters,
  keys: [KeyName; 2],
  references: [ReferenceName; 2],
  is_damaged: Bool,
) {
  longer = noun.text + rest.map(letter => "{Char(letter)}").join("") + "t"
  maps = [longer, "widget"].map(other => {
    nouns: List<Text> = [noun.text, other]
    findings_of(List.filled_by(2, i => {
      key = keys[i].text.replace("#", nouns[i])
      reference = references[i].text.replace("#", nouns[1 - i])
      ("{nouns[i]}s", "{key},{reference}\n1,1\n2,1\n{if is_damaged { 1 } else { 4 }},2\n3,3\n")
    }))
  })

  expect maps[0] == maps[1]
  expect maps[0].links.map(link => (link.source, link.target)) == [(1, 2), (3, 0)]
}

// Most of these mean something else to one of the rules for names.
table NameWord | one: Str   | many: Str {
  ordinary     | "reason"   | "reasons"
  code         | "code"     | "codes"
  key          | "key"      | "keys"
  number       | "number"   | "numbers"
  duplicate    | "copy"     | "copies"
  master       | "master"   | "masters"
  facts        | "data"     | "data"
  grid         | "table"    | "tables"
  piece        | "part"     | "parts"
  position     | "record"   | "records"
  hierarchy    | "parent"   | "parents"
  initial      | "t"        | "t"
  ends_in_id   | "asteroid" | "asteroids"
  year         | "tax_2024" | "tax_2024"
}

type Phrase = List<NameWord> where 1 <= it.size <= 3

table Folder | text: Str {
  top        | ""
  below      | "erp/"
}

// A # stands for a table's whole name.
table Spelled | text: Str {
  alone       | "#"
  with_id     | "#_id"
  with_no     | "# No"
  id_first    | "id_#"
}

test "a column that spells out a table's whole name refers to it, whatever its words" (
  phrase: Phrase,
  is_plural: Bool,
  folder: Folder,
  key: KeyName,
  reference: Spelled,
  is_damaged: Bool,
) {
  one = phrase.map(word => word.one).join("_")
  last = phrase[phrase.size - 1]
  name = if is_plural { "{one.trim_suffix(last.one)}{last.many}" } else { one }
  (lookup, orders) =
    key_and_reference(key.text.replace("#", one), reference.text.replace("#", one), is_damaged)
  found = findings_of([("{folder.text}{name}", lookup), ("{folder.text}orders", orders)])
  expect found.links.any(link => (link.source, link.target, link.names) == (3, 0, :names_table))
  expect found.fan_outs.any(join => (join.left, join.right) == (3, 0)) == is_damaged
}

test "even if its own table's name only adds a word to that" (
  word: NameWord,
  key: KeyName,
  is_damaged: Bool,
) {
  (books, other) = key_and_reference(key.text.replace("#", "book"), "book_id", is_damaged)
  found = findings_of([("books", books), ("book_{word.many}", other)])
  expect found.links.any(link => (link.source, link.target, link.names) == (3, 0, :names_table))
  expect found.fan_outs.any(join => (join.left, join.right) == (3, 0)) == is_damaged
}
