// Works out from a table's name what the table is about, and what a column could call it.
import ./suffixes
import ./words { digits, split_words, without_number }

// These are about how a table was stored, and not about what's in it.
const storage_words: List<Text> = [
  "tbl", "table", "dim", "fact", "stg", "raw", "dbo", "public", "master", "lookup", "export",
  "dump", "data", "dataset", "archive", "backup", "copy", "old", "csv", "tsv", "psv",
]

// With a number, these name a piece of an export.
const piece_words: List<Text> = ["part", "sheet"]

// Spark calls its pieces part-00000-fe9a-c000 and the like. The letters of that random id would
// pass for words that say something, so `piece_words` isn't enough.
const spark_piece_prefix = "part-0"

// A name is kept in two ways, since neither finds every column that refers to the table.
// - Its topic is what it's about, so that of "crm/dbo.DimCustomers_2024_01" is "customer". That
//   leaves words out, which lets customer_id name it.
// - A whole name leaves no word out, and runs them together, as in "dbodimcustomer". That's for a
//   name whose every word matters, though they look like the usual extras, as in book_copies and
//   reason_codes.
pub data TableName {
  topic: List<Text>,  // If the name says nothing, this is just the file's words.
  says_nothing: Bool,
  whole_names: List<Text>,
}

// If the file's name says nothing, as in "customers/part-00000", its folder's name is used.
pub fn TableName.new(table_name: Str) -> TableName {
  segments = table_name.split('/').list()
  var whole_names = List<Text>()
  for at, segment in reverse segments {
    is_file = at == segments.size - 1
    is_partition = not is_file and segment.has('=')
    if is_partition { continue }
    for spelling in [split_words(segment), undated_words(segment)] {
      _ = whole_names.push_unique(spelling.join(""))
    }

    if topic_of(segment, is_file) is some(topic) {
      return TableName { topic, says_nothing: false, whole_names }
    }
  }

  TableName { topic: undated_words(segments[segments.size - 1]), says_nothing: true, whole_names }
}

// Returns none if this name of a file or a folder says nothing.
fn topic_of(segment: Str, is_file: Bool) -> List<Text>? {
  if segment.starts_with(spark_piece_prefix) { return none }
  words = undated_words(segment)
  meaningful = words.filter(word => not storage_words.has(word))

  // A file that's called tables or datasets is about them.
  is_plural = suffixes.without_suffix(segment, storage_words)
    .trim_end_chars(ascii_set("0123456789_- "))
    .lower_ascii()
    .ends_with("s")
  if is_file and is_plural {
    return if meaningful.is_empty() { copy words.last_items(1) } else { meaningful }
  }

  // A piece's number may not be in its word, as in 0001_part and part-2000.
  has_number = words.size == 1 and segment.find_in(digits) is not none
  says_nothing = meaningful.all(word => {
    stem = without_number(word)
    storage_words.has(stem)
      or (piece_words.has(stem) and not is_plural and (has_number or stem != word))
  })

  if says_nothing { none } else { meaningful }
}

fn undated_words(segment: Str) -> List<Text> { suffixes.undated_words(segment, storage_words) }

// The topics and whole names of all the tables that were given.
pub type TableNames { topics: Set<List<Text>>, whole_names: Set<Text> }

pub fn TableNames.of(names: [Text]) -> TableNames {
  parsed = names.map(name => TableName(name))
  TableNames {
    topics: Set.of(parsed.map(name => name.topic)),
    whole_names: Set.of(parsed.flat_map(name => name.whole_names)),
  }
}

// Whether some table's topic is just this one word.
pub fn TableNames.has_topic(self, noun: Str) -> Bool { @topics.has([copy noun]) }

pub fn TableNames.has_whole_name(self, name: Str) -> Bool { @whole_names.has(name) }
