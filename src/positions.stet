// Recognizes the names that say nothing of what a column holds, so that two tables which share one
// have nothing in common.
import unicode
import ./words { key_words, without_number }

pub const position_words: List<Text> = [
  "row", "rn", "record", "rec", "index", "idx", "seq", "rank", "unnamed", "col", "column", "field",
]

// Whether it's a bare name, such as `id` or `x`, or a name for a row's position. `subject` is the
// name's words without its key words.
pub fn is_anonymous(column_name: Str, subject: [Text]) -> Bool {
  // A number keeps a key word in the subject, as in row_id_1.
  ends_in_key_word = subject.size >= 2 and key_words.has(without_number(subject[subject.size - 1]))
  subject.all(word => word.size == 1 or is_position_word(word))
    or (ends_in_key_word and subject[..subject.size - 1].all(word => is_position_word(word)))
    or is_exporters_name(column_name)
}

// A key word or a number may be run together with it, as in rownum and col1.
fn is_position_word(word: Str) -> Bool {
  stem = without_number(word)
  position_words.any(
    start => stem.strip_prefix(start) is some(rest) and (rest.is_empty() or key_words.has(rest))
  )
}

// This goes by the spelling, since a name's words don't tell OBJECTID from object_id.
fn is_exporters_name(column_name: Str) -> Bool {
  name = column_name.lower_ascii()
  var spaced = ""
  for char in name.chars {
    spaced.push_char(if unicode.is_letter(char) or unicode.is_digit(char) { char } else { ' ' })
  }

  // Any numbers may follow, as in OBJECTID_12.
  parts = spaced.trim_end_chars(ascii_set("0123456789 ")).words().list()
  if parts is ["c"] {
    return name.starts_with("_c") and name.get(2) is some('0'..='9')
  }

  parts is ["objectid"] | ["fid"] | ["ogc", "fid"] or parts.join("") is "srno" | "slno"
}
