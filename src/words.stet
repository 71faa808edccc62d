// Splits a name into English words, and tells when two spellings mean the same.
import unicode

// These mark a column as an identifier.
pub const key_words: List<Text> = [
  "id", "key", "code", "no", "nr", "num", "number", "ref", "fk", "pk", "sk", "uuid", "guid",
]

pub const key_prefixes: List<Text> = ["id", "fk", "pk"]

const vowels = ascii_set("aeiou")
pub const digits = ascii_set("0123456789")

// Splits at punctuation and at changes of case, into singular words in lower case. A number stays
// with the word before it.
pub fn split_words(name: Str) -> List<Text> {
  var spaced = ""
  chars = name.char_list()
  for at, char in chars {
    if at > 0 and starts_word(chars[at - 1], char, chars.get(at + 1)) { spaced.push(' ') }
    is_part_of_word = char is 'a'..='z' | 'A'..='Z' | '0'..='9' or char.utf8_size() > 1
    spaced.push_char(if is_part_of_word { char } else { ' ' })
  }

  var words = List<Text>()
  for word in spaced.words() {
    if not word[0].is_digit() {
      words.push(singular(unicode.lower(word)))
    } else if not words.is_empty() {
      words[words.size - 1].add(word)
    }
  }

  words
}

fn starts_word(previous: Char, char: Char, next: Char?) -> Bool {
  previous.is_digit() != char.is_digit()
    or (char is 'A'..='Z' and (previous is 'a'..='z' or next is some('a'..='z')))
}

// What a plural may end in once its s is gone, and what both it and its singular then end in.
const plural_forms: List<(Text, Text)> = [
  ("ie", "y"),
  ("sse", "ss"),
  ("xe", "x"),
  ("che", "ch"),
  ("she", "sh"),
  ("use", "u"),
  ("people", "person"),
]

// A word and its plural give the same result, though it isn't always a real word.
pub fn singular(word: Str) -> Text {
  stem = if word.size > 2 and not word.ends_with("ss") { word.trim_suffix("s") } else { word }
  for (form, replacement) in plural_forms {
    if stem.strip_suffix(form) is some(start) { return "{start}{replacement}" }
  }

  stem
}

pub fn without_number(word: Str) -> Str { word.trim_end_chars(digits) }

pub fn ends_with_words(words: [Text], tail: [Text]) -> Bool {
  not tail.is_empty() and words.last_items(tail.size) == tail
}

pub fn is_same_noun(a: Str, b: Str, may_abbreviate: Bool) -> Bool {
  if a.get(0) != b.get(0) { return false }
  a == b or without_number(a) == b or (may_abbreviate and (abbreviates(a, b) or abbreviates(b, a)))
}

// An abbreviation is the start of a word and then some of its consonants, as in cust and dept.
pub fn abbreviates(short: Str, long: Str) -> Bool {
  if short.size is not 3 | 4 or long.size <= short.size or long.find_in(digits) is not none {
    return false
  }

  prefix_size = short.bytes.common_prefix(long).size
  var rest = long.bytes[prefix_size..]
  for letter in short.bytes[prefix_size..] {
    at = rest.find(letter) else return false
    if vowels.has(letter) { return false }
    rest = rest[at + 1..]
  }

  prefix_size > 0
}

// What two columns have in common if they're namesakes, as `Ware House` and `warehouse` are.
pub fn plain_spelling(column_name: Str) -> Text {
  var spelling = ""
  for char in unicode.fold_full(column_name).chars {
    is_punctuation = if char.utf8_size() == 1 {
      char is not 'a'..='z' | '0'..='9'
    } else {
      unicode.category(char).label[0] is 'P' | 'Z'
    }

    if not is_punctuation { spelling.push_char(char) }
  }

  spelling
}

// A tail is some of a name's last words. Only tails up to this long are looked up, since all of
// them would add up to the square of the name's length.
pub const max_tail_size = 8

pub inline fn tail_start(words: [Text]) -> Size { max(words.size - max_tail_size, 0) }
