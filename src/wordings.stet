// Takes one column's name apart, and works out which tables it speaks of.
import ./positions
import ./table_names { TableName, TableNames }
import ./words { abbreviates, key_prefixes, key_words, singular, split_words, tail_start }

// These point to another row of the same table.
const self_reference_words: List<Text> = [
  "parent", "manager", "mgr", "supervisor", "boss", "previous", "prev", "next",
]

// What a column's name says, whatever else is in its header.
pub type Wording {
  pub readonly words: List<Text>,
  pub readonly subject: List<Text>,  // `words` without the key words, such as "billing customer"
  pub readonly has_key_word: Bool,
  pub readonly is_self_reference: Bool,
  pub readonly is_anonymous: Bool,  // It's a bare name, or one for a row's position.

  // These go by the tables' topics.
  pub readonly table_topic: List<Text>,
  pub readonly is_table_nameless: Bool,
  pub readonly is_own_key: Bool,      // It's named as its table's key, as customers.customer_id is.
  pub readonly has_exact_noun: Bool,  // A table is called just that, so it's no abbreviation.

  // These go by the tables' whole names.
  pub readonly spelled_tables: List<Text>,  // those of other tables that it spells out
  pub readonly spells_own_table: Bool,
  pub readonly key_to: List<Text>,  // A column that spells out one of these refers to this one.
}
  claim @has_key_word == is_keyed(@words)
  claim @has_key_word or @subject == @words

spec fn is_keyed(words: [Text]) -> Bool {
  words.size > 0 and (key_words.has(words[words.size - 1]) or key_prefixes.has(words[0]))
}

pub fn Wording.new(column_name: Str, owner: TableName, tables: TableNames) -> Wording {
  written = split_words(column_name)
  words = column_words(written, tables)
  var subject = copy words
  while subject.last() is some(word) and key_words.has(word) {
    invariant subject == words or (subject.size < words.size and is_keyed(words))

    _ = subject.pop()
  }

  if subject.first() is some(word) and key_prefixes.has(word) { _ = subject.remove(0) }

  has_key_word = subject.size < words.size
  spelled = spelled_by(tables, written, words)
  own_names = spelled.filter(name => owner.whole_names.has(name))
  var spelled_tables = spelled.filter(name => not owner.whole_names.has(name))
  has_exact_noun =
    not spelled_tables.is_empty() or (subject.last() is some(noun) and tables.has_topic(noun))
  is_abbreviated = has_key_word
    and not has_exact_noun
    and subject is [short]
    and owner.topic is [long]
    and abbreviates(short, long)
  is_own_key = if subject.is_empty() {
    has_key_word
  } else {
    subject == owner.topic or is_abbreviated
  }

  if has_key_word and not is_own_key and own_names.is_empty() {
    spelled_tables.append(spelled_at_end_of(tables, words))
  }

  is_self_reference = subject.any(word => self_reference_words.has(word))
  is_anonymous = positions.is_anonymous(column_name, subject)
  Wording {
    words,
    subject,
    has_key_word,
    is_self_reference,
    is_anonymous,
    table_topic: owner.topic,
    is_table_nameless: owner.says_nothing,
    is_own_key,
    has_exact_noun,
    spelled_tables,
    spells_own_table: not own_names.is_empty(),
    key_to: if is_own_key { owner.whole_names } else { own_names },
  }
}

fn column_words(take words: List<Text>, tables: TableNames) -> List<Text> {
  last = words.pop() else return words

  // A key word may be run together with a noun, as in userid, but "paid" has none.
  stem = last.strip_suffix("uuid")
    else last.strip_suffix("guid")
    else last.strip_suffix("id")
    else last.strip_suffix("key")
  if stem is some(noun) and noun.size >= 4 {
    words.extend([singular(noun), copy last.trim_prefix(noun)])
  } else if last.strip_suffix("id") is some(letters) and has_short_name(tables, letters) {
    words.extend([singular(letters), "id"])
  } else {
    words.push(last)
  }

  // A table's initial, as in o_custkey, says nothing about the column.
  if words.size > 2 and words[0].size == 1 { _ = words.remove(0) }
  words
}

// Returns the whole names that a column has alone or beside key words. It looks at the name as
// `written` too, since its `words` may lack an initial that's part of one, as in t_shirt_id.
fn spelled_by(tables: TableNames, written: [Text], words: [Text]) -> List<Text> {
  has_prefix = words.first() is some(word) and key_prefixes.has(word)
  spelled_before_key_words(tables, written, 1)
    + spelled_before_key_words(tables, words[Int(has_prefix)..], 1)
}

// As in billing_country_code. One word isn't enough, or zip_code would name a table of codes.
fn spelled_at_end_of(tables: TableNames, words: [Text]) -> List<Text> {
  var spelled = List<Text>()
  for start in tail_start(words)..words.size {
    spelled.append(spelled_before_key_words(tables, words[start..], 2))
  }

  spelled
}

fn spelled_before_key_words(tables: TableNames, words: [Text], min_words: Size) -> List<Text> {
  var spelled = List<Text>()
  for last in reverse max(min_words - 1, tail_start(words))..words.size {
    name = words[..last + 1].join("")
    if tables.has_whole_name(name) { spelled.push(name) }
    if not key_words.has(words[last]) { break }
  }

  spelled
}

// Only a table's name tells the three letters in jobid from those in valid. A key word is left out,
// since keyid would become every table's own key, and so lose its links.
fn has_short_name(tables: TableNames, letters: Str) -> Bool {
  letters.char_count() == 3 and not key_words.has(letters) and tables.has_topic(singular(letters))
}
