// Judges whether two columns' names suggest that one refers to the other.
import ./positions
import ./table_names { TableName, TableNames }
import ./words {
  abbreviates, ends_with_words, is_same_noun, key_prefixes, key_words, singular, split_words,
  tail_start,
}

pub type Match =
  | names_table  // orders.customer_id and customers.id
  | same_key     // orders.sku and products.sku
  | similar      // orders.cust_no and customers.id
  | same_label   // orders.quantity and returns.quantity
  | unrelated    // orders.id and customers.id

pub fn Match.suggests_link(self) -> Bool { self is :names_table | :same_key | :similar }

// Beside a table's own id, these are often just a detail, such as a house number.
const number_words: List<Text> = ["number", "num", "no", "nr", "code"]

// These point to another row of the same table.
const self_reference_words: List<Text> = [
  "parent", "manager", "mgr", "supervisor", "boss", "previous", "prev", "next",
]

// A column's name, taken apart once so that it's quick to compare with every other.
pub type Name {
  pub readonly table_topic: List<Text>,
  is_table_nameless: Bool,
  pub readonly words: List<Text>,
  pub readonly subject: List<Text>,  // `words` without the key words, such as "billing customer"
  pub readonly has_key_word: Bool,
  pub readonly is_first: Bool,
  // It's named as its own table's identifier, as customers.customer_id is.
  pub readonly is_own_key: Bool,
  names_a_table: Bool,  // If so, its noun is neither short nor long for another table's.
  // the whole names of the other tables that it spells out
  pub readonly spelled_tables: List<Text>,
  spells_own_table: Bool,
  // A column that spells out one of these whole names refers to this one.
  pub readonly key_to: List<Text>,
  pub readonly is_self_reference: Bool,
  pub readonly is_anonymous: Bool,  // It's a bare name, or one for a row's position.
  table_has_id: Bool = false,
}
  claim @has_key_word == is_keyed(@words)
  claim @has_key_word or @subject == @words

spec fn is_keyed(words: [Text]) -> Bool {
  words.size > 0 and (key_words.has(words[words.size - 1]) or key_prefixes.has(words[0]))
}

fn Name.in_table(owner: TableName, column_name: Str, is_first: Bool, tables: TableNames) -> Name {
  words = column_words(column_name, tables)
  var subject = copy words
  while subject.last() is some(word) and key_words.has(word) {
    invariant subject == words or (subject.size < words.size and is_keyed(words))

    _ = subject.pop()
  }

  if subject.first() is some(word) and key_prefixes.has(word) { _ = subject.remove(0) }

  has_key_word = subject.size < words.size
  spelled = spelled_by(tables, column_name, words)
  own_names = spelled.filter(name => owner.whole_names.has(name))
  var spelled_tables = spelled.filter(name => not owner.whole_names.has(name))
  names_a_table =
    not spelled_tables.is_empty() or (subject.last() is some(noun) and tables.has_topic(noun))
  is_abbreviated = has_key_word
    and not names_a_table
    and subject is [short]
    and owner.topic is [long]
    and abbreviates(short, long)
  is_own_key = if subject.is_empty() {
    has_key_word
  } else {
    subject == owner.topic or is_abbreviated
  }

  if has_key_word and not is_own_key and own_names.is_empty() {
    spelled_tables.append(spelled_at_end_of(tables, words))
  }

  is_self_reference = subject.any(word => self_reference_words.has(word))
  Name {
    table_topic: owner.topic,
    is_table_nameless: owner.says_nothing,
    words,
    subject,
    has_key_word,
    is_first,
    is_own_key,
    names_a_table,
    spelled_tables,
    spells_own_table: not own_names.is_empty(),
    key_to: if is_own_key { owner.whole_names } else { own_names },
    is_self_reference,
    is_anonymous: positions.is_anonymous(column_name, subject),
  }
}

pub fn parse_header(table_name: Str, column_names: [Text], tables: TableNames) -> List<Name> {
  owner = TableName(table_name)
  var header =
    List.filled_by(column_names.size, i => Name.in_table(owner, column_names[i], i == 0, tables))
  table_has_id =
    header.any(name => (name.is_own_key or name.spells_own_table) and name.words.has("id"))
  has_plain_key =
    header.any(name => name.words == ["id"] or (name.spells_own_table and name.has_key_word))
  for edit name in header {
    name.table_has_id = table_has_id

    // Beside book_copies.id, book_id isn't what book_copy_id refers to.
    if has_plain_key and not name.spells_own_table and not name.subject.is_empty() {
      name.key_to.clear()
    }
  }

  header
}

// Whether the column was plainly meant to identify its table's rows.
pub fn Name.is_primary(self) -> Bool { @is_own_key and @is_first }

pub fn Name.is_number_beside_id(self) -> Bool {
  @table_has_id and @words is [word] and number_words.has(word)
}

pub fn Name.ends_in_id(self) -> Bool { @words.last() is some(word) and word.ends_with("id") }

// Whether it spells out the whole name of the table that `target` identifies.
pub fn Name.spells_table_of(self, target: Name) -> Bool {
  @spelled_tables.any(name => target.key_to.has(name))
}

pub fn compare(source: Name, target: Name, is_same_table: Bool) -> Match {
  if source.spells_table_of(target) { return :names_table }
  if source.is_own_key and target.is_own_key {
    return if source.is_copy_of(target) and not is_same_table { :similar } else { :unrelated }
  }

  if target.is_own_key and source.names_table_of(target) { return :names_table }
  if source.words == target.words and not source.is_anonymous {
    // A table's own key is what others refer to, so sharing its name doesn't make it a reference.
    is_key = (target.has_key_word or target.is_first) and not source.is_own_key
    return if is_key { :same_key } else { :same_label }
  }

  if source.is_own_key { return :unrelated }
  is_hierarchy =
    is_same_table and source.is_self_reference and (target.is_own_key or target.is_first)
  if is_hierarchy or source.resembles(target) { :similar } else { :unrelated }
}

// Whether a column's sharing this name with `target`, its namesake, suggests no link.
pub fn Name.shares_only_label(self, target: Name) -> Bool {
  not (@has_key_word or target.has_key_word or target.is_first or target.is_own_key)
}

// Whether this is the same column in another export of the same table.
fn Name.is_copy_of(self, target: Name) -> Bool {
  @words == target.words
    and @table_topic == target.table_topic
    and not (@is_table_nameless or target.is_table_nameless)
}

fn Name.names_table_of(self, target: Name) -> Bool {
  if @subject.is_empty() { return false }
  if @subject == target.table_topic { return true }

  // The key's name may be short for its table's, but rec_no says nothing of resources.
  if @subject == target.subject and not @is_anonymous { return true }

  // billing_customer_id names customers, but total_customers doesn't.
  @has_key_word and ends_with_words(@subject, target.table_topic)
}

fn Name.resembles(self, target: Name) -> Bool {
  // As in customer_email and customers.email.
  if ends_with_words(@words, target.words)
      and ends_with_words(@words[..@words.size - target.words.size], target.table_topic) {
    return true
  }

  if not @has_key_word or not (target.has_key_word or target.is_own_key) { return false }
  noun = @subject.last() else return false
  other = (if target.is_own_key { target.table_topic.last() } else { target.subject.last() })
    else return false
  are_two_tables = @names_a_table and (target.is_own_key or target.names_a_table)
  is_same_noun(noun, other, may_abbreviate: not are_two_tables) and not @is_anonymous
}

fn column_words(column_name: Str, tables: TableNames) -> List<Text> {
  var words = split_words(column_name)
  last = words.pop() else return words

  // A key word may be run together with its subject, as in userid, but "paid" has none.
  stem = last.strip_suffix("uuid")
    else last.strip_suffix("guid")
    else last.strip_suffix("id")
    else last.strip_suffix("key")
  if stem is some(subject) and subject.size >= 4 {
    words.extend([singular(subject), copy last.trim_prefix(subject)])
  } else if last.strip_suffix("id") is some(letters) and has_short_name(tables, letters) {
    words.extend([singular(letters), "id"])
  } else {
    words.push(last)
  }

  // A table's initial, as in o_custkey, says nothing about the column.
  if words.size > 2 and words[0].size == 1 { _ = words.remove(0) }
  words
}

// Returns the whole names that a column has alone or beside key words. Its `words` may lack an
// initial that's part of one, as in t_shirt_id.
fn spelled_by(tables: TableNames, column_name: Str, words: [Text]) -> List<Text> {
  has_prefix = words.first() is some(word) and key_prefixes.has(word)
  spelled_before_key_words(tables, split_words(column_name), 1)
    + spelled_before_key_words(tables, words[Int(has_prefix)..], 1)
}

// As in billing_country_code. One word isn't enough, or zip_code would name a table of codes.
fn spelled_at_end_of(tables: TableNames, words: [Text]) -> List<Text> {
  var spelled = List<Text>()
  for start in tail_start(words)..words.size {
    spelled.append(spelled_before_key_words(tables, words[start..], 2))
  }

  spelled
}

fn spelled_before_key_words(tables: TableNames, words: [Text], min_words: Size) -> List<Text> {
  var spelled = List<Text>()
  for last in reverse max(min_words - 1, tail_start(words))..words.size {
    name = words[..last + 1].join("")
    if tables.has_whole_name(name) { spelled.push(name) }
    if not key_words.has(words[last]) { break }
  }

  spelled
}

// Only a table's name tells the three letters in jobid from those in valid. A key word is left out,
// since keyid would become every table's own key, and so lose its links.
fn has_short_name(tables: TableNames, letters: Str) -> Bool {
  letters.char_count() == 3 and not key_words.has(letters) and tables.has_topic(singular(letters))
}
