// Judges whether two columns' names suggest that one refers to the other.
import ./table_names { TableName, TableNames }
import ./wordings { Wording }
import ./words { ends_with_words, is_same_noun }

pub type Match =
  | names_table  // orders.customer_id and customers.id
  | same_key     // orders.sku and products.sku
  | similar      // orders.cust_no and customers.id
  | same_label   // orders.quantity and returns.quantity
  | unrelated    // orders.id and customers.id

pub fn Match.suggests_link(self) -> Bool { self is :names_table | :same_key | :similar }

// Beside a table's own id, these are often just a detail, such as a house number.
const number_words: List<Text> = ["number", "num", "no", "nr", "code"]

// A column's name in its header, taken apart once so that it's quick to compare with every other.
pub type Name {
  pub readonly wording: Wording,
  pub readonly is_first: Bool,
  table_has_id: Bool,
  has_plainer_key: Bool,  // Beside book_copies.id, book_id isn't what book_copy_id refers to.
}

pub fn parse_header(table_name: Str, column_names: [Text], tables: TableNames) -> List<Name> {
  owner = TableName(table_name)
  wordings = column_names.map(column_name => Wording(column_name, owner, tables))
  table_has_id = wordings.any(wording => is_own_id(wording))
  has_plain_key = wordings.any(wording => is_plain_key(wording))
  var header = List<Name>()
  for i, wording in take wordings {
    has_plainer_key =
      has_plain_key and not wording.spells_own_table and not wording.subject.is_empty()
    header.push(Name { wording, is_first: i == 0, table_has_id, has_plainer_key })
  }

  header
}

fn is_own_id(column: Wording) -> Bool {
  (column.is_own_key or column.spells_own_table) and column.words.has("id")
}

// It's called just `id`, or has its table's whole name and a key word.
fn is_plain_key(column: Wording) -> Bool {
  column.words == ["id"] or (column.spells_own_table and column.has_key_word)
}

// Whether the column was plainly meant to identify its table's rows.
pub fn Name.is_primary(self) -> Bool { @wording.is_own_key and @is_first }

pub fn Name.is_number_beside_id(self) -> Bool {
  @table_has_id and @wording.words is [word] and number_words.has(word)
}

pub fn Name.ends_in_id(self) -> Bool {
  @wording.words.last() is some(word) and word.ends_with("id")
}

// Whether a column's sharing this name with `target`, its namesake, suggests no link.
pub fn Name.shares_only_label(self, target: Name) -> Bool {
  has_key_word = @wording.has_key_word or target.wording.has_key_word
  not (has_key_word or target.is_first or target.wording.is_own_key)
}

pub fn compare(source: Name, target: Name, is_same_table: Bool) -> Match {
  from = source.wording
  to = target.wording

  // `TableName` says why a table can be named in two ways.
  if source.spells_table_of(target) or names_topic_of(from, to) { return :names_table }
  if from.is_own_key and to.is_own_key {
    return if is_copy_of(from, to) and not is_same_table { :similar } else { :unrelated }
  }

  if from.words == to.words and not from.is_anonymous {
    // A table's own key is what others refer to, so sharing its name doesn't make it a reference.
    is_key = (to.has_key_word or target.is_first) and not from.is_own_key
    return if is_key { :same_key } else { :same_label }
  }

  if from.is_own_key { return :unrelated }
  is_hierarchy = is_same_table and from.is_self_reference and (to.is_own_key or target.is_first)
  if is_hierarchy or resembles(from, to) { :similar } else { :unrelated }
}

// Whether it spells out the whole name of the table that `target` identifies. That's plain enough
// to count even if it also looks like its own table's key, as customer_data.customer_id does.
pub fn Name.spells_table_of(self, target: Name) -> Bool {
  @wording.spelled_tables.any(name => target.wording.key_to.has(name))
    and not target.has_plainer_key
}

// Whether `source` speaks of the topic of the table that `target` identifies.
fn names_topic_of(source: Wording, target: Wording) -> Bool {
  if source.is_own_key or not target.is_own_key or source.subject.is_empty() { return false }
  if source.subject == target.table_topic { return true }

  // The key's name may be short for its table's, but rec_no says nothing of resources.
  if source.subject == target.subject and not source.is_anonymous { return true }

  // billing_customer_id names customers, but total_customers doesn't.
  source.has_key_word and ends_with_words(source.subject, target.table_topic)
}

// Whether it's the same column in another export of the same table.
fn is_copy_of(source: Wording, target: Wording) -> Bool {
  source.words == target.words
    and source.table_topic == target.table_topic
    and not (source.is_table_nameless or target.is_table_nameless)
}

fn resembles(source: Wording, target: Wording) -> Bool {
  // As in customer_email and customers.email.
  if ends_with_words(source.words, target.words) {
    start = source.words[..source.words.size - target.words.size]
    if ends_with_words(start, target.table_topic) { return true }
  }

  if not source.has_key_word or not (target.has_key_word or target.is_own_key) { return false }
  noun = source.subject.last() else return false
  other = (if target.is_own_key { target.table_topic.last() } else { target.subject.last() })
    else return false
  are_two_tables = source.has_exact_noun and (target.is_own_key or target.has_exact_noun)
  is_same_noun(noun, other, may_abbreviate: not are_two_tables) and not source.is_anonymous
}
