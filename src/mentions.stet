// Collects what every column is called, to tell which columns no name could link.
import ./names { Name, compare }
import ./words { max_tail_size, tail_start }

// Keeping only a tail can only make two names look more alike.
type Tail = List<Text> where it.size <= max_tail_size

fn full_tail(name: Name) -> Tail {
  full_name = name.table_topic + name.words
  copy full_name[tail_start(full_name)..]
}

// What a set of columns could be known by, or could be calling another column.
pub type Mentions {
  keys: Set<List<Text>> = Set(),  // of the columns that may be their tables' keys
  full_names: Set<Tail> = Set(),  // a table's words, and then its column's
  tails: Set<Tail> = Set(),       // the last few of a column's words
}

pub fn Mentions.new() -> Mentions { Mentions {} }

pub spec fn Mentions.includes(self, name: Name) -> Bool {
  (if name.is_own_key { @keys.has(name.table_topic) and @keys.has(name.subject) })
    and (if name.is_first { @keys.has(name.words) })
    and @full_names.has(full_tail(name))
    and every start in tail_start(name.words)..name.words.size { @tails.has(name.words[start..]) }
}

pub fn Mentions.add(edit self, name: Name) {
  claim @includes(name)
  claim every other: Name {
    if (old self).includes(other) { @includes(other) }
  }

  if name.is_own_key { @keys.extend([name.table_topic, name.subject]) }
  if name.is_first { _ = @keys.add(name.words) }
  _ = @full_names.add(full_tail(name))
  for start in tail_start(name.words)..name.words.size { _ = @tails.add(copy name.words[start..]) }
}

pub spec fn are_strangers(a: Name, b: Name, is_same_table: Bool) -> Bool {
  compare(a, b, is_same_table) is :same_label | :unrelated
    and compare(b, a, is_same_table) is :same_label | :unrelated
}

pub fn Mentions.may_link(self, name: Name) -> Bool {
  // A name is ruled out only if `compare` suggests no link with any that was added, in either
  // direction. So a new rule there isn't proved until this allows for it.
  claim every other: Name {
    every is_same_table: Bool {
      if not result and @includes(other) { are_strangers(name, other, is_same_table) }
    }
  }

  name.has_key_word
    or name.is_first
    or name.is_own_key
    or name.is_self_reference
    or not name.spelled_tables.is_empty()
    or not name.key_to.is_empty()
    or @keys.has(name.words)
    or @tails.has(full_tail(name))
    or @has_full_name_in_tail(name.words)
}

fn Mentions.has_full_name_in_tail(self, words: [Text]) -> Bool {
  claim result == any start in tail_start(words)..words.size { @full_names.has(words[start..]) }

  for start in tail_start(words)..words.size {
    if @full_names.has(copy words[start..]) { return true }
  }

  false
}
