// Collects what every column is called, to tell which columns no name could link.
import ./names { Name, compare }
import ./wordings { Wording }
import ./words { max_tail_size, tail_start }

// Leaving out the earlier words can only make two names look more alike.
type Tail = List<Text> where it.size <= max_tail_size

fn full_tail(wording: Wording) -> Tail {
  full_name = wording.table_topic + wording.words
  copy full_name[tail_start(full_name)..]
}

// What a set of columns could be known by, or could be calling another column.
pub type Mentions {
  keys: Set<List<Text>> = Set(),  // of the columns that may be their tables' keys
  full_names: Set<Tail> = Set(),  // a table's topic, and then its column's words
  tails: Set<Tail> = Set(),       // the last few of a column's words
}

pub fn Mentions.new() -> Mentions { Mentions {} }

pub spec fn Mentions.includes(self, name: Name) -> Bool {
  wording = name.wording
  (if wording.is_own_key {
    @keys.has(wording.table_topic) and @keys.has(wording.subject)
  })
    and (if name.is_first { @keys.has(wording.words) })
    and @full_names.has(full_tail(wording))
    and every start in tail_start(wording.words)..wording.words.size {
      @tails.has(wording.words[start..])
    }
}

pub fn Mentions.add(edit self, name: Name) {
  claim @includes(name)
  claim every other: Name {
    if (old self).includes(other) { @includes(other) }
  }

  wording = name.wording
  if wording.is_own_key { @keys.extend([wording.table_topic, wording.subject]) }
  if name.is_first { _ = @keys.add(wording.words) }
  _ = @full_names.add(full_tail(wording))
  for start in tail_start(wording.words)..wording.words.size {
    _ = @tails.add(copy wording.words[start..])
  }
}

pub spec fn are_strangers(a: Name, b: Name, is_same_table: Bool) -> Bool {
  compare(a, b, is_same_table) is :same_label | :unrelated
    and compare(b, a, is_same_table) is :same_label | :unrelated
}

pub fn Mentions.may_link(self, name: Name) -> Bool {
  // A name is ruled out only if `compare` suggests no link with any that was added, in either
  // direction. So a new rule there isn't proved until this allows for it.
  claim every other: Name {
    every is_same_table: Bool {
      if not result and @includes(other) { are_strangers(name, other, is_same_table) }
    }
  }

  wording = name.wording
  wording.has_key_word
    or name.is_first
    or wording.is_own_key
    or wording.is_self_reference
    or not wording.spelled_tables.is_empty()
    or not wording.key_to.is_empty()
    or @keys.has(wording.words)
    or @tails.has(full_tail(wording))
    or @has_full_name_in_tail(wording.words)
}

fn Mentions.has_full_name_in_tail(self, words: [Text]) -> Bool {
  claim result == any start in tail_start(words)..words.size { @full_names.has(words[start..]) }

  for start in tail_start(words)..words.size {
    if @full_names.has(copy words[start..]) { return true }
  }

  false
}
