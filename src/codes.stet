// Gives each distinct value one integer code, which every column shares.
import ./dictionary { Values }
import ./overlap { CodeCounts }
import ./shards { Bag, Book }
import ./tallies { Tally }

// Codes are 32 bits wide, so that eight of them fit in a vector.
pub const max_values = 1 << 32

pub data TooManyValues {}

pub type Codebook { texts: Book<Values> }

// Appends the value that a code stands for.
pub fn Codebook.spell(self, code: u32, edit out: List<u8>) {
  @texts.with_value(code, (values, index) => out.extend(values.at(index)))
}

pub fn Codebook.value(self, code: u32) -> List<u8> {
  var value = List<u8>()
  @spell(code, edit value)
  value
}

pub fn assign(take tallies: List<Tally>) -> (Codebook, List<CodeCounts>) {
  value_count = tallies.sum(tally => tally.distinct_values())
  if value_count > max_values { fail TooManyValues {} }

  tallies.parallel_each((_, edit tally) => tally.unpack())
  var bags = List<Bag<Values>>(), columns = List<CodeCounts>()
  for tally in take tallies {
    bags.push(Bag { values: tally.values, counts: tally.counts })
  }

  (texts, coded) = shards.assign(bags, 0)
  for counted in take coded {
    columns.push(CodeCounts { codes: counted.numbers, counts: counted.counts })
  }

  (Codebook { texts }, columns)
}
