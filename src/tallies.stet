// A column's distinct values and their counts.
import ./dictionary { Values }
import ./numbers { Counted }
import ./numerals { Numeral }
import ./pairs { CountedPairs }
import ./stamps { CountedWords, Stamp }
import ./uuids { Form }

// The values that fit the column's pattern, which are kept as numbers and not as text.
pub type Packed =
  | nothing
  | numerals(Numeral, Counted)
  | stamps(Stamp, CountedWords)
  | uuids(Form, CountedPairs)

// `counts[i]` rows hold `values.at(i)`. No value is both there and in `packed`. The table's other
// rows have a missing value.
pub data Tally { values: Values, counts: List<u32>, packed: Packed = :nothing }

pub fn Tally.new() -> Tally { Tally { values: Values(), counts: [] } }

pub fn Tally.distinct_values(self) -> Size { @counts.size + @packed.distinct_values() }

fn Packed.distinct_values(self) -> Size {
  match self {
    :nothing => 0
    :numerals(_, counted) => counted.numbers.size()
    :stamps(_, counted) => counted.singles.size + counted.others.size
    :uuids(_, counted) => counted.pairs.size
  }
}

// The counts of some of the values, including all that were seen more than once.
pub fn Packed.counts(self) -> [u32] {
  match self {
    :nothing => []
    :numerals(_, counted) => counted.counts
    :stamps(_, counted) => counted.counts
    :uuids(_, counted) => counted.counts
  }
}

// Returns the pattern of the packed values, if they're whole numbers.
pub fn Tally.whole_numeral(self) -> Numeral? {
  if @packed is :numerals(numeral, _) and numeral.decimals == 0 { numeral } else { none }
}

// Moves packed amounts and times in with the other values, since they have no quicker way to be
// coded. They're seldom kept that long.
pub fn Tally.unpack_measurements(edit self) {
  if @packed is :uuids(_, _) or @whole_numeral() is not none { return }
  match replace(edit @packed, :nothing) {
    :nothing | :uuids(_, _) => {}
    :numerals(numeral, counted) => {
      for i in 0..counted.numbers.size() {
        @push(numeral.spell(counted.numbers.at(i)), counted.count_at(i))
      }
    }
    :stamps(stamp, counted) => {
      for word in counted.singles { @push(stamp.spell(word), 1) }
      for i, word in counted.others { @push(stamp.spell(word), counted.counts[i]) }
    }
  }
}

// The value has to be a new one.
pub fn Tally.push(edit self, value: [u8], count: u32) {
  @values.push(value)
  @counts.push(count)
}
