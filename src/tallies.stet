// A column's distinct values and their counts.
import ./dictionary { Values }
import ./numbers { Counted }
import ./numerals { Numeral }

// The values that fit the column's pattern, which are kept as numbers and not as text.
pub type Packed = nothing | numerals(Numeral, Counted)

// `counts[i]` rows hold `values.at(i)`. No value is both there and in `packed`. The table's other
// rows have a missing value.
pub data Tally { values: Values, counts: List<u32>, packed: Packed = :nothing }

pub fn Tally.new() -> Tally { Tally { values: Values(), counts: [] } }

pub fn Tally.distinct_values(self) -> Size { @counts.size + @packed.distinct_values() }

fn Packed.distinct_values(self) -> Size {
  match self {
    :nothing => 0
    :numerals(_, counted) => counted.numbers.size
  }
}

// The counts of some of the values, including all that were seen more than once.
pub fn Packed.counts(self) -> [u32] {
  match self {
    :nothing => []
    :numerals(_, counted) => counted.counts
  }
}

// Returns the pattern of the packed values, if they're whole numbers.
pub fn Tally.whole_numeral(self) -> Numeral? {
  if @packed is :numerals(numeral, _) and numeral.decimals == 0 { numeral } else { none }
}

// Moves the packed values in with the others.
pub fn Tally.unpack(edit self) {
  match replace(edit @packed, :nothing) {
    :nothing => {}
    :numerals(numeral, counted) => for i, number in counted.numbers {
      @values.push(numeral.spell(number))
      @counts.push(counted.count_at(i))
    }
  }
}
