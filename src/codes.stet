// Gives each distinct value one integer code, which every column shares.
//
// A value's spelling alone decides whether `pages` or `shards` codes it, whatever pattern its
// column was counted by. So equal values always meet.
import parallel
import ./dictionary { Values }
import ./numbers { Counted }
import ./overlap { CodeCounts }
import ./pages { Pages, Series, Stems }
import ./shards { Bag, Book }
import ./tallies { Tally }

// Codes are 32 bits wide, so that eight of them fit in a vector.
pub const max_values = 1 << 32

pub data TooManyValues {}

pub type Codebook { whole_numbers: Pages, texts: Book<Values> }

// Appends the value that a code stands for.
pub fn Codebook.spell(self, code: u32, edit out: List<u8>) {
  if code < @whole_numbers.end_code() { return @whole_numbers.spell(code, edit out) }
  @texts.with_value(code, (values, index) => out.extend(values.at(index)))
}

pub fn Codebook.value(self, code: u32) -> List<u8> {
  var value = List<u8>()
  @spell(code, edit value)
  value
}

pub fn assign(take tallies: List<Tally>) -> (Codebook, List<CodeCounts>) {
  value_count = tallies.sum(tally => tally.distinct_values())
  if value_count > max_values { fail TooManyValues {} }

  stems = Stems.of(tallies.filter_map(tally => tally.whole_numeral().map(numeral => numeral.stem)))
  var all_series = List<Series>(), bags = List<Bag<Values>>()
  for parts in take convert_each(tallies, Tally(), (_, take tally) => divide(tally, stems)) {
    all_series.push(take parts.series)
    bags.push(take parts.texts)
  }

  spare_codes = max_values - bags.sum(bag => bag.values.count())
  (whole_numbers, number_codes) = pages.assign(stems, all_series, spare_codes)
  (texts, text_codes) = shards.assign(bags, whole_numbers.end_code())
  columns = convert_each(number_codes, Counted {}, (i, take first) => {
    all = numbers.merge(first, text_codes[i])
    CodeCounts { codes: all.numbers, counts: all.counts }
  })

  (Codebook { whole_numbers, texts }, columns)
}

// Maps a list on all cores, and frees each item as soon as it has been used.
inline fn convert_each<T: Owned + Copy, U: Owned>(
  take items: List<T>,
  blank: T,
  convert: pure fn(Int, take T) -> U,
) -> List<U> {
  bounds = List.filled_by(items.size + 1, i => i)
  parallel.map_parts(edit items, bounds, (i, edit part) => convert(i, replace(edit part[0], blank)))
}

// A column's values, by how they're coded.
data Parts { series: Series, texts: Bag<Values> }

fn divide(take tally: Tally, stems: Stems) -> Parts {
  var series = Series()
  if tally.whole_numeral() is none { tally.unpack() }
  if take tally.packed is :numerals(numeral, counted) { series = stems.series(numeral, counted) }

  var kept = List<u32>()
  for index, count in tally.counts {
    if stems.key_of(tally.values.at(index)) is some(key) {
      series.strays.push((key, count))
    } else {
      kept.push(u32(index))
    }
  }

  texts = if kept.size == tally.counts.size {
    Bag { values: tally.values, counts: tally.counts }
  } else {
    Bag { values: tally.values.picked(kept), counts: kept.map(index => tally.counts[index]) }
  }

  Parts { series, texts }
}
