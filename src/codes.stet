// Gives each distinct value one integer code, which every column shares.
//
// A value's spelling alone decides whether `pages` or `shards` codes it, whatever pattern its
// column was counted by. So equal values always meet.
import parallel
import ./dictionary { Values }
import ./numbers { Counted }
import ./overlap { CodeCounts }
import ./pages { Pages, Series, Stems }
import ./shards { Bag, Book }
import ./tallies { Tally }
import ./uuids { Form, Uuids }

// Codes are 32 bits wide, so that eight of them fit in a vector.
pub const max_values = 1 << 32

pub data TooManyValues {}

pub type Codebook { whole_numbers: Pages, uuids: Book<Uuids>, texts: Book<Values> }

// Appends the value that a code stands for.
pub fn Codebook.spell(self, code: u32, edit out: List<u8>) {
  if code < @whole_numbers.end_code() { return @whole_numbers.spell(code, edit out) }
  if code < @uuids.end_code {
    return @uuids.with_value(code, (owner, index) => owner.form.spell(owner.pairs[index], edit out))
  }

  @texts.with_value(code, (values, index) => out.extend(values.at(index)))
}

// Every code is below `max_codes`, which only tests make smaller.
pub fn assign(
  take tallies: List<Tally>,
  max_codes: Size = max_values,
) -> (Codebook, List<CodeCounts>) {
  value_count = tallies.sum(tally => tally.distinct_values())
  if value_count > max_codes { fail TooManyValues {} }

  stems = Stems.of(tallies.filter_map(tally => tally.whole_numeral().map(numeral => numeral.stem)))
  var all_series = List<Series>(), uuid_bags = List<Bag<Uuids>>(), text_bags = List<Bag<Values>>()
  for parts in take convert_each(tallies, Tally(), (i, take tally) => divide(i, tally, stems)) {
    all_series.push(take parts.series)
    uuid_bags.append(take parts.uuids)
    if parts.texts.values.count() > 0 { text_bags.push(take parts.texts) }
  }

  hashed_count = uuid_bags.sum(bag => bag.values.count()) + text_bags.sum(bag => bag.values.count())
  (whole_numbers, number_codes) = pages.assign(stems, all_series, max_codes - hashed_count)
  (uuids, uuid_codes) = shards.assign(uuid_bags, whole_numbers.end_code())
  (texts, text_codes) = shards.assign(text_bags, uuids.end_code)

  var pieces = List.filled(number_codes.size, List<Counted>())
  for column, counted in take number_codes { pieces[column].push(counted) }
  for (column, counted) in take uuid_codes { pieces[column].push(counted) }
  for (column, counted) in take text_codes { pieces[column].push(counted) }
  (Codebook { whole_numbers, uuids, texts }, convert_each(pieces, [], (_, take own) => joined(own)))
}

fn joined(take pieces: List<Counted>) -> CodeCounts {
  var all = Counted {}
  for piece in take pieces { all = numbers.merge(all, piece) }
  CodeCounts { codes: all.numbers, counts: all.counts }
}

// Maps a list on all cores, and frees each item as soon as it has been used.
inline fn convert_each<T: Owned + Copy, U: Owned>(
  take items: List<T>,
  blank: T,
  convert: pure fn(Int, take T) -> U,
) -> List<U> {
  bounds = List.filled_by(items.size + 1, i => i)
  parallel.map_parts(edit items, bounds, (i, edit part) => convert(i, replace(edit part[0], blank)))
}

// A column's values, by how they're coded.
data Parts { series: Series, uuids: List<Bag<Uuids>>, texts: Bag<Values> }

fn divide(column: Size, take tally: Tally, stems: Stems) -> Parts {
  tally.unpack_measurements()
  var series = Series(), uuids = List<Bag<Uuids>>()
  match take tally.packed {
    :nothing | :stamps(_, _) => {}
    :numerals(numeral, counted) => series = stems.series(numeral, counted)
    :uuids(form, counted) => if not counted.pairs.is_empty() {
      uuids.push(Bag {
        column,
        values: Uuids { form, pairs: counted.pairs },
        counts: counted.counts,
      })
    }
  }

  // A value that didn't fit this column's pattern may fit another's.
  var kept = List<u32>()
  for index, count in tally.counts {
    value = tally.values.at(index)
    if stems.key_of(value) is some(key) {
      series.strays.push((key, count))
    } else if Form.of(value) is some(form) {
      add_uuid(edit uuids, column, form, value, count)
    } else {
      kept.push(u32(index))
    }
  }

  if kept.size < tally.counts.size {
    tally.values.keep(kept)
    tally.counts = kept.map(index => tally.counts[index])
  }

  Parts { series, uuids, texts: Bag { column, values: tally.values, counts: tally.counts } }
}

fn add_uuid(edit bags: List<Bag<Uuids>>, column: Size, form: Form, value: [u8], count: u32) {
  at = bags.find_where(bag => bag.values.form == form) else bags.size
  if at == bags.size {
    bags.push(Bag { column, values: Uuids { form, pairs: [] }, counts: [] })
  }

  bags[at].counts.grow_to(bags[at].values.count(), 1)
  bags[at].counts.push(count)
  bags[at].values.pairs.push(form.read(value) else panic("the value has this form"))
}
