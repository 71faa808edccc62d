// Codes whole numbers, such as 17, 00017 and INV-0017, by arithmetic.
//
// Each such value has a key, made of its stem, its padding and its number. Keys are divided into
// pages, and the pages that any column uses are laid end to end to give the codes. So a column's
// rising numbers become rising codes, with no hashing or sorting.
part proofs/pages

import parallel
import sorted/numbers as vector_sorts
import ./numbers { Counted, times_in }
import ./numerals { Numeral }
import ./rising { Run, rises }

const usual_page_bits = 12

// From the top, a key has a stem's position, then a padded width or `unpadded`, then the number.
const stem_shift = 32
const width_shift = 27
const unpadded = numerals.max_digits + 1

// Only the stems of the columns' own patterns are coded here.
pub type Stems { positions: Map<List<u8>, Int>, spelled: List<List<u8>> }
  claim every stem, position in @positions { @spelled.get(position) == stem }

// The value that a key stands for.
spec fn Stems.spelling(self, key: u64) -> [u8] {
  width = Int(u32.wrap(key) >> width_shift)
  stem = @spelled.get(Int(key >> stem_shift)) else return []
  stem + zero_padded(key & ((1 << width_shift) - 1), if width == unpadded { 1 } else { width })
}

pub fn Stems.of(take stems: List<List<u8>>) -> Stems {
  spelled = Set.of(stems).keys()
  Stems { positions: Map.of_pairs(List.filled_by(spelled.size, i => (spelled[i], i))), spelled }
}

// Returns none unless the value is a whole number after one of the stems.
pub fn Stems.key_of(self, value: [u8]) -> u64? {
  // So values that are spelled differently never get the same key.
  claim if result is some(key) { @spelling(key) == value }

  // A value gets the key that it would have in a column that packs it.
  claim every numeral: Numeral {
    every number in 0..100_000_000 {
      if numeral.decimals == 0
          and value == numeral.spelling(number)
          and @positions.get(numeral.stem) is some(position) {
        result is some(key) and key == plain_key(position, numeral.min_digits, number)
      }
    }
  }

  (stem, min_digits) = try numerals.split_whole(value)
  position = try @positions.get(stem)
  number = u32(try value[stem.size..].parse_digits(10))
  key = key_for(position, min_digits, number)
  key
}

spec fn plain_key(stem: Int, min_digits: Int, number: Int) -> Int {
  width = if decimal(number).size < min_digits { min_digits } else { unpadded }
  stem * (1 << stem_shift) + width * (1 << width_shift) + number
}

// A number that fills its width has no padding to show, so 100 is the same beside 099 or 99.
inline fn key_for(stem: Int, min_digits: Int, number: u32) -> u64 {
  claim if number < 100_000_000 and 1 <= min_digits <= numerals.max_digits {
    result == plain_key(stem, min_digits, number)
  } by {
    numerals.padded_size(number, min_digits)
  }

  width = if number < 10.pow(min_digits - 1) and min_digits > 1 { min_digits } else { unpadded }
  (u64(stem) << stem_shift) | (u64(width) << width_shift) | number
}

// A column's whole numbers: those that fit its pattern, and the keys and counts of any others.
pub type Series {
  stem: Int = 0,
  min_digits: Int = 1,
  counted: Counted = Counted {},
  pub strays: List<(u64, u32)> = [],
}

spec fn Series.key(self, number: Int) -> Int { plain_key(@stem, @min_digits, number) }

// What counting has to have made of the column.
spec fn Series.is_sound(self) -> Bool {
  0 <= @stem < 1 << 31
    and 1 <= @min_digits <= numerals.max_digits
    and @counted.is_rising()
    and (every stray in @strays { stray.0 < 1 << 63 })
    and (every number in @counted.numbers.numbers() { number < 100_000_000 })
    and every j in 0..@strays.size {
      every i in 0..j { @strays[i].0 != @strays[j].0 }
    }
}

spec fn Series.rows_with(self, key: Int) -> Int {
  numbers = @counted.numbers.numbers()
  range_list(0, numbers.size)
      .sum(at => if @key(numbers[at]) == key { Int(@counted.counts.get(at) else 1) } else { 0 })
    + @strays.sum(stray => if stray.0 == key { Int(stray.1) } else { 0 })
}

// Whether each of its values is in one of these pages.
spec fn Series.fits(self, pages: [u64], page_bits: Int) -> Bool {
  (every number in @counted.numbers.numbers() { has_page(pages, page_bits, @key(number)) })
    and every stray in @strays { has_page(pages, page_bits, stray.0) }
}

spec fn has_page(pages: [u64], page_bits: Int, key: Int) -> Bool {
  any page in pages { page == page_number(key, page_bits) }
}

pub fn Series.new() -> Series { Series {} }

pub fn Stems.series(self, numeral: Numeral, take counted: Counted) -> Series {
  stem = @positions.get(numeral.stem) else panic("every column's stem was listed")
  Series { stem, min_digits: numeral.min_digits, counted }
}

// Returns a number's key, and the first number after it that isn't in the same page.
inline fn Series.page_of(self, number: u32, page_bits: Int) -> (u64, u32) {
  claim if number < 100_000_000
      and 1 <= @min_digits <= numerals.max_digits
      and is_page_size(page_bits) {
    result.0 == @key(number) and result.1 > number and @stays_in_page(number, result.1, page_bits)
  } by {
    page_is_whole(self, number, result.1, page_bits)
  }

  page_end = ((number >> page_bits) + 1) << page_bits
  padding_end = u32(10.pow(@min_digits - 1))
  end = if number < padding_end { min(page_end, padding_end) } else { page_end }
  (key_for(@stem, @min_digits, number), end)
}

fn Series.pages(self, page_bits: Int) -> List<u64> {
  claim if @is_sound() and is_page_size(page_bits) { @fits(result, page_bits) }

  var pages = @strays.map(((key, _)) => key >> page_bits), from: Size = 0
  while from < @counted.numbers.size() {
    invariant if @is_sound() and is_page_size(page_bits) {
      (every stray in @strays { has_page(pages, page_bits, stray.0) })
        and every at in 0..min(from, @counted.numbers.size()) {
          has_page(pages, page_bits, @key(@counted.numbers.numbers()[at]))
        }
    }

    (key, limit) = @page_of(@counted.numbers.at(from), page_bits)
    pages.push(key >> page_bits)
    from = @counted.numbers.position_of(from, limit)
  }

  pages
}

// `used` has the pages in rising order.
pub type Pages { stems: Stems, page_bits: Int, used: List<u64> }
  claim is_page_size(@page_bits) and are_rising(@used)

// The key that a code stands for.
spec fn Pages.key_at(self, code: Int) -> Int {
  Int(@used.get(page_number(code, @page_bits)) else 0) * page_size(@page_bits)
    + place_in_page(code, @page_bits)
}

// Different codes stand for different keys.
pub proof fn keys_rise_with_codes(pages: Pages, a: Int, b: Int) {
  require 0 <= a < pages.code_count(), 0 <= b < pages.code_count()
  claim (a < b) == (pages.key_at(a) < pages.key_at(b))
}

spec fn Pages.code_count(self) -> Int { @used.size * page_size(@page_bits) }

// Whether each code has the rows of the key that it stands for, and every key has a code.
spec fn Pages.has_coded(self, series: Series, coded: Counted) -> Bool {
  series.fits(@used, @page_bits) and coded.is_rising() and every code: u32 {
    coded.times_seen(code) == if code < @code_count() { series.rows_with(@key_at(code)) } else { 0 }
  }
}

pub fn Pages.end_code(self) -> Size {
  claim result == @code_count()

  @used.size << @page_bits
}

// Appends the value that a code stands for.
pub fn Pages.spell(self, code: u32, edit out: List<u8>) {
  claim out == old out + @stems.spelling(u64.wrap(@key_at(code)))

  key = (@used[code >> @page_bits] << @page_bits) | (code & ((u32(1) << @page_bits) - 1))
  prove key == @key_at(code) by { cases @page_bits }
  width = Int(u32.wrap(key) >> width_shift)
  out.extend(@stems.spelled[Int(key >> stem_shift)])
  numerals.add_digits(
    u32(key & ((1 << width_shift) - 1)),
    if width == unpadded { 1 } else { width },
    edit out,
  )
}

// Returns each column's codes, which are below `max_codes`. That can't be less than the number of
// values. Pages are made smaller if the numbers are too thinly spread to fit.
pub fn assign(
  take stems: Stems,
  take columns: List<Series>,
  max_codes: Size,
) -> (Pages, List<Counted>) {
  claim identical(result.0.stems, old stems)
  claim result.0.code_count() <= max_codes and result.1.size == old columns.size
  claim every at, series in old columns {
    if series.is_sound() and max_codes <= 1 << 32 { result.0.has_coded(series, result.1[at]) }
  }

  var page_bits = usual_page_bits, used = pages_of(columns, page_bits)
  while used.size << page_bits > max_codes {
    invariant is_page_size(page_bits) or page_bits < 0
    invariant are_rising(used)
    invariant every series in columns {
      if series.is_sound() and page_bits >= 0 { series.fits(used, page_bits) }
    }

    page_bits -= 4
    used = pages_of(columns, page_bits)
  }

  pages = Pages { stems, page_bits, used }
  columns.parallel_each((_, edit series) => pages.recode(edit series))
  var coded = List<Counted>()
  for series in take columns { coded.push(take series.counted) }
  (pages, coded)
}

fn pages_of(columns: [Series], page_bits: Int) -> List<u64> {
  claim are_rising(result)
  claim every series in columns {
    if series.is_sound() and is_page_size(page_bits) { series.fits(result, page_bits) }
  }

  own_pages = parallel.map(columns, series => series.pages(page_bits))
  var used = own_pages.flatten()
  vector_sorts.sort_u64s(edit used)
  used.dedup()
  prove every own in own_pages {
    every page in own { used.has(page) }
  }

  used
}

fn Pages.code_of(self, key: u64) -> u32 {
  claim if has_page(@used, @page_bits, key) { result == @code_for(key) }

  page = @used.partition_point(other => other < key >> @page_bits)
  u32(page << @page_bits) | (u32.wrap(key) & ((u32(1) << @page_bits) - 1))
}

// Replaces the series' numbers with the codes of all its values.
fn Pages.recode(self, edit series: Series) {
  claim if (old series).is_sound()
      and (old series).fits(@used, @page_bits)
      and @code_count() <= 1 << 32 {
    @has_coded(old series, series.counted)
  }

  spec before = series
  @recode_numbers(edit series)
  spec packed = series.counted
  if series.strays.is_empty() {
    proof coded_rows(self, before, packed, series.strays, Counted {})
    return
  }

  series.strays.sort_by_int(((key, _)) => Int(key))
  strays = Counted {
    numbers: :listed(series.strays.map(((key, _)) => @code_of(key))),
    counts: series.strays.map(((_, count)) => count),
  }

  proof coded_rows(self, before, packed, series.strays, strays)
  series.counted = numbers.merge(replace(edit series.counted, Counted {}), strays)
}

simd fn Pages.recode_numbers(self, edit series: Series) {
  claim series.strays == old series.strays and series.counted.counts == old series.counted.counts
  claim if (old series).is_sound() and (old series).fits(@used, @page_bits) {
    @are_codes_of(old series, series.counted.numbers.numbers())
  }

  if series.counted.numbers is :run(run) and series.strays.is_empty() {
    first = @code_of(key_for(series.stem, series.min_digits, run.first))
    last = @code_of(key_for(series.stem, series.min_digits, run.last()))
    if last - first == run.size - 1 {
      proof run_stays_whole(self, series)
      series.counted = Counted { numbers: :run(Run { first, size: run.size }) }
      return
    }
  }

  spec before = series
  spec originals = series.counted.numbers.numbers()
  spec is_codable = series.is_sound() and series.fits(@used, @page_bits)
  Counted { numbers: old_numbers, counts } = replace(edit series.counted, Counted {})
  var codes = old_numbers.into_list(), from: Size = 0
  in_page = (u32(1) << @page_bits) - 1
  while from < codes.size {
    invariant every at in from..codes.size { codes[at] == originals[at] }
    invariant if is_codable {
      every at in 0..from { codes[at] == @code_for(before.key(originals[at])) }
    }

    (key, limit) = series.page_of(codes[from], @page_bits)
    (page_code, end) = (@code_of(key) & ~in_page, from + rising.skip_below(codes[from..], 0, limit))
    spec first_code = @code_of(key)
    prove every at in from..end {
      if is_codable {
        (page_code | (codes[at] & in_page)) == @code_for(before.key(originals[at]))
      }
    } by {
      prove codes[from..][at - from] < limit
      same_page_code(self, before, originals[from], originals[at], limit, first_code)
    }

    for edit code in codes[from..end] { code = page_code | (code & in_page) }
    from = end
  }

  series.counted = Counted { numbers: :listed(codes), counts }
}
