// Codes whole numbers, such as 17, 00017 and INV-0017, by arithmetic.
//
// Each such value has a key, made of its stem, its padding and its number. Keys are divided into
// pages, and the pages that any column uses are laid end to end to give the codes. So a column's
// rising numbers become rising codes, with no hashing or sorting.
part proofs/pages

import parallel
import sorted/numbers as vector_sorts
import ./numbers { Counted }
import ./numerals { Numeral }
import ./rising { Run }

const usual_page_bits = 12

// From the top, a key has a stem's position, then a padded width or `unpadded`, then the number.
const stem_shift = 32
const width_shift = 27
const unpadded = numerals.max_digits + 1

// Only the stems of the columns' own patterns are coded here.
pub type Stems { positions: Map<List<u8>, Int>, spelled: List<List<u8>> }
  claim every stem, position in @positions { @spelled.get(position) == stem }

// The value that a key stands for.
spec fn Stems.spelling(self, key: u64) -> [u8] {
  width = Int(u32.wrap(key) >> width_shift)
  stem = @spelled.get(Int(key >> stem_shift)) else return []
  stem + zero_padded(key & ((1 << width_shift) - 1), if width == unpadded { 1 } else { width })
}

pub fn Stems.of(take stems: List<List<u8>>) -> Stems {
  spelled = Set.of(stems).keys()
  Stems { positions: Map.of_pairs(List.filled_by(spelled.size, i => (spelled[i], i))), spelled }
}

// Returns none unless the value is a whole number after one of the stems.
pub fn Stems.key_of(self, value: [u8]) -> u64? {
  // So values that are spelled differently never get the same key.
  claim if result is some(key) { @spelling(key) == value }

  // A value gets the key that it would have in a column that packs it.
  claim every numeral: Numeral {
    every number in 0..100_000_000 {
      if numeral.decimals == 0
          and value == numeral.spelling(number)
          and @positions.get(numeral.stem) is some(position) {
        result is some(key) and key == plain_key(position, numeral.min_digits, number)
      }
    }
  } by {
    numerals.padded_size(number, numeral.min_digits)
  }

  (stem, min_digits) = try numerals.split_whole(value)
  position = try @positions.get(stem)
  number = u32(try value[stem.size..].parse_digits(10))
  key = key_for(position, min_digits, number)
  proof key_is_spelled(self, key, position, min_digits, number)
  key
}

spec fn plain_key(stem: Int, min_digits: Int, number: Int) -> Int {
  width = if decimal(number).size < min_digits { min_digits } else { unpadded }
  stem * (1 << stem_shift) + width * (1 << width_shift) + number
}

// A number that fills its width has no padding to show, so 100 is the same beside 099 or 99.
inline fn key_for(stem: Int, min_digits: Int, number: u32) -> u64 {
  claim if number < 100_000_000 and 1 <= min_digits <= numerals.max_digits {
    result == plain_key(stem, min_digits, number)
  } by {
    numerals.padded_size(number, min_digits)
  }

  width = if number < 10.pow(min_digits - 1) and min_digits > 1 { min_digits } else { unpadded }
  (u64(stem) << stem_shift) | (u64(width) << width_shift) | number
}

// A column's whole numbers: those that fit its pattern, and the keys and counts of any others.
pub type Series {
  stem: Int = 0,
  min_digits: Int = 1,
  counted: Counted = Counted {},
  pub strays: List<(u64, u32)> = [],
}

pub fn Series.new() -> Series { Series {} }

pub fn Stems.series(self, numeral: Numeral, take counted: Counted) -> Series {
  stem = @positions.get(numeral.stem) else panic("every column's stem was listed")
  Series { stem, min_digits: numeral.min_digits, counted }
}

// Returns a number's key, and the first number after it that isn't in the same page.
inline fn Series.page_of(self, number: u32, page_bits: Int) -> (u64, u32) {
  page_end = ((number >> page_bits) + 1) << page_bits
  padding_end = u32(10.pow(@min_digits - 1))
  end = if number < padding_end { min(page_end, padding_end) } else { page_end }
  (key_for(@stem, @min_digits, number), end)
}

fn Series.pages(self, page_bits: Int) -> List<u64> {
  var pages = @strays.map(((key, _)) => key >> page_bits), from: Size = 0
  while from < @counted.numbers.size() {
    (key, limit) = @page_of(@counted.numbers.at(from), page_bits)
    pages.push(key >> page_bits)
    from = @counted.numbers.position_of(from, limit)
  }

  pages
}

// `used` has the pages in rising order.
pub type Pages { stems: Stems, page_bits: Int, used: List<u64> }

pub fn Pages.end_code(self) -> Size { @used.size << @page_bits }

// Appends the value that a code stands for.
pub fn Pages.spell(self, code: u32, edit out: List<u8>) {
  key = (@used[code >> @page_bits] << @page_bits) | (code & ((u32(1) << @page_bits) - 1))
  width = Int(u32.wrap(key) >> width_shift)
  out.extend(@stems.spelled[Int(key >> stem_shift)])
  numerals.add_digits(
    u32(key & ((1 << width_shift) - 1)),
    if width == unpadded { 1 } else { width },
    edit out,
  )
}

// Returns each column's codes, which are below `max_codes`. That can't be less than the number of
// values. Pages are made smaller if the numbers are too thinly spread to fit.
pub fn assign(
  take stems: Stems,
  take columns: List<Series>,
  max_codes: Size,
) -> (Pages, List<Counted>) {
  var page_bits = usual_page_bits, used = pages_of(columns, page_bits)
  while used.size << page_bits > max_codes {
    page_bits -= 4
    used = pages_of(columns, page_bits)
  }

  pages = Pages { stems, page_bits, used }
  columns.parallel_each((_, edit series) => pages.recode(edit series))
  var coded = List<Counted>()
  for series in take columns { coded.push(take series.counted) }
  (pages, coded)
}

fn pages_of(columns: [Series], page_bits: Int) -> List<u64> {
  var used = parallel.map(columns, series => series.pages(page_bits)).flatten()
  vector_sorts.sort_u64s(edit used)
  used.dedup()
  used
}

fn Pages.code_of(self, key: u64) -> u32 {
  page = @used.partition_point(other => other < key >> @page_bits)
  u32(page << @page_bits) | (u32.wrap(key) & ((u32(1) << @page_bits) - 1))
}

// Replaces the series' numbers with the codes of all its values.
simd fn Pages.recode(self, edit series: Series) {
  if series.counted.numbers is :run(run) and series.strays.is_empty() {
    first = @code_of(key_for(series.stem, series.min_digits, run.first))
    last = @code_of(key_for(series.stem, series.min_digits, run.last()))
    if last - first == run.size - 1 {
      series.counted = Counted { numbers: :run(Run { first, size: run.size }) }
      return
    }
  }

  Counted { numbers: old_numbers, counts } = replace(edit series.counted, Counted {})
  var codes = old_numbers.into_list(), from: Size = 0
  in_page = (u32(1) << @page_bits) - 1
  while from < codes.size {
    (key, limit) = series.page_of(codes[from], @page_bits)
    (page_code, end) = (@code_of(key) & ~in_page, rising.skip_below(codes, from, limit))
    for edit code in codes[from..end] { code = page_code | (code & in_page) }
    from = end
  }

  series.counted = Counted { numbers: :listed(codes), counts }
  if series.strays.is_empty() { return }
  series.strays.sort_by_int(((key, _)) => Int(key))
  strays = Counted {
    numbers: :listed(series.strays.map(((key, _)) => @code_of(key))),
    counts: series.strays.map(((_, count)) => count),
  }

  series.counted = numbers.merge(replace(edit series.counted, Counted {}), strays)
}
