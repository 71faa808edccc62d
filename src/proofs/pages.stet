// Why a whole number's key, and then its code, stand for just that number.
part of pages

spec fn is_page_size(page_bits: Int) -> Bool { page_bits is 0 | 4 | 8 | 12 }

spec fn page_size(page_bits: Int) -> Int {
  match page_bits {
    4 => 16
    8 => 256
    12 => 4096
    else => 1
  }
}

spec fn page_number(key: Int, page_bits: Int) -> Int {
  match page_bits {
    4 => key / 16
    8 => key / 256
    12 => key / 4096
    else => key
  }
}

spec fn place_in_page(key: Int, page_bits: Int) -> Int {
  match page_bits {
    4 => key % 16
    8 => key % 256
    12 => key % 4096
    else => 0
  }
}

spec fn are_rising(pages: [u64]) -> Bool {
  every j in 0..pages.size {
    every i in 0..j { pages[i] < pages[j] }
  }
}

spec fn Pages.code_for(self, key: Int) -> Int {
  page = @used.find_where(other => other == page_number(key, @page_bits)) else 0
  page * page_size(@page_bits) + place_in_page(key, @page_bits)
}

spec fn Pages.are_codes_of(self, series: Series, codes: [u32]) -> Bool {
  numbers = series.counted.numbers.numbers()
  codes.size == numbers.size
    and every at, number in numbers { codes[at] == @code_for(series.key(number)) }
}

spec fn Series.stays_in_page(self, from: Int, to: Int, page_bits: Int) -> Bool {
  every number in from..min(to, 100_000_000) {
    page_number(@key(number), page_bits) == page_number(@key(from), page_bits)
      and place_in_page(@key(number), page_bits) == place_in_page(number, page_bits)
  }
}

proof fn page_is_whole(series: Series, from: Int, to: Int, page_bits: Int) {
  require 0 <= from < 100_000_000,
    1 <= series.min_digits <= numerals.max_digits,
    is_page_size(page_bits),
    series.stem >= 0
  require to <= (page_number(from, page_bits) + 1) * page_size(page_bits)
  require from >= 10.power(series.min_digits - 1) or to <= 10.power(series.min_digits - 1)
  claim series.stays_in_page(from, to, page_bits)

  prove every number in from..min(to, 100_000_000) {
    series.key(number) - number == series.key(from) - from
  } by {
    numerals.padded_size(number, series.min_digits)
    numerals.padded_size(from, series.min_digits)
  }
}

proof fn codes_rise_with_numbers(pages: Pages, series: Series, i: Int, j: Int) {
  spec numbers = series.counted.numbers.numbers()

  require series.is_sound(), series.fits(pages.used, pages.page_bits), 0 <= i <= j < numbers.size

  claim pages.code_for(series.key(numbers[j])) - pages.code_for(series.key(numbers[i])) >= j - i

  decreases j - i

  if i < j {
    codes_rise_with_numbers(pages, series, i, j - 1)
    numerals.padded_size(numbers[j - 1], series.min_digits)
    numerals.padded_size(numbers[j], series.min_digits)
  }
}

// If the ends' codes are no further apart than they have to be, there's no gap between them.
proof fn run_stays_whole(pages: Pages, series: Series) {
  spec numbers = series.counted.numbers.numbers()

  require numbers.size > 0

  spec first = pages.code_for(series.key(numbers[0]))
  spec last = pages.code_for(series.key(numbers[numbers.size - 1]))
  claim every at, number in numbers {
    if series.is_sound()
        and series.fits(pages.used, pages.page_bits)
        and last - first == numbers.size - 1 {
      pages.code_for(series.key(number)) == first + at
    }
  } by {
    codes_rise_with_numbers(pages, series, 0, at)
    codes_rise_with_numbers(pages, series, at, numbers.size - 1)
  }
}

proof fn same_page_code(
  pages: Pages,
  series: Series,
  first: u32,
  number: u32,
  limit: Int,
  first_code: u32,
) {
  require series.stem >= 0,
    first <= number < min(limit, 100_000_000),
    series.stays_in_page(first, limit, pages.page_bits)
  require first_code == pages.code_for(series.key(first))

  spec in_page = u32(page_size(pages.page_bits) - 1)
  claim ((first_code & ~in_page) | (number & in_page)) == pages.code_for(series.key(number))

  prove ((first_code & ~in_page) | (number & in_page))
    == first_code
      - place_in_page(first_code, pages.page_bits)
      + place_in_page(number, pages.page_bits)
}

spec fn Pages.are_stray_codes(self, sorted: [(u64, u32)], coded: Counted) -> Bool {
  coded.numbers.size() == sorted.size
    and (every j in 0..sorted.size {
      every i in 0..j {
        sorted[i].0 <= sorted[j].0 or any stray in sorted { stray.0 >= 1 << 63 }
      }
    })
    and every at, stray in sorted {
      coded.counts.get(at) == stray.1
        and if has_page(@used, @page_bits, stray.0) {
          coded.numbers.numbers()[at] == @code_for(stray.0)
        }
    }
}

proof fn coded_rows(
  pages: Pages,
  series: Series,
  packed: Counted,
  sorted: [(u64, u32)],
  strays: Counted,
) {
  require is_permutation(sorted, series.strays),
    pages.are_stray_codes(sorted, strays),
    packed.counts == series.counted.counts

  spec is_codable = series.is_sound() and series.fits(pages.used, pages.page_bits)

  require if is_codable { pages.are_codes_of(series, packed.numbers.numbers()) }

  claim if is_codable { packed.is_rising() and strays.is_rising() }
  claim every code: u32 {
    if is_codable {
      packed.times_seen(code) + strays.times_seen(code)
        == if code < pages.code_count() { series.rows_with(pages.key_at(code)) } else { 0 }
    }
  } by {
    rows_of_code(pages, series, packed, sorted, strays, code)
  }

  if is_codable {
    codes = packed.numbers.numbers()
    prove every j in 0..codes.size {
      every i in 0..j { codes[i] < codes[j] }
    } by {
      codes_rise_with_numbers(pages, series, i, j)
    }
  }
}

proof fn rows_of_code(
  pages: Pages,
  series: Series,
  packed: Counted,
  sorted: [(u64, u32)],
  strays: Counted,
  code: u32,
) {
  require is_permutation(sorted, series.strays),
    pages.are_stray_codes(sorted, strays),
    packed.counts == series.counted.counts
  require series.is_sound(),
    series.fits(pages.used, pages.page_bits),
    pages.are_codes_of(series, packed.numbers.numbers())
  claim packed.times_seen(code) + strays.times_seen(code)
    == if code < pages.code_count() { series.rows_with(pages.key_at(code)) } else { 0 }

  key = if code < pages.code_count() { pages.key_at(code) } else { -1 }
  numbers = series.counted.numbers.numbers()
  prove every at, number in numbers {
    (packed.numbers.numbers()[at] == code) == (series.key(number) == key)
  }

  prove every at, stray in sorted { (strays.numbers.numbers()[at] == code) == (stray.0 == key) }

  prove every end in 0..sorted.size + 1 {
    times_in(strays.numbers.numbers(), strays.counts, end, code)
      == sorted[..end].sum(stray => if stray.0 == key { Int(stray.1) } else { 0 })
  }

  prove strays.times_seen(code)
    == series.strays.sum(stray => if stray.0 == key { Int(stray.1) } else { 0 })
  prove every number in numbers { series.key(number) >= 0 }
}
