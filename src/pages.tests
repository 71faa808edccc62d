fn series_of(stems: Stems, example: Str, take numbers: List<u32>) -> Series {
  stems.series(Numeral.like(example) else panic("it's a numeral"), Counted {
    numbers: rising.Rising.of(numbers),
  })
}

test "thinly spread numbers get smaller pages, down to one code each" {
  max_codes = each(7, 100, 2000, 1 << 32)
  stems = Stems.of(["".bytes, "C".bytes])
  var padded = series_of(stems, "007", [7, 100, 99_999_999])
  padded.strays.push((stems.key_of("C05") else panic("C is a stem"), 1))
  (pages, coded) = assign(stems, [series_of(stems, "7", [0, 7, 100]), padded], max_codes)

  expect pages.end_code() <= max_codes
  expect coded[0].numbers.at(2) == coded[1].numbers.at(1)
  spelled = coded.flat_map(column => column.numbers.into_list().map(code => {
    var value = List<u8>()
    pages.spell(code, edit value)
    value.utf8_lossy()
  }))

  expect spelled == ["0", "7", "100", "007", "100", "99999999", "C05"]
}

test "a value with another stem has no key" {
  expect Stems.of(["C".bytes]).key_of(each("7", "D7", "C", "C7x", "C123456789")) is none
}
