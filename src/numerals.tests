import ./samples { near_misses, with_cells }

fn numeral_like(value: Str) -> Numeral { Numeral.like(value) else panic("{value} has no numeral") }

test "a value shows how its column is written" {
  expect numeral_like("17") == Numeral { stem: [], min_digits: 1 }
  expect numeral_like("INV-0017") == Numeral { stem: "INV-".bytes, min_digits: 4 }
  expect numeral_like("17.50") == Numeral { stem: [], min_digits: 3, decimals: 2 }
  expect numeral_like("1200000017").base() == 1_200_000_000
  expect Numeral.like(each("-5", "+5", "2024-01-31", "10:30", "word", "a\"1")) is none
}

test "a number is read only from its own spelling, a cell at a time or a word at a time" {
  example = each(
    "7",
    "007",
    "12345678",
    "0012345678",
    "C7-10",
    "twenty-bytes-of-stem00000001",
    "0.05",
    "123456.78",
  )
  is_quoted = each(false, true)
  numeral = numeral_like(example)
  values = near_misses(example)
  for value in values {
    if numeral.read(value) is some(number) { expect numeral.spell(number) == value.bytes }
  }

  var numbers = List<u32>(), misses = List<u32>()
  with_cells(values, is_quoted, cells => {
    misses = numeral.read_cells(cells, is_quoted, edit numbers)
  })

  expect numbers.sorted() == values.filter_map(value => numeral.read(value)).sorted()
  expect misses.sorted()
    == List.filled_by(values.size, i => u32(i)).filter(i => numeral.read(values[i]) is none)
}

test "each number reads back" (any_number: u32) {
  numeral = numeral_like(each("7", "007", "0012345678", "C7-10", "0.05"))
  number = any_number % 100_000_000
  expect numeral.read(numeral.spell(number)) == number
}

test "the misses among one lot of cells aren't counted again in the next" {
  values = List<Text>.filled(lanes, "n/a") + ["7", "8"]
  var numbers = List<u32>(), misses = List<u32>()
  with_cells(values, false, cells => {
    misses = numeral_like("7").read_cells(cells, false, edit numbers)
  })

  expect numbers == [7, 8] and misses.sorted() == List.filled_by(lanes, i => u32(i))
}
