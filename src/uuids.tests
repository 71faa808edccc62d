import ./samples { near_misses, with_cells }

const examples: List<Text> = [
  "123e4567-e89b-12d3-a456-426614174f0c",
  "00000000-0000-0000-0000-00000000000A",
  "123e4567e89b12d3a456426614174f0c",
  "123E4567E89B12D3A456426614174F0C",
]

fn Form.spelled(self, pair: Pair) -> List<u8> {
  var value = List<u8>()
  @spell(pair, edit value)
  value
}

test "a UUID has one form, and is read only from its own spelling" {
  form = each(Form.all)
  expect Form.of(examples[Int(form)]) == form
  for value in near_misses(examples[Int(form)]) {
    expect Form.all.count(other => other.read(value) is not none) <= 1
    if form.read(value) is some(pair) { expect form.spelled(pair) == value.bytes }
  }
}

test "cells give the same pairs as their values" {
  (form, is_quoted) = (each(Form.all), each(false, true))
  values = near_misses(examples[Int(form)]) + ["x{examples[Int(form)]}x"]
  var pairs = List<Pair>(), misses = List<u32>()
  with_cells(values, is_quoted, cells => { misses = form.read_cells(cells, is_quoted, edit pairs) })
  expect pairs == values.filter_map(value => form.read(value))
  expect misses
    == List.filled_by(values.size, i => u32(i)).filter(i => form.read(values[i]) is none)
}

test "an integer is never a UUID" { expect Form.of("7".pad_start(32, '0')) is none }

test "each pair reads back" (pair: Pair) {
  expect Form.dashed.read(Form.dashed.spelled(pair)) == pair
}
