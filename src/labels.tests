import ./samples { near_misses, with_cells }

test "a label reads back" (value: List<u8>) {
  if read(value) is some(pair) { expect spell(pair) == value }
}

test "cells give the same pairs as their values" {
  is_quoted = each(false, true)
  values = near_misses(each("a", "eight ch", "fifteen letters"))
  var pairs = List<Pair>(), misses = List<u32>()
  with_cells(values, is_quoted, cells => { misses = read_cells(cells, is_quoted, edit pairs) })

  expect misses.all(row => read(values[row]) is none or values[row].has('"'))
  taken = List.filled_by(values.size, i => u32(i)).filter(row => not misses.has(row))
  expect pairs.map(pair => spell(pair)) == taken.map(row => copy values[row].bytes)
}
