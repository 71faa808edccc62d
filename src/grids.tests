import sim

fn padded(text: [u8]) -> List<u8> { concat([text, "\",\n\r".repeat(padding / 4)]) }

// Returns whether the fast way took the text. If it did, it has to agree with `cells.split`.
fn is_regular(text: [u8], width: Size) -> Bool {
  var grid = Grid(), spans = List<Span>()
  batch = padded(text)
  if not grid.split_regular(batch, ',', width) { return false }

  expect grid.size == cells.split(text[..grid.size], ',', width, edit spans)
  expect grid.lines == text[..grid.size].replace("\r\n", "\n").count(byte => byte is '\n' | '\r')
  expect spans
    == List.filled_by(grid.rows * width, i => grid.column(batch, i % width).span(i / width))
  true
}

test "ordinary exports take the fast way, wherever a block ends" {
  ending = each("\n", "\r\n")
  long = "x".repeat(each(45..66) + each(0, (group_size - 1) * block_size))
  expect is_regular("{long},\"a\"\"\r\n,b\"{ending}\"\",{ending}c,\"d\n,", 2)
  expect is_regular("{long}{ending}{ending.repeat(70)}", 1)
}

test "irregular text is left to the plain way" {
  long = "x".repeat(each(0, 58, 59, 60, 61, 62, 63) + each(0, (group_size - 1) * block_size))
  rest =
    each("5\" a,6\" b\n", ",\"a\"b\n", ",a\n\n,b\n", ",a\r,b\n", ",a\r\n,b\n", "\n,,\n", ",\"\n")
  expect not is_regular(long + rest, 2)
}

test "a lone CR isn't taken for a separator, in any block" {
  expect not is_regular("x".repeat(each(0..=group_size) * block_size) + "\rb\n", 2)
}

test "generated text is split as the plain way splits it" (rows: u8) {
  width = 1 + Sim.below(3)
  ending = sim.one_of(["\n", "\r\n"])
  samples: List<Text> = ["", "7", `""`, `"a,b"`, `""""`, "\"\r\n\"", "twenty-one characters"]
  var text = List<u8>()
  for _ in 0..rows {
    text.extend(List.filled_by(width, _ => sim.one_of(samples)).join(",") + ending)
  }

  for _ in 0..Sim.below(3) {
    text.insert(Sim.below(text.size + 1), sim.one_of(copy "\",\r\nx".bytes))
  }

  trace(text)
  _ = is_regular(text, width)
}
