import csv

// Returns the values of the whole rows, and the text that's left over.
fn values_in(text: [u8], width: Size?) -> (List<Text>, Text) {
  var spans = List<Span>(), values = List<Text>()
  used = split(text, ',', width, edit spans)
  for span in spans {
    var appended = List<u8>()
    span.append_value(text, edit appended)
    span.with_value(text, value => { expect value == appended })
    values.push(appended.utf8_lossy())
  }

  (values, text[used..].utf8_lossy())
}

test "every line ending ends a row" {
  ending = each("\n", "\r\n", "\r")
  expect values_in("a,b{ending}007,{ending}c", 2) == (["a", "b", "007", ""], "c")
}

test "a row that may go on is left for later" {
  rest = each("c,d", "c,d\r", `c,"d`, `c,"d"`, "c,\"d\n")
  expect values_in("a,b\n{rest}", 2) == (["a", "b"], "{rest}")
}

test "with no width, only the first row that isn't blank is read" {
  expect values_in("\na,b,c\r\nd\n", none) == (["a", "b", "c"], "d\n")
}

test "a blank line is a row only if there's one column" {
  expect values_in("a\n\nb\n", 1).0 == ["a", "", "b"]
  expect values_in("a,b\n\nc,d\n", 2).0 == ["a", "b", "c", "d"]
}

test "a quote inside an unquoted cell is part of its value" {
  expect values_in("5\" pipe,6\" pipe\n", 2).0 == [`5" pipe`, `6" pipe`]
}

test "malformed rows are refused" {
  expect values_in("a,b\nc\n", 2) fails Malformed { offset: 4, fault: :wrong_cell_count(1, 2) }
  expect values_in("\"a\"b,c\n", 2) fails Malformed { offset: 2, fault: :text_after_quote }
}

table Piece       | text: Str {
  digit           | "0"
  comma           | ","
  quote           | "\""
  line_feed       | "\n"
  carriage_return | "\r"
  long            | "twenty-one characters"
}

test "what the csv library writes reads back the same" (rows: List<[List<Piece>; 3]>) {
  var writer = csv.Writer.for_programs(','), expected = List<Text>()
  for row in rows {
    texts = row.map(cell => cell.map(piece => piece.text).join(""))
    writer.write_row(texts)
    expected.append(texts)
  }

  expect values_in(writer.take_text(), 3) == (expected, "")
}

test "a doubled quote or a CR LF may straddle two blocks" {
  padding = "x".repeat(each(55..66))
  expect values_in("\"{padding}\"\"\"\r\nb\r\n", 1).0 == ["{padding}\"", "b"]
}

test "damaged text is split or refused, without a panic" (pieces: List<Piece>) {
  _ = values_in(pieces.map(piece => piece.text).join(""), each(1, 2)) catch _ { return }
}
