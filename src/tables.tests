import ./samples { listed }
import ./tuples

fn load(text: [u8], chunk_size: Size = 1000, dialect: Dialect = Dialect {}) -> Table {
  var loader = Loader(dialect, chunk_size)
  for chunk in text.chunks(chunk_size) { loader.feed(chunk) }
  loader.finish()
}

test "values are counted as they're spelled, however the text arrives" {
  text = "\u{feff}id,note\r\n007,\"a\r\nb\"\r\n7,\r\n\"007\",NULL\r\n7.0,\"\""
  loaded = load(text, each(1..12), Dialect { missing: ["NULL"] })
  expect loaded.rows == 4 and loaded.names == ["id", "note"]
  expect loaded.tallies.map(tally => listed(tally).join(" ")) == ["007*2 7*1 7.0*1", "a\r\nb*1"]
}

test "the last line ending adds no row to a table of one column" {
  expect load(each("id\n1\n\n2", "id\n1\n\n2\n", "id\r1\r\r2\r"), each(1, 3, 100)).rows == 3
  expect load(each("id", "id\n", "\nid\n"), each(1, 100)).rows == 0
}

test "the header decides the separator" {
  separator = each(",", ";", "\t", "|")
  expect load("\"a,b;c\"{separator}d\n1{separator}2\n").names == ["a,b;c", "d"]
  expect load("size 5\";d\n1,5;2\n").names == [`size 5"`, "d"]
  expect load("tags\na;b\nc;d\n").names == ["tags"]
  expect load("a,b:c\n", dialect: Dialect { separator: ':' }).names == ["a,b", "c"]
}

test "blank and repeated names are told apart" {
  expect load(",id,id#4, id\n").names == ["#1", "id", "id#4", "id#4#4"]
}

fn complaint(text: [u8], chunk_size: Size) -> Text {
  _ = load(text, chunk_size) catch e { return e.message() }
  "nothing"
}

test "a damaged table is refused, with the line" {
  size = each(1, 5, 100)
  expect complaint("a,b\n\"1\n\",2\n3\n", size) == "line 4: 1 cell, but the header has 2"
  expect complaint("a,b\r1,2\r3\r4,5", size) == "line 3: 1 cell, but the header has 2"
  expect complaint("a,b\n1,2\n3,\"4\n5,6\n", size) == "line 3: a quote is never closed"
  expect complaint("\"a,b\n1,2\n", size) == "line 1: a quote is never closed"
  expect complaint("a\n\"1\"2\n", size) == "line 2: there's text after a closing quote"
  expect complaint("\"a\"b\n1\n", size) == "line 1: there's text after a closing quote"
  expect complaint(each("", "\n\n"), size) == "there's no header row"
  expect complaint([0xff, 0xfe, 'a', 0], size).contains("UTF-16")
}

table Ending | text: Str {
  lf         | "\n"
  cr_lf      | "\r\n"
  cr         | "\r"
}

type Line = plain | long | blank | quoted(Ending)

table Damage       | text: Str      | is_on_second_line: Bool {
  extra_cell       | "1,2,3\n"      | false
  unclosed_quote   | "1,\"2\n"      | false
  text_after_quote | "1,\"\r2\"3\n" | true
}

// Counts as an editor would.
fn line_after(text: Str) -> Int {
  text.replace("\r\n", "\n").replace("\r", "\n").count("\n") + 1
}

test "an error names its own line, whatever ends the lines before it and however they arrive" (
  lines: List<(Line, Ending?)>,
  usual: Ending,
  damage: Damage,
) {
  var text = "a,b{usual.text}"
  for (line, ending) in lines {
    text.add(match line {
      :plain => "1,2"
      :long => "1,{"2".repeat(59)}"
      :blank => ""
      :quoted(inner) => "1,\"x{inner.text}y\""
    })

    text.add((ending else usual).text)
  }

  line = line_after(text) + Int(damage.is_on_second_line)
  for chunk_size in [1, 7, 64, 100_000] {
    expect complaint(text + damage.text, chunk_size).starts_with("line {line}: ")
  }
}

test "an error names its own line after quoted line endings that are split the fast way" {
  (usual, inner) = (each("\n", "\r\n"), each(Ending.all).text)
  rows = "a,b{usual}" + "1,\"x{inner}y\"{usual}".repeat(1000)
  expect complaint(rows + "1\n", each(100, 5000)).starts_with("line 2002: ")
}

test "an error names its own line in a header that comes after blank lines" {
  blanks = each(Ending.all).text + each(Ending.all).text
  expect complaint(blanks + each("\"a,b\n", "\"a\"b\n"), each(1, 100))
    .starts_with("line {line_after(blanks)}: ")
}

test "UTF-16 is refused even with no byte order mark" {
  expect complaint([0, 'i', 0, 'd', 0, '\n', 0, '7', 0, '\n'], 100).contains("UTF-16")
}

test "no table in UTF-16 or UTF-32 is ever counted" {
  text = each("", "\u{feff}")
    + each("id\n7\n", "id,é\r\n7,8\r\n", "\"id\"\n7", "\nid\n", "id", "名,前\n")
  (width, is_big_endian) = (each(2, 4), each(false, true))
  var encoded = List<u8>()
  for char in text.chars {
    unit = copy u32(Int(char)).le_bytes()[..width]
    encoded.append(if is_big_endian { unit.reversed() } else { unit })
  }

  expect complaint(encoded, each(1, 100)) != "nothing"
}

test "a batch that's too large for a grid is counted all the same" {
  var loader = Loader { ..Loader(Dialect {}, 1), max_grid_size: 12 }
  for chunk in ["a,b\n1,\n", "1,a very long note\n2,7\n", "2,7\n"] { loader.feed(chunk) }
  loaded = loader.finish()
  expect loaded.rows == 4
  expect loaded.tallies.map(tally => listed(tally).join(" "))
    == ["1*2 2*2", "7*2 a very long note*1"]
}

test "a batch that's too large for a grid has missing values and malformed rows too" {
  var loader = Loader { ..Loader(Dialect { missing: ["NULL"] }, 1), max_grid_size: 0 }
  loader.feed("a,b\n1,\nNULL,\"\"\n\"NULL\",x\n")
  expect (copy loader).finish().tallies.map(tally => listed(tally).join(" ")) == ["1*1", "x*1"]
  expect loader.feed("1,2\n3\n") fails Unreadable.malformed(6, :wrong_cell_count(1, 2))
}

test "a table may have 3 billion rows, and no more" {
  var loader = Loader { ..Loader(Dialect {}, each(1, 100)), max_grid_size: each(0, 100) }
  loader.rows = 2_999_999_998
  loader.feed("id\n1\n2\n")
  expect (copy loader).finish().rows == 3_000_000_000

  last_row = each("3\n", "3", "\n")
  message = {
    loader.feed(last_row)
    "{loader.finish().rows} rows"
  } catch e {
    e.message()
  }

  expect message == "it has more than 3,000,000,000 rows"
}

fn listed_tuples(tally: Tally) -> List<Text> {
  List.filled_by(tally.counts.size, i => {
    parts = tuples.parts_of(tally.values.at(i)).map(part => part.utf8_lossy())
    "{parts.join("+")}*{tally.counts[i]}"
  })
}

test "columns are counted together in any order, without the rows that lack a part" {
  ending = each("\n", "\r\n", "\n\n")
  rows = ["a,b,c", "1,23,x", `"1","23",`, "12,3,x", "1, NA,x", `"",23,x`, `"1,""",2 ,x`]
  dialect = Dialect { missing: ["NA"] }
  var loader = Loader {
    ..Loader.for_combinations(dialect, ["a", "b", "c"], [[1, 0], [0, 1, 2]], each(1, 100)),
    max_grid_size: each(0, 1000),
  }

  for row in rows { loader.feed(row + ending) }
  loaded = loader.finish()
  expect loaded.rows == 6
  expect loaded.tallies.map(tally => listed_tuples(tally))
    == [["23+1*2", "3+12*1", `2 +1,"*1`], ["1+23+x*1", "12+3+x*1", `1,"+2 +x*1`]]
}

test "a table that has lost a column since it was first read is refused" {
  var loader = Loader.for_combinations(Dialect {}, ["a", "b", "c"], [[0, 2]], 1)
  expect loader.feed("a,b\n1,2\n") fails Unreadable.changed
}
