// Compares whole catalogs with the plain version's, on real and generated tables.
import sim
import ./orphans
import ./overlap
import ./plain
import ./profiles { Kind }
import ./samples { as_cell, csv_of }
import ./tables { Dialect, Loader }

fn check_against_plain(texts: [Text], missing: List<Text>, batch_size: Size) {
  known = Catalog.of(List.filled_by(texts.size, i => {
    var loader = Loader(Dialect { separator: ',', missing }, batch_size)
    for chunk in texts[i].bytes.chunks(batch_size) { loader.feed(chunk) }
    NamedTable("table{i}", loader.finish())
  }))

  expected = texts.flat_map(text => plain.columns_of(text, missing))
  expect known.columns.map(column => column.profile) == expected.map(column => column.profile())
  for i, left in known.values {
    for j, right in known.values {
      shared = overlap.intersect(left, right)
      expect shared == expected[i].overlap(expected[j])
      target = orphans.Target { codes: right.codes, shared_values: shared.shared_values }
      expect orphans.commonest(known.book, left, target, 3) == expected[i].orphans(expected[j], 3)
    }
  }
}

// Ways to write a number. Many of them can give the same value, or nearly the same.
type Style =
  | counter
  | padded
  | widely_padded
  | prefixed
  | padded_code
  | long_prefix
  | negative
  | amount
  | price
  | date
  | timestamp
  | phone
  | uuid
  | loud_uuid
  | hash
  | word
  | note

fn Style.spell(self, n: Int) -> Text {
  hex = (u64(n) *% 0x9e37_79b9_7f4a_7c15).hex(16) + (n % 7).hex(16)
  dashed = "{hex[..8]}-{hex[8..12]}-{hex[12..16]}-{hex[16..20]}-{hex[20..]}"
  day = "{2000 + n / 28 % 90}-01-{(n % 28 + 1).zero_pad(2)}"
  match self {
    :counter => "{n}"
    :padded => n.zero_pad(3)
    :widely_padded => n.zero_pad(10)
    :prefixed => "C7-{n}"
    :padded_code => "C7-{n.zero_pad(2)}"
    :long_prefix => "CUSTOMER-OF-NORTH{"-"[..n % 2]}{n}"
    :negative => "{5 - n}"
    :amount => "{n / 10}.{n % 10}0"
    :price => "${n}"
    :date => day
    :timestamp => "{day}T10:{(n % 60).zero_pad(2)}:00Z"
    :phone => "555-{(n * 7919 % 10_000_000).zero_pad(7)}"
    :uuid => dashed
    :loud_uuid => dashed.upper_ascii()
    :hash => hex
    :word => ["yes", "no", "pending", "waiting for you", "waiting for them", "é"][n % 6]
    :note => "\"{n}\", they said,\r\n{"and so on ".repeat(n % 9)}"
  }
}

// A column mostly keeps to one style, and has other cells at the rate of `odd_percent`.
data Habit {
  style: Style,
  start: Int,
  spread: Int,
  odd_percent: Int,
  is_quoted: Bool,
  padding: (Text, Text),
}

const paddings: List<(Text, Text)> = [(" ", ""), ("", " "), ("\t", " \t"), ("", " ".repeat(20))]

fn any_padding() -> (Text, Text) {
  if Sim.below(3) == 0 { sim.one_of(paddings) } else { ("", "") }
}

fn pad(value: Str, padding: (Text, Text)) -> Text { "{padding.0}{value}{padding.1}" }

fn any_habit(styles: [Style]) -> Habit {
  Habit {
    style: sim.one_of(styles),
    start: sim.one_of([0, 0, 0, 90, 4090, 9_999_990, 99_999_990, 12_300_000_000]),
    spread: sim.one_of([0, 3, 40, 40, 5000, 100_000_000]),
    odd_percent: sim.one_of([0, 5, 40]),
    is_quoted: Sim.below(4) == 0,
    padding: any_padding(),
  }
}

fn Habit.cell(self, row: Int, styles: [Style]) -> Text {
  n = @start + (if @spread == 0 { row } else { Sim.below(@spread) })
  var value = @style.spell(n), is_quoted = @is_quoted
  if Sim.below(100) < @odd_percent {
    match Sim.below(4) {
      0 => value = pad(sim.one_of(["", "NULL", "0"]), any_padding())
      1 => value = sim.one_of(styles).spell(n)
      2 => value = damaged(value)
      else => is_quoted = not is_quoted
    }
  }

  as_cell(pad(value, @padding), is_quoted)
}

// Changes, drops or adds a byte. Most of the new ones are neighbors of the digits.
fn damaged(value: Str) -> Text {
  at = Sim.below(value.size)
  other =
    sim.one_of(["", "0", "00", "/", ":", ".", "`", "a", "g", "F", "-", " ", "\u{0}", "\"", "°"])
  concat([value.bytes[..at], other.bytes, value.bytes[at + 1..]]).utf8_lossy()
}

fn any_table(rows: Size, styles: [Style]) -> Text {
  habits = List.filled_by(1 + Sim.below(3), _ => any_habit(styles))
  ending = sim.one_of(["", "", "\r"])
  header = habits.map(_ => "a").join(",") + ending
  csv_of(header, rows, row => habits.map(habit => habit.cell(row, styles)).join(",") + ending)
}

test "generated tables give the plain version's profiles, overlaps and orphans" (rows: [u8; 2]) {
  first = Sim.below(Style.all.size)
  styles = List.filled_by(2, _ => Style.all[(first + Sim.below(4)) % Style.all.size])
  texts = rows.map(count => any_table(count % 100, styles))
  missing: List<Text> = ["NULL", pad(sim.one_of(["NA", "0", styles[0].spell(2)]), any_padding())]
  batch_size = sim.one_of([7, 300, 100_000])
  trace(texts)
  check_against_plain(texts, missing, batch_size)
}

test "each style gives the plain version's results, as a key and as its reference" {
  style = each(Style.all)
  key = csv_of("id", 500, n => as_cell(style.spell(n), false))
  references = csv_of(
    "a,b",
    900,
    n => as_cell(style.spell(n * n % 700), false) + "," + as_cell(style.spell(n % 40), true),
  )
  check_against_plain([key, references], [], 2000)
}

// The marker is in the column's own style, and comes too late to be among the values that choose a
// pattern.
test "a missing value never matches or spoils a key, in any style and with any padding" {
  (style, is_quoted) = (each(Style.all), each(false, true))
  padding = each(paddings + [("", "")])
  marker = style.spell(100)
  values = Set.of(List.filled_by(20, n => style.spell(n))).keys().filter(value => value != marker)
  cells = (values + [marker, marker, "", ""]).map(value => pad(value, padding))

  var loader = Loader(Dialect { missing: [each(marker, " {marker}\t")] })
  loader.feed(csv_of("a", cells.size, n => as_cell(cells[n - 1], is_quoted)))
  known = Catalog.of([NamedTable("t", loader.finish())])
  expect known.columns[0].profile.missing_rows == 4 and known.columns[0].profile.is_unique()
  expect overlap.intersect(known.values[0], known.values[0]).join_rows == values.size
}

test "only spaces and tabs are padding" {
  other = each("\n", "\r", "\u{c}", "\u{a0}", "\u{0}")
  text = csv_of("a", 2, n => as_cell(if n == 1 { other } else { "NULL{other}" }, true))
  expect samples.catalog_of([("t", text)]).columns[0].profile.missing_rows == 0
}

fn kind_of_column(values: [Text]) -> Kind {
  text = csv_of("a", values.size, n => as_cell(values[n - 1], false))
  samples.catalog_of([("t", text)]).columns[0].profile.kind
}

test "spaces around a column's values never change their kind" {
  (style, start) = (each(Style.all), each(0, 50_000))
  (before, after, width) = each((" ", "", 0), ("", " ", 0), ("\t", "  ", 0), ("", "", 12))
  values = List.filled_by(40, n => style.spell(start + n))
  expect kind_of_column(values.map(value => "{before}{value}{after}".pad_start(width)))
    == kind_of_column(values)
}

test "a column of amounts is one of measurements, however they're written" {
  (before, after) =
    each(("", ""), ("-", ""), ("$", ""), ("-£", ""), ("€-", ""), ("", " €"), ("", "%"))
  format =
    each("#.50", "#,5", ".#", "#,000", "#,000,000", "#,000.25", "#.000,25", "1.#e-05", "2.5E+#")
  values = List.filled_by(40, n => before + format.replace("#", "{n + 1}") + after)
  expect kind_of_column(values) == :measurements
}

test "whole prices are measurements, and so are dates that name their month" {
  format = each("$#", "¥#", "#%", "#-JAN-24", "# Sep 2024", "#dec2024:10:30:00", "#-May-2024 10:30")
  expect kind_of_column(List.filled_by(28, n => format.replace("#", "{n + 1}"))) == :measurements
}

test "identifiers that look a little like amounts or dates are still distinctive" {
  format = each(
    "1#e5",
    "1.#.3",
    "2024-01-00#",
    "12-34-5678#",
    "#.000.000",
    "1,2,#",
    "1234,#0,5",
    "$A#",
    "№#",
    ".a#",
    "#%a",
    "+1.555#",
    "#-ABC-24",
    "#-JAN-245",
    "#-JAN 24",
    "1#-MAR-24",
    "#-MAY-24-7",
  )
  expect kind_of_column(List.filled_by(40, n => format.replace("#", "{n + 10}"))) == :identifiers
}

const example = embed "../example/"

test "the example gives the plain version's profiles, overlaps and orphans" {
  check_against_plain(example.map(((_, text)) => text.utf8_lossy()), ["NULL"], each(5, 1000))
}

test "a coding that lost a value or a repeat wouldn't agree with the profile" {
  known = samples.catalog_of([("t", "a\n1\n1\n2\n")])
  profile = known.columns[0].profile
  expect is_profile_of(profile, CodeCounts { codes: :listed([4, 9]), counts: [2, 1] })
  expect not is_profile_of(profile, CodeCounts { codes: :listed([4]), counts: [3] })
  expect not is_profile_of(profile, CodeCounts { codes: :listed([4, 9]), counts: [] })
}

test "2^32 values are coded, and one more is refused" {
  set_time_limit(120s)
  known = Catalog.of([samples.table_with_values(1 << 32)])
  expect known.values.sum(column => column.codes.size()) == 1 << 32
  expect Catalog.of([samples.table_with_values((1 << 32) + 1)]) fails codes.TooManyValues {}
}
