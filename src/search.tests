import ./samples { Sample, catalog_of, csv_of, sample_files }

// Lists the links, and then the joins that multiply rows.
fn summary(files: [(Text, Text)], wants_coincidences: Bool = false) -> List<Text> {
  known = catalog_of(files)
  labels = known.columns.map(column => "{column.table_name}.{column.name}")
  found = find(known, wants_coincidences)
  found.links.map(link => "{labels[link.source]} {link.verdict.name} {labels[link.target]}")
    + found.fan_outs.map(
      join => "{labels[join.left]} x {labels[join.right]} = {join.overlap.join_rows}"
    )
}

fn counter(name: Str, heading: Str, rows: Size, period: Size) -> (Text, Text) {
  (name, csv_of(heading, rows, n => "{(n - 1) % period + 1}"))
}

fn skus(name: Str, heading: Str, rows: Size, period: Size) -> (Text, Text) {
  (name, csv_of(heading, rows, n => "SKU-{n % period}"))
}

test "a name picks the real reference out of several counters" {
  files = [
    counter("customers", "id", 20, 20),
    counter("shops", "id", 50, 50),
    counter("orders", "customer_id", 60, 20),
  ]
  expect summary(files) == ["orders.customer_id likely customers.id"]
  expect summary(files, wants_coincidences: true) == [
    "customers.id coincidence shops.id",
    "orders.customer_id likely customers.id",
    "orders.customer_id coincidence shops.id",
  ]
}

test "absent cards that are filled with spaces neither hide a link nor multiply rows" {
  blank = " ".repeat(8)
  files: List<(Text, Text)> = [
    ("customers", csv_of("a,card_no", 1000, n => if n > 500 { "a,{blank}" } else { "a,K{n}" })),
    (
      "sales",
      csv_of("b,card_no", 4000, n => if n > 2000 { "b,{blank}" } else { "b,K{n % 500 + 1}" }),
    ),
  ]
  expect summary(files) == ["sales.card_no likely customers.card_no"]
  expect find(catalog_of(files), false).links[0].overlap.join_rows == 2000
}

test "counters aren't linked for having a space after each comma" {
  files: List<(Text, Text)> = [
    ("sales", csv_of("note, quantity", 200, n => "a, {n % 30 + 1}")),
    ("shelves", csv_of("label, position", 50, n => "b, {n}")),
  ]
  expect summary(files) == []
}

test "prices and dates aren't linked for being formatted" {
  (before, after) = each(("$", ".50"), ("", "%"), ("", "-JAN-24"))
  files: List<(Text, Text)> = [
    ("sales", csv_of("note,a", 200, n => "a,{before}{n % 20 + 1}{after}")),
    ("plans", csv_of("label,b", 30, n => "b,{before}{n}{after}")),
  ]
  expect summary(files) == []
}

test "two tables aren't linked for numbering their rows" {
  heading = each("ROWNUM", "rowid", "recno")
  expect summary([counter("cats", heading, 30, 30), counter("ships", heading, 50, 50)]) == []
}

test "twenty map layers aren't linked for their OBJECTID" {
  layers = List.filled_by(20, i => counter("layer{i}", "OBJECTID", 30 + i, 30 + i))
  expect summary(layers).size == 0
}

// Neither column's name gives a hint. `rows` cycle through `used`, and the key has all of `ids`.
fn unnamed_links(rows: Size, used: (Int, Int), ids: (Int, Int)) -> List<Text> {
  summary([
    ("a", csv_of("x", rows, n => "{used.0 + n % (used.1 - used.0 + 1)}")),
    ("b", csv_of("id", ids.1 - ids.0 + 1, n => "{ids.0 + n - 1}")),
  ])
}

test unnamed_links {
  // Both columns have to be past the line where small numbers end.
  200, (1, 50), (1, 50)           => []
  200, (963, 1012), (963, 1012)   => []
  200, (964, 1013), (964, 1013)   => ["a.x possible b.id"]
  200, (1001, 1050), (1001, 1050) => ["a.x possible b.id"]
  200, (1001, 1050), (1, 1050)    => []

  // Years are past it, and so are 160 ids around them, but 200 ids from 1851 aren't.
  200, (1990, 2020), (1900, 2059) => ["a.x possible b.id"]
  200, (1990, 2020), (1852, 2051) => ["a.x possible b.id"]
  200, (1990, 2020), (1851, 2050) => []

  // Past it, they need ten values in common, and more than one extra row for ten values.
  200, (1001, 1010), (1001, 1050) => ["a.x possible b.id"]
  200, (1001, 1009), (1001, 1050) => []
  56, (1001, 1050), (1001, 1050)  => ["a.x possible b.id"]
  55, (1001, 1050), (1001, 1050)  => []
}

test "rival keys are listed together, and equal ones are ambiguous" {
  files = [
    skus("sales", "article", 60, 20),
    skus("north", "part", 20, 20),
    skus("south", "item", 20, 20),
  ]
  expect summary(files) == [
    "sales.article likely north.part",
    "sales.article likely south.item",
    "north.part likely south.item",
    "south.item likely north.part",
  ]

  links = find(catalog_of(files), false).links
  expect is_ambiguous(links[..2])
  expect is_ambiguous([links[0], Link { ..links[1], score: links[0].score - 9 }])
  expect not is_ambiguous([links[0], Link { ..links[1], score: links[0].score - 10 }])
}

test "a rival key isn't hidden because its reference is a first column" {
  files: List<(Text, Text)> = [
    skus("returns", "sku", 21, 20),
    ("products", csv_of("name,sku", 24, n => "hat,SKU-{n - 1}")),
    skus("stock", "sku", 60, 60),
  ]
  expect summary(files).filter(line => line.starts_with("returns.sku "))
    == ["returns.sku likely stock.sku", "returns.sku likely products.sku"]
}

test "a one-to-one link points at the table that it names" {
  files = [skus("orders", "order_id", 20, 20), skus("shipments", "order_id", 20, 20)]
  expect summary(files) == ["shipments.order_id likely orders.order_id"]
}

test "a key with one duplicate is no key, and its join is warned of" {
  files = [skus("customers", "id", 21, 20), skus("profiles", "customer_id", 20, 20)]
  expect summary(files)
    == ["profiles.customer_id not_unique customers.id", "profiles.customer_id x customers.id = 21"]
}

test "a key that was exported twice over is warned of, though it isn't the first column" {
  prefix = each("", "C-")
  files: List<(Text, Text)> = [
    ("customers", csv_of("name,id", 40, n => "Ann,{prefix}{n % 20}")),
    ("profiles", csv_of("customer_id", 20, n => "{prefix}{n % 20}")),
  ]
  expect summary(files)
    == ["profiles.customer_id not_unique customers.id", "profiles.customer_id x customers.id = 40"]
}

// Whether a reference is linked to a column of addresses, or warned of with it. That column has 20
// values, and `extra_rows` more that repeat them.
fn meets(
  reference: Str = "address_id",
  heading: Str = "number",
  other_heading: Str = "id",
  prefix: Str = "",
  extra_rows: Size = 3,
) -> Bool {
  files: List<(Text, Text)> = [
    (
      "addresses",
      csv_of("{heading},{other_heading}", 20 + extra_rows, n => "{prefix}{n % 20},{n}"),
    ),
    ("orders", csv_of("note,{reference}", 40, n => "a,{prefix}{n % 20}")),
  ]
  summary(files)
    .any(line => line.contains("addresses.{heading}") and line.contains("orders.{reference}"))
}

test "a repeating number beside its table's id never meets an id, whatever they're called" {
  heading = each("number", "num", "no", "nr", "code", "Number", "No.")
  reference =
    each("address_id", "AddressID", "addressid", "home_address_id", "addr_id", "address_uuid")
  expect not meets(
    reference,
    heading,
    each("id", "ID", "address_id", "id_address"),
    extra_rows: each(3, 40),
  )
}

test "a number is still a damaged key if it lacks any of the marks of a house number" {
  expect meets(reference: each("address_no", "address_code", "address"))
  expect meets(heading: each("address_no", "key", "ref"))
  expect meets(other_heading: each("floor", "city_id", "key"))
  expect meets(prefix: each("A-", "7000"))
  expect meets(extra_rows: each(0, 2))
}

test "a house number doesn't meet an id in its own table" {
  text = csv_of("number,id,parent_id", 40, n => "{n % 10},{n},{n % 10 + 1}")
  expect summary([("addresses", text)]) == ["addresses.parent_id possible addresses.id"]
}

test "a house number and an id are still warned of if both are likely references to one key" {
  files: List<(Text, Text)> = [
    ("addresses", csv_of("id,number", 40, n => "{n},{n % 20 + 1}")),
    counter("addresses_archive", "number", 20, 20),
    counter("orders", "address_id", 40, 20),
  ]
  expect summary(files) == [
    "addresses.number likely addresses_archive.number",
    "orders.address_id likely addresses_archive.number",
    "orders.address_id likely addresses.id",
    "addresses.number x orders.address_id = 80",
  ]
}

test "two references to one key multiply each other" {
  files = [counter("orders", "customer_id", 60, 20), counter("tickets", "cust_no", 10, 5)]
  expect summary(files) == ["orders.customer_id x tickets.cust_no = 30"]
}

test "two references to one key multiply each other, whatever they're called" {
  named = [
    counter("customers", "id", 20, 20),
    counter("orders", "customer", 60, 20),
    counter("tickets", "customer_id", 40, 20),
  ]
  expect summary(named).last() == "orders.customer x tickets.customer_id = 120"

  // Only a third of each column's values are in the other.
  half_shared: List<(Text, Text)> = [
    skus("products", "sku", 100, 100),
    ("orders", csv_of("note,sku", 120, n => "a,SKU-{n % 60}")),
    ("returns", csv_of("note,sku", 120, n => "b,SKU-{n % 60 + 40}")),
  ]
  expect summary(half_shared).last() == "orders.sku x returns.sku = 80"
}

test "a shared name with no key word is taken for a key only in a first column" {
  text = csv_of("day,quantity", 60, n => "{n % 5},{n % 5}")
  expect summary([("orders", text), ("returns", text)]) == ["orders.day x returns.day = 720"]
}

test "references to one key are warned of once if they multiply each other" (
  generated: [Sample; 4],
) {
  known = catalog_of(
    sample_files(generated)
      + [counter("customer", "id", 30, 30), ("parts", csv_of("id", 30, n => "PRODUCT-{n - 1}"))]
  )
  found = find(known, false)
  warned = found.fan_outs.map(join => (min(join.left, join.right), max(join.left, join.right)))
  expect Set.of(warned).size == warned.size

  likely = found.links.filter(link => link.verdict is :likely)
  for a in likely {
    for b in likely.filter(link => link.target == a.target and link.source > a.source) {
      shared = overlap.intersect(known.values[a.source], known.values[b.source])
      if shared.join_rows > max(shared.left_rows, shared.right_rows) {
        expect warned.has((a.source, b.source))
      }
    }
  }
}

test "skipping unpromising pairs loses nothing" (generated: [Sample; 4], wants_coincidences: Bool) {
  known = catalog_of(sample_files(generated))
  var exhaustive = Findings {}
  for left in 0..known.columns.size {
    for right in left + 1..known.columns.size {
      exhaustive.examine(known, Pair.at_best(known.columns, left, right), wants_coincidences)
    }
  }

  var expected = combine([exhaustive])
  expected.warn_of_siblings(known, Neighbors.of(known.values))
  expected.fan_outs.sort_by(join => -join.overlap.join_rows)
  expect find(known, wants_coincidences) == expected
}
