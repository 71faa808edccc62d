import ./samples { catalog_of, csv_of }

// Lists the candidates whose target is the last table.
fn tried(
  files: [(Text, Text)],
  piped: [Text] = [],
  wants_coincidences: Bool = false,
) -> List<Text> {
  known = catalog_of(files)
  find(known, search.find(known, wants_coincidences), Set.of(piped))
    .filter(set => known.columns[set.target[0]].table_name == files[files.size - 1].0)
    .map(
      set => [set.source, set.target]
        .map(columns => columns.map(column => known.columns[column].name).join("+"))
        .join(" > ")
    )
}

// Every column repeats its values, which start with `prefix`.
fn repeating(name: Str, header: Str, prefix: Str = "") -> (Text, Text) {
  (name, csv_of(header, 4, n => header.split(',').map(_ => "{prefix}{n % 2}").join(",")))
}

// The tables share no value, so only names can pair their columns.
fn by_names(source: Str, target: Str) -> List<Text> {
  tried([repeating("picks", source, "p"), repeating("stock", target, "s")])
}

test "namesakes pair up, whatever their case and punctuation" {
  (one, other) =
    each(("Ware House", "warehouse"), ("ORDER-NO.", "orderNo"), ("ÉTAGE–Nº", "étagenº"))
  expect by_names("sku,{one}", "{other},sku") == ["sku+{one} > sku+{other}"]
}

test "different names don't pair up, and nor do bare names or those for a row's position" {
  (one, other) =
    each(("line1", "line2"), ("bins", "bin"), ("दिन", "दान"), ("OBJECTID", "object_id"))
  expect by_names("sku,{one}", "sku,{other}") == []
  name = each("id", "Code", "key_no", "row_id", "FID", "Sr No", "_c0", "", "x")
  expect by_names("sku,{name}", "sku,{name}") == []
}

test "every set of two or three pairs is tried, within the target's first four columns" {
  expect by_names("aa,bb,cc,ee,ff,dd", "aa,bb,cc,dd,ee").sorted().map(set => copy set.cut(' ').0)
    == [
      "aa+bb", "aa+bb+cc", "aa+bb+dd", "aa+cc", "aa+cc+dd", "aa+dd", "bb+cc", "bb+cc+dd", "bb+dd",
      "cc+dd",
    ]
}

test "no set of pairs uses a column twice" {
  expect by_names("sku,SKU,bin", "sku,bin") == ["sku+bin > sku+bin", "SKU+bin > sku+bin"]
  expect by_names("sku", "sku,SKU") == []
}

test "columns with no namesakes pair up if the map links them, in either direction" {
  customers = repeating("customers", "tenant,id")
  orders = repeating("orders", "tenant,customer_id")
  others = repeating("tickets", "customer_id")
  expect tried([others, orders, customers]) == ["tenant+customer_id > tenant+id"]
  expect tried([customers, orders]) == ["tenant+id > tenant+customer_id"]
}

test "columns pair up if the map warns of their join, unless either has a namesake" {
  buyers = repeating("buyers", "tenant,cust_no")
  expect tried([buyers, repeating("orders", "tenant,customer_id")])
    == ["tenant+cust_no > tenant+customer_id"]
  expect tried([buyers, repeating("orders", "tenant,customer_id,aa,bb,cust_no")]) == []
  expect tried([
    repeating("buyers", "tenant,cust_no,customer_id"),
    repeating("orders", "tenant,customer_id"),
  ]) == ["tenant+customer_id > tenant+customer_id"]
}

test "a coincidence pairs nothing" {
  files: List<(Text, Text)> = [
    ("bins", "depot_id,size\n1,0\n1,1\n"),
    repeating("picks", "depot_id,weight"),
  ]
  expect tried(files, wants_coincidences: true) == []
}

test "small numbers that share only a label can be part of a key, but not all of it" {
  source = repeating("reviews", "quantity,Unit Price,hall_id", each("", "text"))
  expect tried([source, repeating("surveys", "town,quantity,unitprice,hall_id")]).sorted() == [
    "Unit Price+hall_id > unitprice+hall_id",
    "quantity+Unit Price+hall_id > quantity+unitprice+hall_id",
    "quantity+hall_id > quantity+hall_id",
  ]
}

test "a first column's name, or a key's in either spelling, is more than a label" {
  (source, target) = each(
    ("year,month", "year,month"),
    ("lineno,month", "town,line_no,month"),
    ("line_no,month", "town,lineno,month"),
    ("survey,month", "town,survey,month"),
  )
  expect tried([repeating("reviews", source), repeating("surveys", target)]).size == 1
}

test "a table from a pipe is in no candidate" {
  files = [repeating("orders", "tenant,customer_id"), repeating("customers", "tenant,id")]
  expect tried(files, [each("orders", "customers")]) == []
}

expect Candidate { source: [0, 1, 2], target: [7, 5, 6] }.reversed()
  == Candidate { source: [5, 6, 7], target: [1, 2, 0] }
