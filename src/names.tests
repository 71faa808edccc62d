import ./positions
import ./words { key_words }

// A blank name has no words, so it only keeps a column from being first.
pub fn name_in(table_name: Str, column_name: Str, is_first: Bool, tables: List<Text> = []) -> Name {
  header: List<Text> = if is_first { [column_name] } else { ["", column_name] }
  parse_header(table_name, header, TableNames.of(tables))[header.size - 1]
}

// Compares two names written as table.column. `is_first` is about the target.
fn judge(source: Str, target: Str, is_first: Bool = true, others: List<Text> = []) -> Match {
  (source_table, some(source_column)) = source.cut_last('.') else panic("no column")
  (target_table, some(target_column)) = target.cut_last('.') else panic("no column")
  tables = others + [copy source_table, copy target_table]
  if source_table != target_table {
    return compare(
      name_in(source_table, source_column, false, tables),
      name_in(target_table, target_column, is_first, tables),
      false,
    )
  }

  header: List<Text> = ["", target_column, source_column]
  parsed = parse_header(source_table, header[Int(is_first)..], TableNames.of(tables))
  compare(parsed[parsed.size - 1], parsed[parsed.size - 2], true)
}

test "a column may name a table in many styles" {
  column = each(
    "customer_id",
    "CustomerID",
    "customerid",
    "Billing Customer No",
    "id_customer",
    "customer",
  )
  target = each(
    "customers.id",
    "dbo.DimCustomer.CustomerKey",
    "crm/customers_2024_01.ID",
    "customers.cust_no",
  )
  expect judge("orders.{column}", target) == :names_table
}

test "a column may name a table whose name has a key word or a word about storage" {
  column = each(
    "country_code",
    "CountryCodeID",
    "countrycodeid",
    "billing_country_code",
    "fk_country_code",
  )
  target = each("country_codes.code", "CountryCodes.country_code", "countrycodes_2024.id")
  expect judge("orders.{column}", target) == :names_table
  expect judge("loans.old_book_copy_id", "book_copies.book_copy_id") == :names_table
}

test "part of a table's whole name, or the whole name of a column's own table, names no table" {
  expect judge("orders.{each("zip_code", "code_count")}", "codes.id") == :unrelated
  expect judge("orders.code", "reason_codes.code") == :unrelated
  expect judge("reason_codes.reason_code", "reason_codes.id") == :unrelated
  expect judge("sales_order_items.sales_order_item_id", "order_items.id") == :unrelated
  expect judge("customers_2024.customer_id", "customers.customer_id") == :similar
  expect judge("orders/export.export_id", "customers/export.id") == :unrelated
  expect judge("orders.customer_id", "customers/export.export_id") == :unrelated
}

test "a whole name refers to its table's plainest key" {
  all_tables = TableNames.of(["book_copies", "loans"])
  reference = parse_header("loans", ["book_copy_id"], all_tables)[0]
  header =
    parse_header("book_copies", [each("id", "book_copy_id"), "book_id", "number"], all_tables)
  expect compare(reference, header[0], false) == :names_table
  expect compare(reference, header[1], false) == :unrelated
  expect header[2].is_number_beside_id()
  expect compare(reference, parse_header("book_copies", ["book_id"], all_tables)[0], false)
    == :names_table
}

test "a plural matches its singular" {
  (one, many) = each(
    ("category", "categories"),
    ("movie", "movies"),
    ("address", "addresses"),
    ("status", "statuses"),
    ("warehouse", "warehouses"),
    ("batch", "batches"),
    ("person", "people"),
  )
  expect judge("notes.{one}_id", "{many}.id") == :names_table
}

test "a shared name counts only if it's a key's" {
  expect judge("orders.sku", "products.sku") == :same_key
  expect judge("orders.customer_id", "tickets.CustomerId", is_first: false) == :same_key
  expect judge("orders.quantity", "returns.quantity", is_first: false) == :same_label
  expect judge("orders.order_id", "shipments.order_id") == :same_label
  expect judge("orders.o_custkey", "customer.c_custkey") == :names_table
}

test "abbreviations, hierarchies and copies are similar" {
  expect judge(each("staff.dept_no", "staff.department2_id"), "departments.id") == :similar
  expect judge("returns.item_id", "order_items.id") == :similar
  expect judge("orders.customer_email", "customers.email") == :similar
  expect judge("staff.manager_id", "staff.id") == :similar
  expect judge("customers_archive.id", "customers.id") == :similar
}

test "an abbreviation counts beside the table that it's short for" {
  expect judge("staff.department_id", "dept.id") == :similar
  expect judge("orders.cust_id", "tickets.customer_id", others: ["customers"]) == :similar
  expect judge("orders.customer_id", "tickets.cust_id", others: ["customers"]) == :similar
}

test "generic names and quantities suggest nothing" {
  generic = each("id", "code", "row_id", "index", "Unnamed: 0", "#1", "col1", "n", "")
  expect judge("orders.{generic}", "customers.{generic}") == :unrelated
  expect judge(each("days.order_count", "days.num_orders", "days.border_id"), "orders.id")
    == :unrelated
  expect judge("returns.order_id", "order_items.id") == :unrelated
  expect judge("staff.manager_id", "orders.id") == :unrelated
  expect judge("notes.zone17_id", "zone18.id") == :unrelated
}

test "no name for a row's position suggests a link, however it's run together" {
  (position, key_word) = (each(positions.position_words), each(key_words))
  joined = "{position}{each("", "_", " ")}{key_word}"
  column = each(joined, joined.upper_ascii())
  expect judge("cats.{column}", "ships.{column}") == :unrelated
}

// Returns the name in every mix of capitals and small letters.
fn every_case(name: Str) -> List<Text> {
  var spellings: List<Text> = [""]
  for char in name.chars {
    forms = Set.of(["{char}".lower_ascii(), "{char}".upper_ascii()]).keys()
    spellings = spellings.flat_map(start => forms.map(form => start + form))
  }

  spellings
}

test "an exporter's name for a position suggests no link, whatever its case and punctuation" {
  var counters: List<Text> = ["objectid", "fid", "ogc_fid", "_c0", "_c7", "_c120"]
  for mark in ["", " ", "_", ".", ". ", "-", "/", "–", "\u{a0}"] {
    counters.extend(["sr{mark}no", "sl{mark}no", "sr{mark}no.", "s{mark}l{mark}no{mark}"])
  }

  (counter, is_first) = (each(counters), each(false, true))
  for spelling in every_case(counter) {
    for other in [spelling, counter, counter.upper_ascii()] {
      expect judge("parks.{spelling}", "roads.{other}", is_first) == :unrelated
    }
  }
}

test "a shared name that only resembles a position's still suggests a link" {
  column = each("object_id", "Object ID", "position", "line_no", "prepaid", "c0", "_c0x", "sr_id")
  expect judge("parks.{column}", "roads.{column}") == :same_key
}

test "a row's position can still be referred to" {
  expect judge("loans.{each("OBJECTID", "ObjectID")}", "objects.{each("id", "OBJECTID")}")
    == :names_table
  expect judge("trees.park_objectid", "parks.OBJECTID") == :similar
  expect judge("photos.object_id", "parks.OBJECTID") == :same_key
}

test "a word that only starts like a position's name still suggests a link" {
  column = each("rowan", "color", "colors_id", "recipe", "sequel")
  expect judge("cats.{column}", "ships.{column}") == :same_key
}

test "a name with no words, or a table's own key, refers to nothing" {
  expect judge(each("orders.", "orders.#2"), "customers.id") == :unrelated
  expect judge("items.item_id", "sales.old_item_id") == :unrelated
}

test "a hierarchy points to its table's key or first column" {
  expect judge("staff.manager", "staff.id", is_first: false) == :similar
  expect judge("staff.manager", "staff.badge") == :similar
  expect judge("staff.manager", "staff.badge", is_first: false) == :unrelated
}

test "tables that are only numbered aren't copies of each other" {
  prefix = each("", "F", "table_")
  century = each("00", "20")
  expect judge("{prefix}{century}01.id", "{prefix}{century}02.id") == :unrelated
}

test "a file whose name says nothing goes by its folder" {
  file = each("data", "2024-01-05", "part-00000-c000")
  expect judge("orders/{file}.id", "customers/{file}.id") == :unrelated
  expect judge("orders/{file}.customer_id", "customers/{file}.id") == :names_table
}

test "numbers tell tables apart, even after a word about storage" {
  expect judge("erp/sales_data_1.id", "erp/sales_data_2.id") == :unrelated
}

test "any names can be compared" (tables: [Text; 2], columns: [Text; 2], is_first: Bool) {
  _ = compare(
    name_in(tables[0], columns[0], false),
    name_in(tables[1], columns[1], is_first),
    false,
  )
}
