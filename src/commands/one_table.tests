// Runs the command with --table.
import json
import server/scenarios { CommandResult, run_command, write_file }
import /src/main { example, expect_map, joins, with_files, with_shop }
import /src/report { Report }

const store: [(Str, [u8])] = [
  ("customers.csv", "id,name\n1,Ann\n2,Bo\n3,Cy\n4,Di\n"),
  ("orders.csv", "id,customer_id\n11,1\n12,1\n13,2\n14,7\n15,\n"),
  ("tickets.csv", "subject,customer_id\nlate,1\nlost,1\nbent,3\n"),
  (
    "order_lines.csv",
    "order_id,line_no,sku\n11,1,AX-10\n11,2,BK-27\n12,1,AX-10\n12,2,CM-35\n13,1,BK-27\n",
  ),
  ("products.csv", "sku,title\nAX-10,Axe\nBK-27,Book\nCM-35,Comb\n"),
  ("returns.csv", "reason,order_id,line_no\nbig,11,1\nbig,11,1\nsmall,11,2\nsmall,12,1\n"),
  ("memos.csv", "text\nhello\nworld\n"),
]

test "--table shows what a table refers to, and what refers to it" with scenarios {
  expect_map("--table orders", store, """
    7 tables, 15 columns, 26 rows

    order_lines.order_id: 5 rows
      -> orders.id: likely, score 88, many to one
           overlap:  3 of 3 values found among the target's 5
           evidence: it names the table, and the values are small numbers
           join:     5 rows inner, 5 left

    orders.customer_id: 5 rows, 1 with no value
      -> customers.id: possible, score 57, many to one
           overlap:  2 of 3 values found among the target's 4
           evidence: it names the table, and the values are small numbers
           join:     3 rows inner, 5 left
           orphans:  1 value in 1 row: "7" (1)

    returns.order_id: 4 rows
      -> orders.id: likely, score 87, many to one
           overlap:  2 of 2 values found among the target's 5
           evidence: it names the table, and the values are small numbers
           join:     4 rows inner, 4 left

    Joins that would multiply rows:
      column              matching rows  joined to            matching rows  result
      orders.customer_id              2  tickets.customer_id              2       4
    """)
}

test "--table keeps keys of several columns, and counts only the warnings that are left"
    with scenarios {
  expect_map("--table order_lines --warnings 1", store, """
    7 tables, 15 columns, 26 rows

    order_lines.order_id: 5 rows
      -> orders.id: likely, score 88, many to one
           overlap:  3 of 3 values found among the target's 5
           evidence: it names the table, and the values are small numbers
           join:     5 rows inner, 5 left

    order_lines.sku: 5 rows
      -> products.sku: likely, score 82, many to one
           overlap:  3 of 3 values found among the target's 3
           evidence: they share a key's name, and the values are distinctive
           join:     5 rows inner, 5 left

    returns.(order_id, line_no): 4 rows
      -> order_lines.(order_id, line_no): likely, many to one
           overlap:  3 of 3 values found among the target's 5
           join:     4 rows inner, 4 left

    Joins that would multiply rows:
      column               matching rows  joined to        matching rows  result
      order_lines.line_no              5  returns.line_no              4      11
        instead: returns.(order_id, line_no) -> order_lines.(order_id, line_no)
      and 1 more, which --warnings 2 shows
    """)
}

test "--table can be repeated, and shows nothing twice" with scenarios {
  expect_map("--table products --table tickets --table customers --table products", store, """
    7 tables, 15 columns, 26 rows

    order_lines.sku: 5 rows
      -> products.sku: likely, score 82, many to one
           overlap:  3 of 3 values found among the target's 3
           evidence: they share a key's name, and the values are distinctive
           join:     5 rows inner, 5 left

    orders.customer_id: 5 rows, 1 with no value
      -> customers.id: possible, score 57, many to one
           overlap:  2 of 3 values found among the target's 4
           evidence: it names the table, and the values are small numbers
           join:     3 rows inner, 5 left
           orphans:  1 value in 1 row: "7" (1)

    tickets.customer_id: 3 rows
      -> customers.id: likely, score 87, many to one
           overlap:  2 of 2 values found among the target's 4
           evidence: it names the table, and the values are small numbers
           join:     3 rows inner, 3 left

    Joins that would multiply rows:
      column              matching rows  joined to            matching rows  result
      orders.customer_id              2  tickets.customer_id              2       4
    """)
}

test "--warnings cuts the list after it's narrowed" with scenarios {
  expect_map("--table tickets --warnings 1", store, """
    7 tables, 15 columns, 26 rows

    tickets.customer_id: 3 rows
      -> customers.id: likely, score 87, many to one
           overlap:  2 of 2 values found among the target's 4
           evidence: it names the table, and the values are small numbers
           join:     3 rows inner, 3 left

    Joins that would multiply rows:
      column              matching rows  joined to            matching rows  result
      orders.customer_id              2  tickets.customer_id              2       4
    """)
}

test "only a named table is listed as having no links, but any as skipped" with scenarios {
  with_files(store, () => {
    write_file("broken.csv", "a,b\n1\n")
    skipped = "./broken.csv: line 2: 1 cell, but the header has 2\n"
    expect run_command("--table memos .") == CommandResult {
      exit_code: 1,
      stdout: "7 tables, 15 columns, 26 rows\n\nNo links were found.\n\n"
        + "Tables with no links:\n  memos\n\nSkipped:\n  {skipped}",
      stderr: "joinkeys: skipped {skipped}",
    }
  })
}

test "--table narrows JSON's links and warnings, and leaves the rest whole" with scenarios {
  with_files(store, () => {
    write_file("broken.csv", "a,b\n1\n")
    whole = json.decode<Report>(run_command("--json .").stdout)
    expect json.decode<Report>(run_command("--table products --json .").stdout) == Report {
      ..whole,
      relationships: whole.relationships.filter(group => group.source.columns == :one("sku")),
      composite_relationships: [],
      warnings: [],
    }

    expect joins("--table products .") == ["products 5"]
    expect whole.tables.size == 7 and whole.skipped.size == 1
  })
}

test "a column that may refer to a named table keeps its rival keys" with scenarios {
  with_files(example, () => {
    shown = run_command("--table {each("products", "products_2024")} .").stdout
    expect shown.contains("orders.sku: 6 rows, AMBIGUOUS\n  -> products_2024.sku: likely")
    expect shown.contains("  -> products.sku: likely") and not shown.contains("customer")
  })
}

test "a name that isn't a whole table's gives no map" with scenarios {
  with_shop(() => {
    name = each("order", "Orders", "orders.csv", "shop/orders", "tickets", "help", "")
    expect run_command("--table orders --table '{name}' {each("", "--json")} shop")
      == CommandResult { exit_code: 2, stderr: "joinkeys: no table named {name}\n" }
    expect run_command("--table x --table y --table x shop").stderr
      == "joinkeys: no table named x\njoinkeys: no table named y\n"
    expect joins("--table help/tickets shop") == ["customers 2"]
  })
}

test "a skipped table's name gives no map" with scenarios {
  with_shop(() => {
    write_file("shop/broken.csv", "a,b\n1\n")
    expect run_command("--table broken {each("shop", "shop/broken.csv")}") == CommandResult {
      exit_code: 2,
      stderr: "joinkeys: skipped shop/broken.csv: line 2: 1 cell, but the header has 2\n"
        + "joinkeys: no table named broken\n",
    }
  })
}
