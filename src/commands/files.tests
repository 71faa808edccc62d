// Runs the command on files that have to be found, split or skipped.
import server/scenarios { CommandResult, run_command, write_file }
import /src/main { expect_map, joins, table_names, with_files, with_shop }

test "each table is found once, and gets a name of its own" with scenarios {
  with_shop(() => {
    expect table_names("shop shop/orders.csv") == ["customers", "help/tickets", "orders"]
    write_file("orders.txt", "id\n1\n")
    expect table_names("shop/orders.csv orders.txt") == ["orders.txt", "shop/orders.csv"]
  })
}

test "the separator can be given" with scenarios {
  with_shop(() => {
    write_file("staff.csv", "id:manager_id\n1:\n2:1\n3:1\n")
    expect joins("staff.csv --separator :") == ["staff 2"]
    expect joins("staff.csv --separator tab") == []
    expect run_command("staff.csv --separator ab").exit_code == 2
  })
}

test "a damaged table is skipped and reported, and the rest are compared" with scenarios {
  with_shop(() => {
    write_file("shop/bad.csv", "a,b\n1\n")
    result = run_command("shop")
    expect result.exit_code == 1
    expect result.stderr == "joinkeys: skipped shop/bad.csv: line 2: 1 cell, but the header has 2\n"
    expect result.stdout.contains("shop/bad.csv")
    expect joins("shop") == ["customers 2", "customers 4"]
  })
}

test "an error's line is right when line endings are mixed" with scenarios {
  with_shop(() => {
    write_file("mixed.csv", "a,b\n1,2\r3,4\r5,6\r\n7,8,9\n")
    result = run_command("mixed.csv")
    expect result.exit_code == 2 and result.stdout == ""
    expect result.stderr.contains("line 5: 3 cells")
  })
}

test "a table may have a byte order mark, semicolons, quotes and CR LF" with scenarios {
  files: [(Str, [u8])] = [
    (
      "staff.csv",
      "\u{feff}id;manager_id;name\r\n1;;\"Ann; head\"\r\n2;1;Bo\r\n3;\"1\";Cy\r\n4;2;Di\r\n",
    ),
  ]
  expect_map("", files, """
    1 table, 3 columns, 4 rows

    staff.manager_id: 4 rows, 1 with no value
      -> staff.id: possible, score 56, many to one
           overlap:  2 of 2 values found among the target's 4
           evidence: the names are related, and the values are small numbers
           join:     3 rows inner, 4 left
    """)
}

test "each part of a split table is a key of its own, with its own orphans" with scenarios {
  files: [(Str, [u8])] = [
    ("d/customers/part-00000-fe9a-c000.csv", "id\n1\n2\n3\n"),
    ("d/customers/part-00001-fe9a-c000.csv", "id\n4\n5\n6\n"),
    (
      "d/orders/part-00000-fe9a-c000.csv",
      "id,customer_id\n1,1\n2,2\n3,2\n4,4\n5,9\n6,9\n7,9\n8,10\n",
    ),
  ]
  expect_map("--orphans 2", files, """
    3 tables, 4 columns, 14 rows

    orders/part-00000-fe9a-c000.customer_id: 8 rows
      -> customers/part-00000-fe9a-c000.id: possible, score 35, many to one
           overlap:  2 of 5 values found among the target's 3
           evidence: it names the table, and the values are small numbers
           join:     3 rows inner, 8 left
           orphans:  3 values in 5 rows: "9" (3), "10" (1), ...
      -> customers/part-00001-fe9a-c000.id: possible, score 17, many to one
           overlap:  1 of 5 values found among the target's 3
           evidence: it names the table, and the values are small numbers
           join:     1 row inner, 8 left
           orphans:  4 values in 7 rows: "9" (3), "2" (2), ...
    """)
}

test "one run may have a repeated file, names that clash and a table to skip" with scenarios {
  files: [(Str, [u8])] = [
    ("sales.csv", "till,shop_id\na,1\na,1\nb,2\n"),
    ("old/shops.csv", "id,town\n1,p\n2,q\n"),
    ("new/shops.tsv", "id\tcity\n1\tr,s\n2\tt\n3\tu\n"),
    ("bad.csv", "a,b\n1,2\n3,\"4\n5,6\n"),
  ]
  map = """
    3 tables, 6 columns, 8 rows

    old/shops.csv.id: 2 rows
      -> new/shops.tsv.id: possible, score 58, one to one
           overlap:  2 of 2 values found among the target's 3
           evidence: the names are related, and the values are small numbers
           join:     2 rows inner, 2 left

    sales.shop_id: 3 rows, AMBIGUOUS
      -> old/shops.csv.id: likely, score 89, many to one
           overlap:  2 of 2 values found among the target's 2
           evidence: it names the table, and the values are small numbers
           join:     3 rows inner, 3 left
      -> new/shops.tsv.id: likely, score 88, many to one
           overlap:  2 of 2 values found among the target's 3
           evidence: it names the table, and the values are small numbers
           join:     3 rows inner, 3 left

    Skipped:
      bad.csv: line 3: a quote is never closed
    """
  with_files(files, () => {
    expect run_command("sales.csv old/shops.csv new/shops.tsv bad.csv sales.csv") == CommandResult {
      exit_code: 1,
      stdout: "{map}\n",
      stderr: "joinkeys: skipped bad.csv: line 3: a quote is never closed\n",
    }
  })
}
