// Runs the command on values that are missing, padded or likely to match by chance.
import server/scenarios { write_file }
import /src/main { expect_map, joins, table_names, with_shop }

test "007 doesn't match 7" with scenarios {
  with_shop(() => { expect joins("shop") == ["customers 2", "customers 4"] })
}

test "missing values never match, and options say which they are" with scenarios {
  with_shop(() => {
    values = "a\nNA\nNULL\nnull\n\\N\n\n\"\"\n"
    write_file("regions.csv", "id\n{values}")
    write_file("sites.csv", "region_id\n{values}")
    expect joins("regions.csv sites.csv") == ["regions 2"]
    expect joins("regions.csv sites.csv --missing NA") == ["regions 1"]
    expect joins("regions.csv sites.csv --keep-nulls") == ["regions 5"]
  })
}

test "a cell of spaces and tabs is missing" with scenarios {
  files: [(Str, [u8])] = [
    ("customers.csv", "name,card_no\nAnn,KA1\nBob,   \nCy,KB2\nDi,   \nEd,KC3\n"),
    (
      "sales.csv",
      "total,card_no\n1.50,KA1\n2.50,   \n3.50,KA1\n4.50,\"\t \"\n5.50,KB2\n6.50,KC3\n",
    ),
  ]
  expect_map("", files, """
    2 tables, 4 columns, 11 rows

    sales.card_no: 6 rows, 2 with no value
      -> customers.card_no: likely, score 73, many to one
           overlap:  3 of 3 values found among the target's 3
           evidence: they share a key's name, and the values are distinctive
           join:     4 rows inner, 6 left
    """)
}

test "a padded marker is missing, but other values keep their spaces" with scenarios {
  files: [(Str, [u8])] = [
    ("customers.csv", "name, code\nAnn, AX1\nBob, BX2\nCy, NULL\nDi, NA \n"),
    (
      "orders.csv",
      "total, customer_code\n1.50, AX1\n2.50, NULL\n3.50, NA \n4.50,BX2\n5.50, \\N\n6.50, BX2\n",
    ),
  ]
  expect_map(each("--missing NA", "--missing ' NA\t'"), files, """
    2 tables, 4 columns, 10 rows

    orders.customer_code: 6 rows, 3 with no value
      -> customers.code: possible, score 52, one to one
           overlap:  2 of 3 values found among the target's 2
           evidence: it names the table, and the values are distinctive
           join:     2 rows inner, 6 left
           orphans:  1 value in 1 row: "BX2" (1)
    """)
}

test "with --keep-nulls, a padded NULL is a value, and a blank is still missing" with scenarios {
  files: [(Str, [u8])] = [
    ("customers.csv", "name,code\nAnn,AX1\nBob, NULL\nCy, \n"),
    ("orders.csv", "total,customer_code\n1.50,AX1\n2.50, NULL\n3.50,NULL\n4.50, \n5.50,AX1\n"),
  ]
  expect_map("--keep-nulls", files, """
    2 tables, 4 columns, 8 rows

    orders.customer_code: 5 rows, 1 with no value
      -> customers.code: possible, score 52, many to one
           overlap:  2 of 3 values found among the target's 2
           evidence: it names the table, and the values are distinctive
           join:     3 rows inner, 5 left
           orphans:  1 value in 1 row: "NULL" (1)
    """)
}

test "dates and amounts are linked if a name suggests it, or as coincidences" with scenarios {
  with_shop(() => {
    wide_name = "x".repeat(each(1, 5000))
    write_file("rates.csv", "{wide_name},day,amount\na,2024-01-01,1.50\nb,2024-01-02,2.50\n")
    write_file("sales.csv", "n,rate_day,amount\n7,2024-01-01,1.50\n8,2024-01-01,1.50")
    write_file("bare.csv", "only,header")
    expect joins("rates.csv sales.csv bare.csv") == ["rates 2"]
    expect joins("rates.csv sales.csv --coincidences").count(join => join == "rates 2") == 2
    expect table_names("rates.csv bare.csv") == ["bare", "rates"]
  })
}

test "--coincidences lists small numbers that only happen to be in a key" with scenarios {
  files: [(Str, [u8])] = [
    ("d/shops.csv", "id,town\n1,p\n2,q\n3,r\n4,s\n"),
    ("d/sales.csv", "till,quantity\na,1\na,2\nb,2\n"),
  ]
  expect_map("--coincidences", files, """
    2 tables, 4 columns, 7 rows

    sales.quantity: 3 rows
      -> shops.id: coincidence, score 12, many to one
           overlap:  2 of 2 values found among the target's 4
           evidence: the names say nothing, and the values are small numbers
           join:     3 rows inner, 3 left

    Tables with no links:
      sales
      shops
    """)
}
