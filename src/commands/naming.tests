// Runs the command on tables whose names, or whose columns' names, decide the links.
import server/scenarios { write_file }
import /src/main { expect_map, joins, real_findings, with_shop }

test "a table is still known by its name in a subfolder, or if its name clashes" with scenarios {
  with_shop(() => {
    write_file("shop/help/tables.csv", "id\n1\n2\n")
    write_file("shop/help/exports.csv", "id\n1\n2\n3\n")
    write_file("shop/bookings.csv", "table_id\n1\n1\n1\n")
    expect joins("shop") == ["help/tables 3", "customers 2", "customers 4"]

    write_file("customers.txt", "id\n008\n")
    expect joins("shop/orders.csv shop/customers.csv customers.txt").has("customers.txt 1")
  })
}

test "a link doesn't depend on where its table is, or on what else is called that" with scenarios {
  with_shop(() => {
    (noun, file_name) = each(
      ("pet", "pets"),
      ("pet", "dbo.Pets"),
      ("dataset", "datasets_2024"),
      ("table", "dbo.Tables"),
    )
    (extension, has_clash) = each(("csv", false), ("csv", true), ("dat", false), ("dat", true))
    file = "shop/help/{file_name}.{extension}"
    write_file(file, "id\n1\n2\n")
    write_file("{file_name}.txt", "note\nnone\n")
    write_file("visits.csv", "{noun}_id\n1\n1\n2\n")

    operand = if extension == "csv" and not has_clash { "shop" } else { file }
    found = joins("visits.csv {operand} {if has_clash { "{file_name}.txt" } else { "" }}")
    expect found.count(join => join.contains(file_name) and join.ends_with(" 3")) == 1
  })
}

test "a table is known by its folder if an exporter named its file" with scenarios {
  files: [(Str, [u8])] = [
    ("d/customers/data_0.csv", "id,name\n1,a\n2,b\n3,c\n"),
    ("d/orders/data_0.csv", "id,customer_id\n1,1\n2,1\n3,2\n4,2\n"),
    ("d/shops/Sheet1.csv", "id,town\n1,p\n2,q\n"),
    ("d/vans/Sheet1.csv", "id,make\n1,r\n2,s\n3,t\n"),
    ("d/visits/dt=2024-01-01/part-1.csv", "id,shop_id\n1,1\n2,2\n3,2\n"),
    ("d/calls/dt=2024-01-01/part-1.csv", "id,visit_id\n1,3\n2,3\n3,1\n"),
  ]
  expect_map("", files, """
    6 tables, 12 columns, 18 rows

    calls/dt=2024-01-01/part-1.visit_id: 3 rows
      -> visits/dt=2024-01-01/part-1.id: likely, score 88, many to one
           overlap:  2 of 2 values found among the target's 3
           evidence: it names the table, and the values are small numbers
           join:     3 rows inner, 3 left

    orders/data_0.customer_id: 4 rows
      -> customers/data_0.id: likely, score 88, many to one
           overlap:  2 of 2 values found among the target's 3
           evidence: it names the table, and the values are small numbers
           join:     4 rows inner, 4 left

    visits/dt=2024-01-01/part-1.shop_id: 3 rows
      -> shops/Sheet1.id: likely, score 89, many to one
           overlap:  2 of 2 values found among the target's 2
           evidence: it names the table, and the values are small numbers
           join:     3 rows inner, 3 left

    Tables with no links:
      vans/Sheet1
    """)
}

test "sheets pass for parts of one table in a subfolder, but not at the top" with scenarios {
  files: [(Str, [u8])] = [
    ("d/book/Sheet1.csv", "id,name\n1,a\n2,b\n3,c\n"),
    ("d/book/Sheet2.csv", "id,town\n1,p\n2,q\n3,r\n4,s\n"),
    ("d/Sheet3.csv", "id,make\n1,t\n2,u\n"),
    ("d/Sheet4.csv", "id,item\n1,v\n2,w\n"),
  ]
  expect_map("", files, """
    4 tables, 8 columns, 11 rows

    book/Sheet1.id: 3 rows
      -> book/Sheet2.id: possible, score 59, one to one
           overlap:  3 of 3 values found among the target's 4
           evidence: the names are related, and the values are small numbers
           join:     3 rows inner, 3 left

    Tables with no links:
      Sheet3
      Sheet4
    """)
}

test "other numbers tell tables apart, part is about parts, and cust_id is a key" with scenarios {
  files: [(Str, [u8])] = [
    ("d/erp/F0101.csv", "id,name\n1,a\n2,b\n3,c\n"),
    ("d/erp/F4211.csv", "id,item\n1,d\n2,e\n"),
    ("d/erp/part.csv", "id,title\n1,f\n2,g\n3,h\n"),
    ("d/erp/customers.csv", "cust_id,town\n1,i\n2,j\n3,k\n"),
    ("d/erp/sales.csv", "till,part_id,customer_id\nl,1,2\nm,1,3\nn,2,3\n"),
  ]
  expect_map("", files, """
    5 tables, 11 columns, 14 rows

    erp/sales.part_id: 3 rows
      -> erp/part.id: likely, score 88, many to one
           overlap:  2 of 2 values found among the target's 3
           evidence: it names the table, and the values are small numbers
           join:     3 rows inner, 3 left

    erp/sales.customer_id: 3 rows
      -> erp/customers.cust_id: likely, score 88, many to one
           overlap:  2 of 2 values found among the target's 3
           evidence: it names the table, and the values are small numbers
           join:     3 rows inner, 3 left

    Tables with no links:
      erp/F0101
      erp/F4211
    """)
}

test "a time at the end of a file's name loses no warning" with scenarios {
  files: [(Str, [u8])] = [
    ("d/customers_2024-01-31T10-30-00.csv", "id,name\n1,a\n1,z\n2,b\n3,c\n"),
    ("d/orders.csv", "id,customer_id\n1,1\n2,1\n3,2\n4,2\n"),
  ]
  expect_map("", files, """
    2 tables, 4 columns, 8 rows

    orders.customer_id: 4 rows
      -> customers_2024-01-31T10-30-00.id: NOT A UNIQUE KEY, score 52, many to many
           overlap:  2 of 2 values found among the target's 3
           evidence: it names the table, and the values are small numbers
           join:     6 rows inner, 6 left
           WARNING:  the join turns 4 matching rows into 6

    Joins that would multiply rows:
      column              matching rows  joined to                         matching rows  result
      orders.customer_id              4  customers_2024-01-31T10-30-00.id              3       6
    """)
}

test "a download's number or a version loses no link or rival" with scenarios {
  files: [(Str, [u8])] = [
    ("d/customers.csv", "id,name\n1,a\n2,b\n3,c\n"),
    ("d/customers (1).csv", "id,name\n1,p\n2,q\n3,r\n4,s\n"),
    ("d/shops_v2.csv", "id,town\n1,t\n2,u\n"),
    ("d/orders.csv", "id,customer_id,shop_id\n1,1,1\n2,1,2\n3,2,2\n4,2,2\n"),
  ]
  expect_map("", files, """
    4 tables, 9 columns, 13 rows

    customers.id: 3 rows
      -> customers (1).id: possible, score 59, one to one
           overlap:  3 of 3 values found among the target's 4
           evidence: the names are related, and the values are small numbers
           join:     3 rows inner, 3 left

    orders.customer_id: 4 rows, AMBIGUOUS
      -> customers.id: likely, score 88, many to one
           overlap:  2 of 2 values found among the target's 3
           evidence: it names the table, and the values are small numbers
           join:     4 rows inner, 4 left
      -> customers (1).id: likely, score 87, many to one
           overlap:  2 of 2 values found among the target's 4
           evidence: it names the table, and the values are small numbers
           join:     4 rows inner, 4 left

    orders.shop_id: 4 rows
      -> shops_v2.id: likely, score 89, many to one
           overlap:  2 of 2 values found among the target's 2
           evidence: it names the table, and the values are small numbers
           join:     4 rows inner, 4 left
    """)
}

test "jobid names jobs, and orgid is the key of orgs" with scenarios {
  files: [(Str, [u8])] = [
    ("jobs.csv", "id,name\n1,load\n2,sort\n3,send\n"),
    ("runs.csv", "state,jobid,orgid\nok,1,2\nok,1,2\nbad,3,1\nok,9,2\n"),
    ("orgs.csv", "name,orgid\nNorth,1\nSouth,2\n"),
  ]
  expect_map("", files, """
    3 tables, 7 columns, 9 rows

    runs.jobid: 4 rows
      -> jobs.id: possible, score 58, many to one
           overlap:  2 of 3 values found among the target's 3
           evidence: it names the table, and the values are small numbers
           join:     3 rows inner, 4 left
           orphans:  1 value in 1 row: "9" (1)

    runs.orgid: 4 rows
      -> orgs.orgid: likely, score 89, many to one
           overlap:  2 of 2 values found among the target's 2
           evidence: it names the table, and the values are small numbers
           join:     4 rows inner, 4 left
    """)
}

test "three letters and id stay a plain word if no table is called that" with scenarios {
  with_shop(() => {
    write_file("work/{each("values", "test_vals", "val_types")}.csv", "id\n0\n1\n")
    write_file("work/forms.csv", "note,valid\na,0\nb,1\nc,1\n")
    write_file("work/checks.csv", "remark,valid\nd,0\ne,1\n")
    expect real_findings("work") == []
  })
}

test "bookmarks.book_id refers to books" with scenarios {
  files: [(Str, [u8])] = [
    ("d/books.csv", "book_id,title\n1,a\n1,b\n2,c\n3,d\n"),
    ("d/bookmarks.csv", "id,book_id\n1,1\n2,1\n3,2\n4,9\n"),
  ]
  expect_map("", files, """
    2 tables, 4 columns, 8 rows

    bookmarks.book_id: 4 rows
      -> books.book_id: NOT A UNIQUE KEY, score 34, many to many
           overlap:  2 of 3 values found among the target's 3
           evidence: it names the table, and the values are small numbers
           join:     5 rows inner, 6 left
           orphans:  1 value in 1 row: "9" (1)
           WARNING:  the join turns 3 matching rows into 5

    Joins that would multiply rows:
      column             matching rows  joined to      matching rows  result
      bookmarks.book_id              3  books.book_id              3       5
    """)
}

test "userroles.user_id refers to users, and isn't a damaged key" with scenarios {
  files: [(Str, [u8])] = [
    ("d/users.csv", "user_id,name\n1,a\n2,b\n3,c\n"),
    ("d/orders.csv", "order_id,user_id\n1,1\n2,1\n3,2\n4,2\n"),
    ("d/userroles.csv", "user_id,role\n1,x\n1,y\n2,x\n"),
  ]
  expect_map("", files, """
    3 tables, 6 columns, 10 rows

    orders.user_id: 4 rows
      -> users.user_id: likely, score 88, many to one
           overlap:  2 of 2 values found among the target's 3
           evidence: it names the table, and the values are small numbers
           join:     4 rows inner, 4 left

    userroles.user_id: 3 rows
      -> users.user_id: likely, score 88, many to one
           overlap:  2 of 2 values found among the target's 3
           evidence: it names the table, and the values are small numbers
           join:     3 rows inner, 3 left

    Joins that would multiply rows:
      column          matching rows  joined to          matching rows  result
      orders.user_id              4  userroles.user_id              3       6
    """)
}

test "a column that spells out a lookup table's name refers to it" with scenarios {
  files: [(Str, [u8])] = [
    ("d/reason_codes.csv", "code,label\n1,a\n1,z\n2,b\n3,c\n"),
    ("d/returns.csv", "id,reason_code\n1,1\n2,1\n3,2\n4,2\n"),
    ("d/promo_codes.csv", "id,offer\n1,p\n2,q\n3,r\n"),
    ("d/sales.csv", "till,promo_code_id\nk,1\nl,1\nm,2\nn,9\no,8\n"),
  ]
  expect_map("", files, """
    4 tables, 8 columns, 16 rows

    returns.reason_code: 4 rows
      -> reason_codes.code: NOT A UNIQUE KEY, score 52, many to many
           overlap:  2 of 2 values found among the target's 3
           evidence: it names the table, and the values are small numbers
           join:     6 rows inner, 6 left
           WARNING:  the join turns 4 matching rows into 6

    sales.promo_code_id: 5 rows
      -> promo_codes.id: possible, score 44, many to one
           overlap:  2 of 4 values found among the target's 3
           evidence: it names the table, and the values are small numbers
           join:     3 rows inner, 5 left
           orphans:  2 values in 2 rows: "8" (1), "9" (1)

    Joins that would multiply rows:
      column               matching rows  joined to          matching rows  result
      returns.reason_code              4  reason_codes.code              3       6
    """)
}

test "billing_country_code names country_codes, and zip_code doesn't" with scenarios {
  files: [(Str, [u8])] = [
    ("d/country_codes.csv", "code:label\n1:a\n2:b\n3:c\n"),
    ("d/orders.csv", "till:billing_country_code:zip_code\nk:1:1\nk:1:3\nl:2:3\n"),
  ]
  expect_map("--separator :", files, """
    2 tables, 5 columns, 6 rows

    orders.billing_country_code: 3 rows
      -> country_codes.code: likely, score 88, many to one
           overlap:  2 of 2 values found among the target's 3
           evidence: it names the table, and the values are small numbers
           join:     3 rows inner, 3 left
    """)
}

test "house numbers aren't a damaged key" with scenarios {
  files: [(Str, [u8])] = [
    ("addresses.csv", "id,number,street\n1,4,Elm\n2,4,Oak\n3,7,Ash\n4,1,Elm\n5,1,Yew\n"),
    ("orders.csv", "state,address_id\nopen,1\nopen,1\nsent,4\n"),
  ]
  expect_map("", files, """
    2 tables, 5 columns, 8 rows

    orders.address_id: 3 rows
      -> addresses.id: likely, score 87, many to one
           overlap:  2 of 2 values found among the target's 5
           evidence: it names the table, and the values are small numbers
           join:     3 rows inner, 3 left
    """)
}

test "tables aren't linked for the counters that their exporters add" with scenarios {
  files: [(Str, [u8])] = [
    ("parks.csv", "OBJECTID,Sr No,park\n1,1,p1\n2,2,p2\n3,3,p3\n"),
    ("hydrants.csv", "objectid,SR_NO,hydrant\n1,1,h1\n2,2,h2\n3,3,h3\n4,4,h4\n"),
    ("roads.csv", "FID,ogc_fid,road\n1,1,r1\n2,2,r2\n3,3,r3\n"),
    ("wells.csv", "FID,ogc_fid,well\n1,1,w1\n2,2,w2\n3,3,w3\n4,4,w4\n5,5,w5\n"),
    ("lamps.csv", "_c0,Sl. No.,lamp\n1,1,l1\n2,2,l2\n3,3,l3\n4,4,l4\n"),
    ("signs.csv", "_c0,Sl. No.,sign\n1,1,s1\n2,2,s2\n3,3,s3\n"),
  ]
  expect_map("", files, """
    6 tables, 18 columns, 22 rows

    No links were found.

    Tables with no links:
      hydrants
      lamps
      parks
      roads
      signs
      wells
    """)
}

test "layers aren't linked for their numbered positions" with scenarios {
  files: [(Str, [u8])] = [
    ("d/parks.csv", "OBJECTID_1,park\n1,a\n2,b\n3,c\n4,d\n"),
    ("d/hydrants.csv", "OBJECTID_1,hydrant\n1,e\n2,f\n3,g\n"),
    ("d/roads.csv", "FID_1,road\n1,h\n2,i\n3,j\n"),
    ("d/wells.csv", "FID_1,well\n1,k\n2,l\n"),
  ]
  expect_map("", files, """
    4 tables, 8 columns, 12 rows

    No links were found.

    Tables with no links:
      hydrants
      parks
      roads
      wells
    """)
}

test "counters aren't linked if a position's name could be short for one of their tables"
    with scenarios {
  files: [(Str, [u8])] = [
    ("d/resources.csv", "rec_no,name\n1,a\n2,b\n3,c\n4,d\n"),
    ("d/employees.csv", "rec_no,surname\n1,x\n2,y\n3,z\n"),
  ]
  expect_map("", files, """
    2 tables, 4 columns, 7 rows

    No links were found.

    Tables with no links:
      employees
      resources
    """)
}

test "ObjectID still names a table of objects" with scenarios {
  files: [(Str, [u8])] = [
    ("objects.csv", "id,title\n1,Vase\n2,Bowl\n3,Mask\n"),
    ("loans.csv", "museum,ObjectID\nLeeds,1\nYork,1\nBath,3\n"),
  ]
  expect_map("", files, """
    2 tables, 4 columns, 6 rows

    loans.ObjectID: 3 rows
      -> objects.id: likely, score 88, many to one
           overlap:  2 of 2 values found among the target's 3
           evidence: it names the table, and the values are small numbers
           join:     3 rows inner, 3 left
    """)
}
