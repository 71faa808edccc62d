// Runs the command on tables whose keys have two or three columns.
import server/scenarios
import /src/main { expect_map }

test "a key of two columns is found, whatever their order, case and punctuation" with scenarios {
  files: [(Str, [u8])] = [
    (
      "picks.csv",
      "picker,SKU,Ware House\nAnn,K-1,AMS\nBob,K-1,AMS\nAnn,K-2,LHR\nBob,K-2,AMS\nAnn,K-1,LHR\n",
    ),
    (
      "stock.csv",
      "warehouse,sku,on_hand\nAMS,K-1,40\nAMS,K-2,0\nLHR,K-1,40\nLHR,K-2,7\nJFK,K-1,7\n",
    ),
  ]
  expect_map("", files, """
    2 tables, 6 columns, 10 rows

    picks.(SKU, Ware House): 5 rows
      -> stock.(sku, warehouse): likely, many to one
           overlap:  4 of 4 values found among the target's 5
           join:     5 rows inner, 5 left
    """)
}

test "a safe join is offered instead of each column's" with scenarios {
  files: [(Str, [u8])] = [
    ("order_lines.csv", "order_id,line_no,item\n1,1,pen\n1,2,ink\n2,1,pad\n2,2,pen\n3,1,ink\n"),
    (
      "returns.csv",
      "reason,order_id,line_no\nlate,1,2\nsize,1,2\nlate,2,1\nsize,2,3\nlate,3,NULL\n",
    ),
  ]
  expect_map("", files, """
    2 tables, 6 columns, 10 rows

    returns.(order_id, line_no): 5 rows, 1 with no value
      -> order_lines.(order_id, line_no): possible, many to one
           overlap:  2 of 3 values found among the target's 5
           join:     3 rows inner, 5 left
           orphans:  1 value in 1 row: ("2", "3") (1)

    Joins that would multiply rows:
      column                matching rows  joined to         matching rows  result
      order_lines.order_id              5  returns.order_id              5       9
        instead: returns.(order_id, line_no) -> order_lines.(order_id, line_no)
      order_lines.line_no               5  returns.line_no               3       7
        instead: returns.(order_id, line_no) -> order_lines.(order_id, line_no)
    """)
}

test "a pair may be a link that the map already has" with scenarios {
  files: [(Str, [u8])] = [
    ("customers.csv", "tenant_id,id,name\n1,1,Ann\n1,2,Bob\n2,1,Cy\n2,2,Di\n"),
    ("orders.csv", "tenant_id,id,customer_id\n1,1,1\n1,2,1\n2,1,2\n2,2,1\n"),
  ]
  expect_map("", files, """
    2 tables, 6 columns, 8 rows

    orders.customer_id: 4 rows
      -> customers.id: NOT A UNIQUE KEY, score 53, many to many
           overlap:  2 of 2 values found among the target's 2
           evidence: it names the table, and the values are small numbers
           join:     8 rows inner, 8 left
           WARNING:  the join turns 4 matching rows into 8

    orders.(tenant_id, customer_id): 4 rows
      -> customers.(tenant_id, id): likely, many to one
           overlap:  3 of 3 values found among the target's 4
           join:     4 rows inner, 4 left

    Joins that would multiply rows:
      column               matching rows  joined to         matching rows  result
      customers.tenant_id              4  orders.tenant_id              4       8
        instead: orders.(tenant_id, customer_id) -> customers.(tenant_id, id)
      orders.customer_id               4  customers.id                  4       8
        instead: orders.(tenant_id, customer_id) -> customers.(tenant_id, id)
    """)
}

test "parts never run together, and a row that lacks one has no value" with scenarios {
  files: [(Str, [u8])] = [
    ("bins.csv", "aisle_code,shelf_code\n1,23\n1,4\n5,4\n5,23\n\"a,b\",c\n\"a,b\",4\n1,NA\n1,NA\n"),
    (
      "moves.csv",
      """
        aisle_code,shelf_code
        1,23
        1,4
        1,4
        5,4
        5,23
        12,3
        a,"b,c"
        a,"b,c"
        01,23
        5,04
        1, NA
        """,
    ),
  ]
  expect_map("--missing NA --orphans 3", files, """
    2 tables, 4 columns, 19 rows

    moves.(aisle_code, shelf_code): 11 rows, 1 with no value
      -> bins.(aisle_code, shelf_code): possible, many to one
           overlap:  4 of 8 values found among the target's 6
           join:     5 rows inner, 11 left
           orphans:  4 values in 5 rows: ("a", "b,c") (2), ("01", "23") (1), ("12", "3") (1), ...

    Joins that would multiply rows:
      column           matching rows  joined to         matching rows  result
      bins.aisle_code              6  moves.aisle_code              7      22
        instead: moves.(aisle_code, shelf_code) -> bins.(aisle_code, shelf_code)
      bins.shelf_code              5  moves.shelf_code              6      15
        instead: moves.(aisle_code, shelf_code) -> bins.(aisle_code, shelf_code)
    """)
}

test "a damaged key of two columns is warned of, and isn't offered" with scenarios {
  files: [(Str, [u8])] = [
    (
      "order_lines.csv",
      "order_id,line_no\n1,1\n1,2\n2,1\n2,2\n3,1\n3,2\n4,1\n4,2\n5,1\n5,2\n2,1\n",
    ),
    ("returns.csv", "order_id,line_no\n2,1\n2,2\n4,1\n"),
  ]
  expect_map("", files, """
    2 tables, 4 columns, 14 rows

    returns.(order_id, line_no): 3 rows
      -> order_lines.(order_id, line_no): NOT A UNIQUE KEY, one to many
           overlap:  3 of 3 values found among the target's 10
           join:     4 rows inner, 4 left
           WARNING:  the join turns 3 matching rows into 4

    Joins that would multiply rows:
      column                       matching rows  joined to                        matching rows  result
      order_lines.line_no                     11  returns.line_no                              3      17
      order_lines.order_id                     5  returns.order_id                             3       8
      returns.(order_id, line_no)              3  order_lines.(order_id, line_no)              4       4
    """)
}

test "a key may have three columns, but none to spare" with scenarios {
  files: [(Str, [u8])] = [
    (
      "prices.csv",
      """
        store_id,sku,day,currency
        1,K-1,2024-01-01,EUR
        1,K-1,2024-01-02,EUR
        1,K-2,2024-01-01,EUR
        2,K-1,2024-01-01,EUR
        2,K-2,2024-01-02,EUR
        """,
    ),
    (
      "sales.csv",
      """
        till,day,store_id,sku,currency
        T1,2024-01-01,1,K-1,EUR
        T2,2024-01-01,1,K-1,EUR
        T1,2024-01-02,1,K-1,EUR
        T2,2024-01-01,2,K-1,EUR
        T1,2024-01-01,1,K-2,EUR
        """,
    ),
  ]
  expect_map("", files, """
    2 tables, 9 columns, 10 rows

    sales.(day, store_id, sku): 5 rows
      -> prices.(day, store_id, sku): likely, many to one
           overlap:  4 of 4 values found among the target's 5
           join:     5 rows inner, 5 left

    Joins that would multiply rows:
      column           matching rows  joined to       matching rows  result
      prices.store_id              5  sales.store_id              5      14
        instead: sales.(day, store_id, sku) -> prices.(day, store_id, sku)
    """)
}

test "two likely keys are ambiguous, and offers don't count as warnings" with scenarios {
  files: [(Str, [u8])] = [
    ("picks.csv", "depot_id,bin_no\n1,1\n1,1\n1,2\n2,1\n"),
    ("slots.csv", "depot_id,bin_no\n1,1\n1,2\n2,1\n2,2\n3,1\n"),
    ("stock.csv", "bin_no,depot_id\n1,1\n2,1\n1,2\n2,2\n"),
  ]
  expect_map("--warnings 2", files, """
    3 tables, 6 columns, 13 rows

    picks.(depot_id, bin_no): 4 rows, AMBIGUOUS
      -> slots.(depot_id, bin_no): likely, many to one
           overlap:  3 of 3 values found among the target's 5
           join:     4 rows inner, 4 left
      -> stock.(depot_id, bin_no): likely, many to one
           overlap:  3 of 3 values found among the target's 4
           join:     4 rows inner, 4 left

    stock.(bin_no, depot_id): 4 rows
      -> slots.(bin_no, depot_id): likely, one to one
           overlap:  4 of 4 values found among the target's 5
           join:     4 rows inner, 4 left

    Joins that would multiply rows:
      column        matching rows  joined to     matching rows  result
      picks.bin_no              4  slots.bin_no              5      11
        instead: picks.(depot_id, bin_no) -> slots.(depot_id, bin_no)
      slots.bin_no              5  stock.bin_no              4      10
        instead: stock.(bin_no, depot_id) -> slots.(bin_no, depot_id)
      and 4 more, which --warnings 6 shows
    """)
}

test "labels alone make no key, and nor does a fifth column" with scenarios {
  files: [(Str, [u8])] = [
    (
      "reviews.csv",
      """
        author,quantity,rating,hall_id,seat_no
        Ann,1,1,1,1
        Ann,1,2,1,2
        Ann,2,1,1,3
        Ann,3,3,2,1
        Ann,3,2,2,2
        Ann,2,3,2,3
        """,
    ),
    (
      "surveys.csv",
      """
        town,quantity,rating,hall_id,seat_no
        York,1,1,1,1
        York,1,2,1,2
        York,2,1,1,3
        York,3,3,2,1
        York,3,2,2,2
        York,2,3,2,3
        """,
    ),
  ]
  expect_map("", files, """
    2 tables, 10 columns, 12 rows

    No links were found.

    Joins that would multiply rows:
      column           matching rows  joined to        matching rows  result
      reviews.hall_id              6  surveys.hall_id              6      18
      reviews.seat_no              6  surveys.seat_no              6      12

    Tables with no links:
      reviews
      surveys
    """)
}

const returns_json: [u8] = embed "../../test/returns.out"

test "JSON has lists of columns and values, and each warning's safe joins" with scenarios {
  files: [(Str, [u8])] = [
    ("d/order_lines.csv", "order_id,line_no\n1,1\n1,2\n2,1\n2,2\n3,1\n"),
    ("d/returns.csv", "order_id,line_no\n1,2\n1,2\n2,1\n2,3\n"),
  ]
  expect_map("--json", files, returns_json.utf8_lossy().trim_suffix("\n"))
}
