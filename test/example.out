6 tables, 15 columns, 23 rows

orders.customer_id: 6 rows, 1 with no value
  -> customers.id: likely, score 66, many to one
       overlap:  3 of 4 values found among the target's 4
       evidence: it names the table, and the values are small numbers
       join:     4 rows inner, 6 left
       orphans:  1 value in 1 row: "7" (1)

orders.sku: 6 rows, AMBIGUOUS
  -> products_2024.sku: likely, score 82, many to one
       overlap:  3 of 3 values found among the target's 3
       evidence: they share a key's name, and the values are distinctive
       join:     6 rows inner, 6 left
  -> products.sku: likely, score 81, many to one
       overlap:  3 of 3 values found among the target's 4
       evidence: they share a key's name, and the values are distinctive
       join:     6 rows inner, 6 left

products_2024.sku: 3 rows
  -> products.sku: likely, score 81, one to one
       overlap:  3 of 3 values found among the target's 4
       evidence: they share a key's name, and the values are distinctive
       join:     3 rows inner, 3 left

tickets.customer_id: 3 rows, 1 with no value
  -> customers.id: likely, score 86, many to one
       overlap:  1 of 1 value found among the target's 4
       evidence: it names the table, and the values are small numbers
       join:     2 rows inner, 3 left

tickets.shop_id: 3 rows
  -> shops.id: NOT A UNIQUE KEY, score 53, many to many
       overlap:  2 of 2 values found among the target's 2
       evidence: it names the table, and the values are small numbers
       join:     5 rows inner, 5 left
       WARNING:  the join turns 3 matching rows into 5

Joins that would multiply rows:
  column              matching rows  joined to            matching rows  result
  tickets.shop_id                 3  shops.id                         3       5
  orders.customer_id              2  tickets.customer_id              2       4
