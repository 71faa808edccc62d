test "a date is dropped from a table's name, and other numbers aren't" {
  expect TableName(each("job2024", "jobs_19991231")).topic == ["job"]
  expect TableName("job4211").topic == ["job4211"] and TableName("job20").topic == ["job20"]
}

test "parts and sheets say something, unless they're one numbered piece" {
  name = each("part", "parts_2024", "part_master_2024", "dbo.Part", "parts/data", "parts_2024/data")
  expect TableName("erp/{name}").topic == ["part"]
  expect TableName("erp/{each("sheet", "sheets")}").topic == ["sheet"]
  expect TableName("erp/parts_1").topic == ["part1"]
}

test "only a folder is a partition" {
  expect TableName("erp/shop=north").topic == ["shop", "north"]
  expect TableName("table=customers/data").says_nothing
}
