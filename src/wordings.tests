fn words_of(column_name: Str, table_names: List<Text> = []) -> List<Text> {
  column_words(split_words(column_name), TableNames.of(table_names))
}

test "names are split into words" {
  expect words_of(each("dbRef", "DBRef", "dbREF")) == ["db", "ref"]
  expect words_of("Q4sale") == ["q4", "sale"]
  expect words_of("x_id") == ["x", "id"]
  expect words_of("old_shop_id") == ["old", "shop", "id"]
}

test "a table's name splits off only three letters, only from id, and never a key word" {
  column = each("paid", "jobkey", "keyid", "refid")
  expect words_of(column, ["pa", "jobs", "keys", "refs"]) == [column]
}
