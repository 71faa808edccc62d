import ./names { name_in }

test "a name that's ruled out is never suggested as a link" {
  var all = List<Name>()
  for table_name in ["customers", "order_items", "data"] {
    for column in [
      "id", "customer", "email", "old_customer_email", "item", "order_item", "parent", "cust_no",
      "date", "",
    ] {
      all.extend([name_in(table_name, column, false), name_in(table_name, column, true)])
    }
  }

  for other in all {
    var mentions = Mentions()
    mentions.add(other)
    for name in all.filter(name => not mentions.may_link(name)) {
      for is_same_table in [false, true] {
        expect not compare(name, other, is_same_table).suggests_link()
        expect not compare(other, name, is_same_table).suggests_link()
      }
    }
  }
}

test "ordinary attributes are ruled out" {
  var mentions = Mentions()
  for column in ["id", "customer_id", "amount", "created_at"] {
    mentions.add(name_in("refunds", column, column == "id"))
  }

  expect not mentions.may_link(name_in("orders", each("amount", "created_at"), false))
}

test "what's kept of a very long name is no longer than the name" {
  var mentions = Mentions()
  mentions.add(name_in("genes", List.filled_by(1000, i => "gene{i}").join(" "), true))
  expect mentions.tails.keys().sum(tail => tail.size) <= 1000
}

test "a long name isn't ruled out, on either side of the words that are kept" {
  column = List.filled_by(each(5..=9), i => "part{i}").join("_")
  key = name_in("customers", column, false)
  reference = name_in("orders", "old_customer_{column}", false)
  expect compare(reference, key, false) == :similar
  for (name, other) in [(key, reference), (reference, key)] {
    var mentions = Mentions()
    mentions.add(other)
    expect mentions.may_link(name)
  }
}
