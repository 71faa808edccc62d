// Runs the command on files that have to be found, split or skipped.
import server/scenarios { run_command, write_file }
import /src/main { joins, table_names, with_shop }

test "each table is found once, and gets a name of its own" with scenarios {
  with_shop(() => {
    expect table_names("shop shop/orders.csv") == ["customers", "help/tickets", "orders"]
    write_file("orders.txt", "id\n1\n")
    expect table_names("shop/orders.csv orders.txt") == ["orders.txt", "shop/orders.csv"]
  })
}

test "the separator can be given" with scenarios {
  with_shop(() => {
    write_file("staff.csv", "id:manager_id\n1:\n2:1\n3:1\n")
    expect joins("staff.csv --separator :") == ["staff 2"]
    expect joins("staff.csv --separator tab") == []
    expect run_command("staff.csv --separator ab").exit_code == 2
  })
}

test "a damaged table is skipped and reported, and the rest are compared" with scenarios {
  with_shop(() => {
    write_file("shop/bad.csv", "a,b\n1\n")
    result = run_command("shop")
    expect result.exit_code == 1
    expect result.stderr == "joinkeys: skipped shop/bad.csv: line 2: 1 cell, but the header has 2\n"
    expect result.stdout.contains("shop/bad.csv")
    expect joins("shop") == ["customers 2", "customers 4"]
  })
}

test "an error's line is right when line endings are mixed" with scenarios {
  with_shop(() => {
    write_file("mixed.csv", "a,b\n1,2\r3,4\r5,6\r\n7,8,9\n")
    result = run_command("mixed.csv")
    expect result.exit_code == 2 and result.stdout == ""
    expect result.stderr.contains("line 5: 3 cells")
  })
}
