import system { FakeDisk }

fn disk_with_table() -> FakeDisk {
  var disk = FakeDisk.new()
  disk.files["sales.csv"] = copy "id,amount\n1,2.50\n".bytes
  disk
}

with Fs, Disk, FileInfo, FileControl = disk_with_table()

test "a table whose header changes after the preview is skipped" {
  found = [Source { path: "sales.csv", file: "sales.csv", table_name: "sales", size: 17 }]
  all_tables = TableNames.of(["sales"])
  preview = Preview.of(found, Dialect {}, all_tables)
  expect load_table(found, 0, Dialect {}, all_tables, preview) succeeds

  Fs.files["sales.csv"] = copy "id,shop_id\n1,2\n".bytes
  expect attempt(found[0], () => load_table(found, 0, Dialect {}, all_tables, preview))
    is :skipped(Skipped { reason: "it changed while it was being read", .. })
}

test "a header is read from the start of a long file" {
  Fs.files["long.psv"] = "id|a,b,c\n{"1|2\n".repeat(1000)}".into_bytes()
  source = Source { path: "long.psv", file: "long.psv", table_name: "long", size: 4009 }
  expect read_header(source, Dialect {}) == ["id", "a,b,c"]
}
