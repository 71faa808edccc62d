fn written(map: Report, part_size: Size) -> Text {
  var out = List<u8>()
  write(map, bytes => out.extend(bytes), part_size)
  out.into_text_lossy()
}

test "any report is written as the library would write it" (map: Report) {
  expect written(map, 2) == json.pretty(json.encode(map)) + "\n"
}

test "a list that takes several rounds is written as the library would write it" {
  skipped = List.filled_by(70, i => report.Skipped { file: "{i}.csv", reason: "\"bad\"" })
  map = Report { tables: [], relationships: [], composite_relationships: [], warnings: [], skipped }
  expect written(map, 1) == json.pretty(json.encode(map)) + "\n"
}
