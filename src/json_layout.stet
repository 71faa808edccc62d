// Prints the report as indented JSON. Its long lists are encoded on all cores, a part at a time, so
// the whole text is never in memory.
import json { Json }
import parallel
import ./report { Report }

const parts_at_once = 32

// Gives `add` the text of `json.pretty(json.encode(map))`, and a line feed.
pub fn write<E>(map: Report, add: fn([u8]) fails E, part_size: Size = 32) {
  write_list("\{\n  \"tables\": ", map.tables, part_size, add)
  write_list(",\n  \"relationships\": ", map.relationships, part_size, add)
  write_list(",\n  \"composite_relationships\": ", map.composite_relationships, part_size, add)
  write_list(",\n  \"warnings\": ", map.warnings, 8 * part_size, add)
  write_list(",\n  \"skipped\": ", map.skipped, part_size, add)
  add("\n}\n")
}

fn write_list<T: Json, E>(before: Str, items: [T], part_size: Size, add: fn([u8]) fails E) {
  add(before)
  if items.is_empty() { return add("[]") }

  var mark = "["
  for round in items.chunks(parts_at_once * part_size) {
    for part in parallel.map(round.chunks(part_size).list(), part => indented(part)) {
      add(mark)
      add(part["[\n  [".size..part.size - "\n  ]\n]".size])
      mark = ","
    }
  }

  add("\n  ]")
}

// Two lists around the items indent them as deeply as the report does.
fn indented<T: Json>(items: [T]) -> Text {
  var written = "[["
  for i, item in items {
    if i > 0 { written.push(',') }
    json.encode_to(item, edit written)
  }

  written.add("]]")
  json.pretty(written)
}
