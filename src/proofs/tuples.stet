// Why packed parts can be told apart: reading the bytes from the front gives them back.
part of tuples

spec data Reading { parts: [[u8]], part: [u8], is_escaped: Bool }

spec fn reading(packed: [u8]) -> Reading {
  byte = packed.last() else return Reading { parts: [], part: [], is_escaped: false }
  before = reading(packed[..packed.size - 1])
  if byte == 0 {
    return Reading { parts: before.parts + [before.part], part: [], is_escaped: false }
  }

  if before.is_escaped {
    return Reading { ..before, part: before.part + [byte - 1], is_escaped: false }
  }

  if byte == 1 { return Reading { ..before, is_escaped: true } }
  Reading { ..before, part: before.part + [byte] }
}

proof fn reads_part(start: [u8], part: [u8]) {
  require reading(start).part == [] and not reading(start).is_escaped
  claim reading(start + escaped(part)) == Reading { ..reading(start), part }
  decreases part.size

  if part.last() is some(last) { reads_part(start, part[..part.size - 1]) }
}

proof fn unpacks(parts: [[u8]]) {
  claim reading(packing(parts)) == Reading { parts, part: [], is_escaped: false }
  decreases parts.size

  if parts.size > 0 {
    unpacks(parts[..parts.size - 1])
    reads_part(packing(parts[..parts.size - 1]), parts[parts.size - 1])
  }
}
