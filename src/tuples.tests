// Few bytes, so that parts often begin alike. They include those that the packing itself uses.
type Byte = u8 where it <= 3
type Parts = List<List<Byte>>

fn as_bytes(parts: Parts) -> List<List<u8>> { parts.map(part => part.map(byte => u8(byte))) }

fn pack(parts: [List<u8>]) -> List<u8> {
  var out = List<u8>()
  for part in parts { append_part(part, edit out) }
  out
}

test "moving any byte from one part to the next makes another value" {
  byte = u8(each(0..256))
  expect pack([['1', byte], ['3']]) != pack([['1'], [byte, '3']])
}

test "a packed value's parts can be had back" (odd: Parts, any_bytes: List<List<u8>>) {
  expect parts_of(pack(as_bytes(odd))) == as_bytes(odd)
  expect parts_of(pack(any_bytes)) == any_bytes
}

test "packed values sort by their parts' bytes" (a: Parts, b: Parts) {
  expect pack(as_bytes(a)).less(pack(as_bytes(b))) == (as_bytes(a) < as_bytes(b))
}
