// Steps in the proof that a UUID's pair stands for one spelling.
part of uuids

spec fn half_byte(bytes: [u8; 16], at: Int) -> u8 {
  require 0 <= at < 32

  if at < 16 { bytes[at] & 15 } else { bytes[at - 16] >> 4 }
}

proof fn has_one_spelling(form: Form, pair: Pair, a: [u8], b: [u8]) {
  require form.holds(pair, a)
  require b.size == form.size(),
    if form.has_dashes {
      every at in dashes { b[at] == '-' }
    }

  require every k in 0..digit_count { b[form.place_of(k)] == form.char_for(pair.half_byte(k)) }
  claim a == b
}

proof fn has_no_quote(form: Form, pair: Pair, value: [u8]) {
  require form.holds(pair, value)
  claim every at in 0..value.size { value[at] != '"' }
}
