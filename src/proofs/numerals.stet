// Why a number that's read from some digits is written as just those digits.
part of numerals

spec fn without_point(text: [u8], decimals: Int) -> [u8] {
  if not 0 < decimals < text.size { return text }
  text[..text.size - decimals - 1] + text[text.size - decimals..]
}

proof fn decimal_size(number: u32) {
  claim decimal(number).size == 1 + u64(max(number, 1)).ilog10()

  unfold decimal(number) 11
}

proof fn digits_join(a: [u8], b: [u8]) {
  claim value_of_digits(a + b, 10)
    == value_of_digits(a, 10) * 10.power(b.size) + value_of_digits(b, 10)
  decreases b.size

  if b.size > 0 { digits_join(a, b[..b.size - 1]) }
}

proof fn digits_are_below(digits: [u8]) {
  require every digit in digits { '0' <= digit <= '9' }
  claim value_of_digits(digits, 10) < 10.power(digits.size)
}

// Digits are their own number, padded to their own width.
proof fn pads_back(digits: [u8]) {
  require digits.size > 0, every digit in digits { '0' <= digit <= '9' }
  claim digits == zero_padded(value_of_digits(digits, 10), digits.size)
  decreases digits.size

  if digits.size > 1 and digits[0] == '0' {
    digits_join(digits[..1], digits[1..])
    pads_back(digits[1..])
  }
}

proof fn is_padded_number(digits: [u8], min_digits: Int) {
  require 1 <= min_digits <= digits.size <= max_digits,
    every digit in digits { '0' <= digit <= '9' }
  require digits.size == min_digits or digits[0] != '0'
  claim digits == zero_padded(value_of_digits(digits, 10), min_digits)
  claim value_of_digits(digits, 10) < 100_000_000

  pads_back(digits)
  digits_are_below(digits)
  cases digits.size
}

proof fn is_its_number_written(text: [u8], min_digits: Int, decimals: Int) {
  spec digits = without_point(text, decimals)

  require 0 <= decimals < min_digits <= digits.size <= max_digits,
    every digit in digits { '0' <= digit <= '9' }
  require digits.size == min_digits or digits[0] != '0'
  require decimals == 0 or text[text.size - decimals - 1] == '.'

  claim text == written(value_of_digits(digits, 10), min_digits, decimals)
  claim value_of_digits(digits, 10) < 100_000_000

  is_padded_number(digits, min_digits)
}

spec fn byte_of(word: u64, at: Int) -> u8 {
  if 0 <= at < 8 { u8.wrap(word >> (8 * at)) } else { 0 }
}

spec fn are_digits(word: u64) -> Bool {
  every at in 0..8 { byte_of(word, at) < 10 }
}

// The number that a word's first bytes make, if each is a digit's value.
spec fn number_in(word: u64, end: Int) -> Int {
  if end <= 0 { 0 } else { 10 * number_in(word, end - 1) + byte_of(word, end - 1) }
}

// `word` ends with the digits' values, and has zeros before them.
spec fn is_aligned(
  word: u64,
  first_word: u64,
  later_word: u64,
  digit_count: Int,
  decimals: Int,
) -> Bool {
  (decimals == 0 or byte_of(first_word, digit_count - decimals) == '.') and every at in 0..8 {
    place = at - (8 - digit_count)
    if place < 0 {
      byte_of(word, at) == 0
    } else {
      Int(byte_of(word, at)) + '0'
        == byte_of(if at < 8 - decimals { first_word } else { later_word }, place)
    }
  }
}

proof fn words_are_written(
  bytes: [u8; 9],
  digit_count: Int,
  min_digits: Int,
  decimals: Int,
  word: u64,
) {
  require 0 <= decimals < min_digits <= digit_count <= max_digits, are_digits(word)
  require is_aligned(word, bytes.load_le64(0), bytes.load_le64(1), digit_count, decimals)
  require digit_count == min_digits or byte_of(bytes.load_le64(0), 0) != '0'

  spec text = bytes[..digit_count + Int(decimals > 0)]
  claim text == written(number_in(word, max_digits), min_digits, decimals)
  claim number_in(word, max_digits) < 100_000_000

  prove every at in 0..8 { byte_of(bytes.load_le64(0), at) == bytes[at] }
  prove every at in 0..8 { byte_of(bytes.load_le64(1), at) == bytes[at + 1] }
  digits = without_point(text, decimals)
  zeros = max_digits - digit_count
  prove every place in 0..digit_count { digits[place] == Int(byte_of(word, zeros + place)) + '0' }
  prove every end in 0..zeros + 1 { number_in(word, end) == 0 }
  prove every end in 0..digit_count + 1 {
    number_in(word, zeros + end) == value_of_digits(digits[..end], 10)
  }

  is_its_number_written(text, min_digits, decimals)
}

pub proof fn padded_size(number: Int, min_digits: Int) {
  require 0 <= number < 100_000_000, 1 <= min_digits <= max_digits
  claim min_digits <= zero_padded(number, min_digits).size <= max_digits
  claim every digit in zero_padded(number, min_digits) { '0' <= digit <= '9' }
  claim value_of_digits(zero_padded(number, min_digits), 10) == number
  claim (decimal(number).size < min_digits)
    == (min_digits > 1 and number < 10.power(min_digits - 1))

  number_reads_back(number, min_digits)
  decimal_size(u32(number))
}
