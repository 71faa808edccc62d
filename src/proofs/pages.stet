// Why a whole number's key, and then its code, stand for just that number.
part of pages

proof fn key_is_spelled(stems: Stems, key: u64, stem: Int, min_digits: Int, number: Int) {
  require 0 <= stem < stems.spelled.size, 1 <= min_digits <= numerals.max_digits
  require 0 <= number < 100_000_000, key == plain_key(stem, min_digits, number)
  claim stems.spelling(key) == stems.spelled[stem] + zero_padded(number, min_digits)

  prove key >> stem_shift == stem
  prove key & ((1 << width_shift) - 1) == number
  prove u32.wrap(key) >> width_shift
    == if decimal(number).size < min_digits { min_digits } else { unpadded }
}
