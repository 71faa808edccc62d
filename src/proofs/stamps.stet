// How a word holds its digits.
part of stamps

proof fn same_digits_same_word(a: u64, b: u64) {
  claim (a == b)
    == every place in 0..max_places { digit_in(a, place) == digit_in(b, place) } by bits
}

proof fn adds_digit(packed: u64, place: Int, digit: Int) {
  require 0 <= place < max_places, 0 <= digit < 16, digit_in(packed, place) == 0
  claim every other in 0..max_places {
    digit_in(packed | (u64(digit) <<% shift_of(place)), other)
      == if other == place { digit } else { digit_in(packed, other) }
  }
}
