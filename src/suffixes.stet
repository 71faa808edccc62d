// Drops what only tells one export of a table from another: the dates, the version or the
// download's number in its name.
import ./words { split_words, without_number }

const months: List<Text> = [
  "january", "february", "march", "april", "may", "june", "july", "august", "september", "october",
  "november", "december",
]

// These go with the numbers of a time, a quarter or a version.
const markers: List<Text> = ["t", "at", "h", "m", "s", "am", "pm", "z", "utc", "gmt", "q", "v"]

// A number, or a word in lower case. `gap` is the punctuation before it.
type Token { text: Text, gap: Text, end: Size }

// Returns a name's words, without its suffix or any year.
pub fn undated_words(name: Str, noise: [Text]) -> List<Text> {
  split_words(without_suffix(name, noise)).map(word => copy without_year(word))
}

// A year alone starts no suffix, and may be in the middle of a name, as in tax_2024_rates. So it's
// dropped from the word that it follows, along with any more digits. Other numbers stay, since they
// may be all that tells two tables apart, as in F0101 and F4211.
fn without_year(word: Str) -> Str {
  stem = without_number(word)
  number = word.trim_prefix(stem)
  starts_with_year = number.size >= 4 and is_year(number[..4])
  if starts_with_year and stem.size >= 3 { stem } else { word }
}

// A suffix starts with a date or the like, and may go on with any numbers, such as a time's, and
// with the `noise` words. Numbers before it stay, as in F0101_v2.
pub fn without_suffix(name: Str, noise: [Text]) -> Str {
  tokens = tokens_of(name)
  last_word = tokens.find_last_where(token => not token.may_be_in_suffix(noise)) else -1
  for at in last_word + 1..tokens.size {
    // F20240131 may be all of a table's name.
    is_apart = at == 0 or not tokens[at].gap.is_empty() or tokens[at - 1].text.size >= 3
    if is_apart and starts_suffix(tokens[at..], name) {
      return if at == 0 { "" } else { name[..tokens[at - 1].end] }
    }
  }

  name
}

fn Token.may_be_in_suffix(self, noise: [Text]) -> Bool {
  @is_number() or is_month_name(@text) or markers.has(@text) or noise.has(@text)
}

fn Token.is_number(self) -> Bool { @text[0].is_digit() }

fn starts_suffix(tokens: [Token], name: Str) -> Bool {
  require not tokens.is_empty()

  first = tokens[0]
  is_in_parentheses = first.gap.ends_with("(") and name[first.end..].starts_with(")")
  is_version =
    tokens is [v, number, ..] and v.text == "v" and number.gap == "" and number.is_number()
  (first.is_number() and (is_in_parentheses or is_timestamp(first.text)))
    or is_version
    or starts_date(tokens)
}

// That's seconds or milliseconds since 1970, or a date and perhaps a time with nothing between.
fn is_timestamp(number: Str) -> Bool {
  if number.size is not 8 | 12 | 14 { return number.size is 10 | 13 }
  (is_year(number[..4]) and are_day_and_month(number[4..6], number[6..8]))
    or (are_day_and_month(number[..2], number[2..4]) and is_year(number[4..8]))
}

// A year and quarter count as a date.
fn starts_date(tokens: [Token]) -> Bool {
  [a, b, c, ..] = tokens else return false
  if is_year(a.text) {
    return are_day_and_month(b.text, c.text) or is_quarter(b.text, c.text)
  }

  if is_year(c.text) {
    return are_day_and_month(a.text, b.text) or is_quarter(a.text, b.text)
  }

  // Any three numbers could end in a year of two digits, so they must be written as a date is.
  is_written_as_date =
    is_month_name(a.text) or is_month_name(b.text) or (b.gap == c.gap and b.gap is "-" | ".")
  is_written_as_date
    and are_day_and_month(a.text, b.text)
    and c.is_number()
    and c.text.size == 2
    and not (tokens.get(3) is some(next) and next.gap == c.gap and is_year(next.text))
}

fn is_year(text: Str) -> Bool { text.size == 4 and text.to_int() is some(1900..=2099) }

fn is_quarter(letter: Str, number: Str) -> Bool {
  letter == "q" and number is "1" | "2" | "3" | "4"
}

// They may be in either order.
fn are_day_and_month(a: Str, b: Str) -> Bool {
  (is_day(a) and is_month(b)) or (is_month(a) and is_day(b))
}

fn is_day(text: Str) -> Bool { text.size <= 2 and text.to_int() is some(1..=31) }

fn is_month(text: Str) -> Bool {
  (text.size <= 2 and text.to_int() is some(1..=12)) or is_month_name(text)
}

fn is_month_name(text: Str) -> Bool { months.any(month => month == text or month[..3] == text) }

// Splits at punctuation, between letters and digits, and before a capital after a small letter.
fn tokens_of(name: Str) -> List<Token> {
  var tokens = List<Token>(), gap_start: Size = 0, at: Size = 0
  while at < name.size {
    start = at
    at += 1
    if not is_in_token(name[start]) { continue }
    while at < name.size and continues_token(name[at - 1], name[at]) { at += 1 }
    tokens.push(Token { text: name[start..at].lower_ascii(), gap: name[gap_start..start], end: at })
    gap_start = at
  }

  tokens
}

fn is_in_token(byte: u8) -> Bool { byte.is_digit() or byte.is_letter() or byte >= 0x80 }

fn continues_token(previous: u8, byte: u8) -> Bool {
  is_in_token(byte)
    and previous.is_digit() == byte.is_digit()
    and not (previous is 'a'..='z' and byte is 'A'..='Z')
}
