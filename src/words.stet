// The names and numbers that definitions are written with.
import scan { Scanner }
import unicode
import ./calendar { Weekday }

// Over 270 years, so a larger number is a slip. It keeps every date far inside an Int's range.
pub const max_count = 100_000

pub type Count = Int where 0 <= it <= max_count

// Consumes the next word, which is empty if something else comes next.
pub fn word(edit line: Scanner) -> Text {
  _ = line.skip_to_token()
  if line.peek() is some(first) and is_mark(first) { return "" }
  line.eat_chars_while(c => c == '_' or c.is_digit() or unicode.is_letter(c) or is_mark(c))
}

// Whether a character combines with the one before it, as an accent or a Hindi vowel sign does.
fn is_mark(c: Char) -> Bool {
  unicode.category(c) is :nonspacing_mark | :spacing_mark | :enclosing_mark
}

// Consumes `keyword` if it's the next word.
pub fn eat(edit line: Scanner, keyword: Str) -> Bool {
  var ahead = line
  if word(edit ahead) != keyword { return false }
  line = ahead
  true
}

pub fn expect_word(edit line: Scanner, keyword: Str) {
  at = next_offset(edit line)
  if not eat(edit line, keyword) { fail line.error_at(at, "expected `{keyword}`") }
}

// The offset of what comes next, for pointing at it in an error.
pub fn next_offset(edit line: Scanner) -> Size {
  _ = line.skip_to_token()
  line.offset()
}

pub fn name(edit line: Scanner) -> Text {
  at = next_offset(edit line)
  text = word(edit line)
  if text.is_empty() or text[0].is_digit() { fail line.error_at(at, "expected a name") }
  text
}

// `problem` is the message if something else comes next.
pub fn weekday(edit line: Scanner, problem: Str) -> Weekday {
  at = next_offset(edit line)
  Weekday.from_name(word(edit line).lower_ascii()) else fail line.error_at(at, problem)
}

// Reads a week's last day. Shops disagree about weeks, so there's no default.
pub fn week_ending(edit line: Scanner) -> Weekday {
  problem = "expected the week's last day, as in `ending Sunday`"
  at = next_offset(edit line)
  if not eat(edit line, "ending") { fail line.error_at(at, problem) }
  weekday(edit line, problem)
}

pub fn count(edit line: Scanner) -> Count {
  at = next_offset(edit line)
  digits = word(edit line)
  if digits.is_empty() or not digits.bytes.all(byte => byte.is_digit()) or line.peek() == '.' {
    fail line.error_at(at, "expected a whole number, such as 7")
  }

  if digits.to_int() is some(number) and Count.of(number) is some(in_range) { return in_range }
  fail line.error_at(at, "this number is above the limit of {max_count.with_commas()}")
}

pub fn signed_count(edit line: Scanner) -> Int {
  if line.eat_token("-") { -count(edit line) } else { count(edit line) }
}

// Reads `7 days` or `1 day`.
pub fn days(edit line: Scanner) -> Count {
  number = count(edit line)
  if not eat(edit line, "day") { expect_word(edit line, "days") }
  number
}
