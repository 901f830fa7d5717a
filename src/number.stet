// Reads whole numbers exactly, however a mesh program chose to print them.
import ./refusal { Problem }

// With 18 digits, several coordinates can be added or subtracted in 64 bits.
const max_digits = 18
const largest = 999_999_999_999_999_999
const digits = ascii_set("0123456789")

// Accepts 12, -12.000 and 1.2e+01. It never goes through a float, which would round.
pub fn parse_whole(word: [u8]) -> Int {
  is_negative = word.starts_with("-")
  unsigned = if is_negative or word.starts_with("+") { word[1..] } else { word }
  (mantissa, exponent) = unsigned.cut_in(ascii_set("eE"))
  power = if exponent is some(text) { text.to_int() else fail Problem.not_a_number } else { 0 }
  (whole, after_point) = mantissa.cut('.')
  fraction = after_point else "".bytes
  written = concat([whole, fraction])
  if written.is_empty() or written.skip(0, digits) < written.size { fail Problem.not_a_number }

  without_trailing_zeros = written.trim_end_chars("0")
  significant = without_trailing_zeros.trim_start_chars("0")
  if significant.is_empty() { return 0 }

  zeros = i128(power) + whole.size - without_trailing_zeros.size
  if zeros < 0 { fail Problem.not_whole }
  if significant.size + zeros > max_digits { fail Problem.too_large }
  value = significant.parse_digits(10) else panic("18 digits fit in an Int")
  magnitude = value * Int(10).pow(Int(zeros))
  if is_negative { -magnitude } else { magnitude }
}

pub fn coordinate(word: [u8]) -> Int { usual_whole(word) else parse_whole(word) }

// A fast path for words such as -12, 12.000 and 1.200000e+01. For any other word, good or bad, it
// returns none and leaves the word to `parse_whole`.
inline fn usual_whole(word: [u8]) -> Int? {
  var (value, at) = try leading_integer(word, 0)
  if at == word.size { return value }

  // A fraction's digits join the value, up to the last that isn't 0.
  var power = 0
  if word[at] == '.' {
    end = word.skip(at + 1, digits)
    if end > max_digits { return none }
    fraction = word[at + 1..end].trim_end_chars("0")
    var magnitude = value.abs()
    for digit in fraction { magnitude = 10 * magnitude + (digit - '0') }
    (value, power, at) = (if word[0] == '-' { -magnitude } else { magnitude }, -fraction.size, end)
  }

  if at < word.size {
    if word[at] is not ('e' | 'E') or word.get(at + 1) != '+' { return none }
    (exponent, end) = try leading_integer(word, at + 2)
    if end < word.size or word[at + 2] == '-' { return none }
    power += exponent
  }

  if not 0 <= power < max_digits { return none }
  whole = try value.checked_mul(Int(10).pow(power))
  if -largest <= whole <= largest { whole } else { none }
}

// Whether a word will do as a number that nothing uses. Programs have many ways to print one that
// isn't finite, such as -nan(ind) and 1.#INF, so only its start matters.
pub inline fn is_numeric(word: [u8]) -> Bool {
  unsigned = if word.first() is some('-' | '+') { word[1..] } else { word }
  unsigned.first() is some('0'..='9' | '.')
    or unsigned.starts_with_no_case_ascii("nan")
    or unsigned.starts_with_no_case_ascii("inf")
}

// Every number type of a binary file fits in an F64 without rounding.
pub inline fn binary_coordinate(value: F64) -> Int {
  whole = value.to_int(-largest, largest) else {
    fail if value.is_finite() { Problem.too_large } else { Problem.not_whole }
  }

  if F64(whole) != value { fail Problem.not_whole }
  whole
}

// Reads an optional minus sign and 1 to 18 digits, and returns their value and where they end.
pub inline fn leading_integer(text: [u8], start: Int) -> (Int, Int)? {
  is_negative = text.get(start) == '-'
  first_digit = start + Int(is_negative)
  var value = 0, at = first_digit
  while text.get(at) is some(byte) and byte.is_digit() {
    if at - first_digit == max_digits { return none }
    value = 10 * value + (byte - '0')
    at += 1
  }

  if at == first_digit { return none }
  (if is_negative { -value } else { value }, at)
}
