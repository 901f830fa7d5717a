test parse_whole {
  "0"                      => 0
  "-0.000"                 => 0
  "+7"                     => 7
  "0012."                  => 12
  "-1200.000000"           => -1200
  "1e+06"                  => 1_000_000
  "1.25E2"                 => 125
  ".5e1"                   => 5
  "500e-2"                 => 5
  "0e999"                  => 0
  "9007199254740993.0"     => 9_007_199_254_740_993
  "-999999999999999999"    => -999_999_999_999_999_999
  "0000000000000000000001" => 1
}

test "a fraction is refused, however small it is" {
  word = each("0.5", "1.00000000000000000000001", "15e-1", "1e-9223372036854775808")
  expect parse_whole(word) fails :not_whole
}

test "a 19th digit is refused" {
  word = each("1000000000000000000", "-1e18", "99999999999999999999", "1e9223372036854775807")
  expect parse_whole(word) fails :too_large
}

test "other words are refused" {
  word = each("", "-", ".", "e3", "1e", "1.2.3", "--1", "1,0", "nan", "inf", "0x10")
  expect parse_whole(word) fails :not_a_number
}

test binary_coordinate {
  -0.0                       => 0
  -7.0                       => -7
  9_007_199_254_740_994.0    => 9_007_199_254_740_994
  -999_999_999_999_999_872.0 => -999_999_999_999_999_872
}

test "a binary coordinate has the same limits" {
  fraction = each(0.5, -1e-300, 4_503_599_627_370_495.5, F64.nan(), -F64.infinity())
  expect binary_coordinate(fraction) fails :not_whole
  expect binary_coordinate(each(1e18, -1e18, 1e19, 1e300)) fails :too_large
}

test "the fast path reads a word as parse_whole does" {
  for start in ["0", "-0", "7", "-12", "+1", "", "999999999", "1000000000", "-999999999999999999"] {
    for fraction in ["", ".", ".0", ".5", ".050", ".000000001", ".0000000000000000010", ".-1"] {
      for exponent in ["", "e+00", "E+2", "e+009", "e+17", "e+99", "e-01", "e1", "e+0x", "e+-0"] {
        word = start + fraction + exponent
        if usual_whole(word) is some(value) { expect parse_whole(word) == value }
      }
    }
  }
}

test usual_whole {
  "-12"           => -12
  "12.000"        => 12
  "-1.250000e+02" => -125
  "-0.5E+01"      => -5
}
