test "numbers are read from text exactly" {
  expect read_counter("2093.417") == 2093.417
  expect read_base("-999999999.999999999") == -999_999_999.999999999
  expect read_factor("1.02345") == 1.02345
  expect read_drift_rate("-0.015") == -0.015
  expect read_allowance("0.005") == 0.005
  expect read_gravity("979812.345") == 979_812.345
  expect read_correction("-0.012") == -0.012
}

test "every digit is read, up to both ends of each range" {
  expect read_counter("2093.123456789") == 2093.123456789
  expect read_counter("0") == 0
  expect read_allowance("0") == 0

  top = "999999999.999999999"
  expect read_counter(top) == 999_999_999.999999999
  expect read_base(top) == 999_999_999.999999999
  expect read_factor(top) == 999_999_999.999999999
  expect read_drift_rate(top) == 999_999_999.999999999
  expect read_allowance(top) == 999_999_999.999999999
  expect read_gravity(top) == 999_999_999.999999999
  expect read_correction(top) == 999_999_999.999999999
  expect read_factor("-{top}") == -999_999_999.999999999
  expect read_drift_rate("-{top}") == -999_999_999.999999999
  expect read_gravity("-{top}") == -999_999_999.999999999
  expect read_correction("-{top}") == -999_999_999.999999999
}

test "a number may have a sign, spare zeros or an exponent" {
  text = each("+2093.5", "0000000000002093.5", "2093.50000000000000000000", "2.0935e3")
  expect read_counter(text) == 2093.5 and read_base(text) == 2093.5
  expect read_factor(text) == 2093.5 and read_drift_rate(text) == 2093.5
  expect read_allowance(text) == 2093.5
  expect read_gravity(text) == 2093.5 and read_correction(text) == 2093.5
}

test "an exponent has up to three digits, and may have a sign" {
  expect read_counter(each("20935e-1", "2.0935E+003")) == 2093.5
  expect read_counter("1e-9") == 0.000000001
  expect read_counter(each("2.0935e0003", "1e-10", "1e9")) is none
}

test "text that's only partly a number is refused" {
  text =
    each(" 2093.5", "2093.5 ", "2093,5", "2,093.5", "2093.5.1", "2093.123456789 mGal", "-", ".")
  expect read_counter(text) is none and read_base(text) is none
  expect read_factor(text) is none and read_drift_rate(text) is none
  expect read_allowance(text) is none
  expect read_gravity(text) is none and read_correction(text) is none
}

test "text that doesn't fit is refused, and isn't rounded" {
  text = each("", "dial", "1.0000000001", "999999999.9999999991", "1000000000", "-1000000000")
  expect read_counter(text) is none and read_base(text) is none
  expect read_factor(text) is none and read_drift_rate(text) is none
  expect read_allowance(text) is none
  expect read_gravity(text) is none and read_correction(text) is none
  expect read_counter("-0.001") is none
  expect read_allowance("-0.000000001") is none
}
