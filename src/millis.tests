expect parse("38:00") == 2_280_000
expect parse("0:02.5") == 2_500
expect parse("0:00.001") == 1
expect format(2_277_500) == "37:57.500"
expect format(0) == "0:00.000"
expect format(-2_001) == "-0:02.001"

test "malformed times are refused" {
  text = each("", "90", ":30", "1:5", "1:60", "-1:00", "1:+5", "1:00.", "1:00.0001", "1:00:00")
  expect parse(text) is none
}

test "times that are too long are refused" {
  text = each("16666666666:40.001", "9223372036854775807:00", "99999999999999999999:00")
  expect parse(text) is none
}

test "a time reads back as it was written" (time: Millis) { expect parse(format(time)) == time }

expect parse_shift("-0:10") == -10_000
expect parse_shift("+0:02.5") == 2_500

test "a shift has one sign, and isn't zero" {
  text = each("", "+", "-", "0:01", "+0:00", "-0:00.000", "--0:01", "+-0:01", "-+0:01", "++0:01")
  expect parse_shift(text) is none
}

test "any time but zero is a shift in each direction" (time: Millis) {
  if time == 0 { return }
  expect parse_shift("+{format(time)}") == time and parse_shift("-{format(time)}") == -time
}
