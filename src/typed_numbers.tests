import ./money { show, show_rate }

test "amounts are read as people type them" {
  expect read_amount(each("1250.5", "1,250.50", " 1250.50 ")) == 1250.5
  expect read_amount(".5") == 0.5
  expect read_rate(each("0.75", "0.75%", ".75")) == 0.75
  expect read_whole("12,000") == 12_000
}

test "a number that would have to be guessed at or rounded is refused" {
  expect read_amount(each("", ".", "1,5", "0,500", "1.005", "-1", "1.2.3", "1000000.01", "5%"))
    is none
  expect read_amount(each("+0,500", "+0,050", ",")) is none
  expect read_rate(each("100.01", "0.125", "%")) is none
  expect read_whole(each("1.5", "99999999999999999999")) is none
}

test "a third decimal is refused even if it's a zero" {
  expect read_amount("1.500") is none
    and read_rate("0.750") is none
    and read_whole("12.000") is none
}

test "a number with an exponent is judged by its value, however it's written" {
  expect read_amount(each("1.500e3", "1.5E+0003", ".15e4", "1500.e0", "1,500.000e0", " 15e2 "))
    == 1500
  expect read_amount(each("0e0", "-0.0E-5", "0e99999999999999999999")) == 0
  expect read_rate("7.50E-01%") == 0.75
  expect read_amount(each("1e-3", "1e7", "1e1000", "1e-1000", "-1e0")) is none
  expect read_amount(each("10e9223372036854775807", ".1e-9223372036854775808")) is none
}

test "an exponent doesn't make a number of something else" {
  expect read_amount(each("e3", ".e3", "+e3", "0e", "0e+", "0ex", "1e1e1", "1e1.0", "1 e3")) is none
  expect read_amount(each(".+5e1", "+-0e1", "1.2.3e1", "1,5e3", "1,00E+06", "1e0,001")) is none
}

test "what's shown can be typed back" (amount: Amount, rate: Percent) {
  expect read_amount(show(amount)) == amount and read_rate(show_rate(rate)) == rate
}
