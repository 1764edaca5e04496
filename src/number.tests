import ./sample_values { exact }

fn shown(number: Number?) -> Text { number?.text() else "none" }

test "scaling moves the point, and keeps every digit" {
  expect exact("12565").scaled(-3).text() == "12.565"
  expect exact("113").scaled(-3).text() == "0.113"
  expect exact("-5").scaled(-4).text() == "-0.0005"
  expect exact("1200").scaled(-2).text() == "12.00"
  expect exact("21837").scaled(1).text() == "218370"
  expect (exact("0").scaled(3).text(), exact("0").scaled(-2).text()) == ("0", "0.00")
  expect exact("{Int.max_value()}").scaled(7).text() == "92233720368547758070000000"
  expect exact("{Int.min_value()}").scaled(-9).text() == "-9223372036.854775808"
}

test "a simplified number has no trailing zeros after its point" {
  expect exact("12.00").simplified().text() == "12"
  expect exact("-1.250").simplified().text() == "-1.25"
  expect exact("120.0").simplified().text() == "120"
  expect exact("0.0105").simplified().text() == "0.0105"
  expect exact(each("0.000", "0", "0e3")).simplified().text() == "0"
}

test "equal values are simplified to the same number" (coefficient: i32, exponent: i8) {
  expect exact("{coefficient}e{exponent}").simplified()
    == exact("{coefficient}.000e{exponent}").simplified()
}

test "subtraction keeps every digit of both numbers" {
  expect exact("53").minus(exact("42.25")).text() == "10.75"
  expect exact("0.1").minus(exact("3e2")).text() == "-299.9"
  expect exact("1e30").minus(exact("1e-30")).text() == "{"9".repeat(30)}.{"9".repeat(30)}"
  expect exact("{Int.max_value()}").minus(exact("{Int.min_value()}")).text() == "{u64.max_value()}"
}

test "a fraction of a number is exact, or there's none" {
  expect shown(exact("-1.8").times_fraction(25, 9)) == "-5.0"
  expect shown(exact("0").times_fraction(25, 9)) == "0"
  expect shown(exact("{Int.max_value()}").times_fraction(1000, 1)) == "{Int.max_value()}000"
  expect exact(each("-10", "1", "3", "10")).times_fraction(25, 9) is none
}
