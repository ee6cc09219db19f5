fn number(text: Str) -> Number {
  Number.of(json.Number.of(text) else panic("not JSON")) else panic("out of range")
}

test "a number's spelling makes no difference" {
  expect number(each("1.0", "10e-1", "0.1E+1", "1e0000000000000000000000")) == number("1")
  expect number(each("-0", "0.00", "0e99")) == number("0")
}

test "numbers that a float would confuse are told apart" {
  expect number("9007199254740993").compare(number("9007199254740992")) == 1
  expect number("1e-400").compare(number("0")) == 1
  expect number("-1e400").compare(number("-1e401")) == 1
}

test "an exponent that's out of range is refused" {
  expect Number.of(try json.Number.of(each("1e2147483648", "1e-99999999999999999999"))) is none
}

test "multiples are exact" {
  expect number("0.3").is_multiple_of(number("0.1"))
  expect number("1e2000000000").is_multiple_of(number("0.25"))
  expect not number("1e2000000000").is_multiple_of(number("3"))
  expect not number("19.995").is_multiple_of(number("0.01"))
}

test "every Int reads back" (n: Int) {
  expect number("{n}").to_int() == n and number("{n}.0").to_int() == n
  expect number("{n}.5").to_int() is none
}

expect number("9223372036854775808").to_int() is none

type Places = Int where 0 <= it <= 4

test "comparing and dividing numbers agrees with whole ten-thousandths" (
  a: i16,
  a_places: Places,
  b: i16,
  b_places: Places,
) {
  x = number("{a}e-{a_places}")
  y = number("{b}e-{b_places}")
  exact_x = Int(a) * Int(10).pow(4 - a_places)
  exact_y = Int(b) * Int(10).pow(4 - b_places)
  expect x.compare(y) == (exact_x - exact_y).sign()
  expect (x.json() == y.json()) == (exact_x == exact_y)
  expect x.is_integer() == (exact_x % 10_000 == 0)
  if b != 0 { expect x.is_multiple_of(y) == (exact_x % exact_y == 0) }
}

test "a number is spelled as the standard library spells it" (digits: i16, exponent: i8) {
  source = "{digits}e{exponent}"
  expect number(source).json() == json.normalize(source)
}

test "arithmetic on numbers agrees with whole ten-thousandths" (
  a: i16,
  a_places: Places,
  b: i16,
  b_places: Places,
) {
  x = number("{a}e-{a_places}")
  y = number("{b}e-{b_places}")
  exact_x = Int(a) * Int(10).pow(4 - a_places)
  exact_y = Int(b) * Int(10).pow(4 - b_places)
  expect x.negated() == number("{-exact_x}e-4")
  expect x.half() == number("{exact_x * 5}e-5")
  expect x.plus(y, 9) == number("{exact_x + exact_y}e-4")
  if b > 0 {
    expect x.multiple_above(y, 9) == number("{(exact_x.floor_div(exact_y) + 1) * exact_y}e-4")
  }

  if a > 0 and b > 0 {
    expect x.common_multiple(y, 9) == number("{exact_x / exact_x.gcd(exact_y) * exact_y}e-4")
  }
}

test "a huge exponent is only a problem if the answer is long" {
  huge = number("1e2000000000")
  tiny = number("1e-2000000000")
  expect huge.plus(one, 100) is none and huge.multiple_above(one, 100) is none
  expect huge.multiple_above(huge, 100) == number("2e2000000000") and zero.plus(tiny, 100) == tiny
  expect tiny.multiple_above(one, 100) == one and tiny.negated().multiple_above(one, 100) == zero
}
