// JSON numbers, held exactly. As floats, 0.3 wouldn't be a multiple of 0.1, and a 64-bit id could
// seem to reach a limit that it's short of.
import big { Integer, Nat }
import json

// The value is 0.digits times 10^point. The digits neither begin nor end with 0, and zero has none,
// so `==` compares values.
pub type Number { is_negative: Bool, digits: Text, point: Int }

pub const zero = Number { is_negative: false, digits: "", point: 0 }
pub const one = Number { is_negative: false, digits: "1", point: 1 }

// Returns none if the exponent is outside a 32-bit integer's range.
pub fn Number.of(number: json.Number) -> Number? {
  (mantissa, exponent_text) = split_exponent(number.source)
  exponent = try i32.of(try exponent_text.to_int())
  (whole, fraction) = mantissa.trim_prefix("-").cut('.')
  all_digits = whole + (fraction else "")
  digits = all_digits.trim_chars("0")
  if digits.is_empty() { return zero }

  leading_zeros = all_digits.skip(0, "0")
  Number {
    is_negative: mantissa.starts_with("-"),
    digits,
    point: whole.size - leading_zeros + exponent,
  }
}

const exponent_marks = ascii_set("eE")

fn split_exponent(source: Str) -> (Str, Str) {
  at = source.find_in(exponent_marks) else return (source, "0")
  (source[..at], source[at + 1..])
}

pub fn Number.sign(self) -> Int {
  if @digits.is_empty() { 0 } else if @is_negative { -1 } else { 1 }
}

// Returns -1, 0 or 1 if this number is less than, equal to or greater than the other.
pub fn Number.compare(self, other: Number) -> Int {
  if self == other { return 0 }
  if @sign() != other.sign() { return (@sign() - other.sign()).sign() }

  is_nearer_zero = (@point, @digits[..]) < (other.point, other.digits[..])
  if is_nearer_zero { -@sign() } else { @sign() }
}

// The value is the digits, read as a whole number, times 10 to this power.
fn Number.scale(self) -> Int { @point - @digits.size }

pub fn Number.is_integer(self) -> Bool { @scale() >= 0 }

pub fn Number.to_int(self) -> Int? { @json().to_int() }

pub fn Number.is_multiple_of(self, divisor: Number) -> Bool {
  require divisor.sign() != 0

  if @sign() == 0 { return true }

  // If this has more decimal places than the divisor, its digits would have to end in 0.
  shift = u64.of(@scale() - divisor.scale()) else return false
  modulus = divisor.whole_digits()
  power = big.pow_mod(Nat.from_u64(10), Nat.from_u64(shift), modulus) else panic("it isn't 0")
  remainder = big.mul_mod(@whole_digits(), power, modulus) else panic("it isn't 0")
  remainder.is_zero()
}

fn Number.whole_digits(self) -> Nat {
  Nat.parse_decimal(@digits, @digits.size) else panic("a number other than 0 has digits")
}

pub fn Number.negated(self) -> Number { Number { ..self, is_negative: @sign() > 0 } }

pub fn Number.magnitude(self) -> Number { Number { ..self, is_negative: false } }

pub fn Number.half(self) -> Number { scaled(@mantissa().mul_int(5), @scale() - 1) }

// An exact answer can be far longer than its inputs, as 1e2000000000 + 1 is. So this and the next
// two functions return none where they'd have to write out more than `max_zeros` zeros.
pub fn Number.plus(self, other: Number, max_zeros: Int) -> Number? {
  if @sign() == 0 { return other }
  if other.sign() == 0 { return self }

  (own, others, scale) = try aligned(self, other, max_zeros)
  scaled(own.add(others), scale)
}

// Returns the nearest multiple of the step that's greater than this number.
pub fn Number.multiple_above(self, step: Number, max_zeros: Int) -> Number? {
  require step.sign() > 0

  if @sign() < 0 and @negated().compare(step) <= 0 { return zero }
  if @sign() >= 0 and @compare(step) < 0 { return step }

  (own, unit, scale) = try aligned(self, step, max_zeros)
  steps = own.div_rem_floor(unit) else panic("it isn't 0")
  scaled(steps.quotient.add_int(1).mul(unit), scale)
}

// Returns the least number above 0 that's a multiple of both.
pub fn Number.common_multiple(self, other: Number, max_zeros: Int) -> Number? {
  require @sign() > 0 and other.sign() > 0

  (own, others, scale) = try aligned(self, other, max_zeros)
  shared = own.magnitude.gcd(others.magnitude).to_integer()
  scaled((own.div_rem_floor(shared) else panic("it isn't 0")).quotient.mul(others), scale)
}

// Returns both numbers as whole counts of one power of 10, and then that power's exponent.
fn aligned(a: Number, b: Number, max_zeros: Int) -> (Integer, Integer, Int)? {
  if (a.scale() - b.scale()).abs() > max_zeros { return none }

  scale = min(a.scale(), b.scale())
  (a.in_units_of(scale), b.in_units_of(scale), scale)
}

fn Number.in_units_of(self, scale: Int) -> Integer {
  @mantissa().mul(Integer.from_int(10).pow(@scale() - scale))
}

fn Number.mantissa(self) -> Integer {
  if @sign() == 0 { return Integer.from_int(0) }
  Integer.from_sign_and_magnitude(@is_negative, @whole_digits())
}

// Returns the mantissa times 10 to the power of the scale.
fn scaled(mantissa: Integer, scale: Int) -> Number {
  if mantissa.is_zero() { return zero }

  digits = mantissa.magnitude.decimal()
  Number {
    is_negative: mantissa.negative,
    digits: digits.trim_chars("0"),
    point: digits.size + scale,
  }
}

// Returns the one spelling that all equal numbers share, which is the one that JavaScript uses.
pub fn Number.json(self) -> Text {
  if @sign() == 0 { return "0" }

  magnitude = if not -6 < @point <= 21 {
    fraction = if @digits.size > 1 { ".{@digits[1..]}" } else { "" }
    "{@digits[..1]}{fraction}e{if @point > 0 { "+" } else { "" }}{@point - 1}"
  } else if @is_integer() {
    @digits + "0".repeat(@scale())
  } else if @point > 0 {
    "{@digits[..@point]}.{@digits[@point..]}"
  } else {
    "0.{"0".repeat(-@point)}{@digits}"
  }

  if @is_negative { "-{magnitude}" } else { magnitude }
}
