// JSON numbers, held exactly. As floats, 0.3 wouldn't be a multiple of 0.1, and a 64-bit id could
// seem to reach a limit that it's short of.
import big { Nat }
import json

// The value is 0.digits times 10^point. The digits neither begin nor end with 0, and zero has none,
// so `==` compares values.
pub type Number { is_negative: Bool, digits: Text, point: Int }

// Returns none if the exponent is outside a 32-bit integer's range.
pub fn Number.of(number: json.Number) -> Number? {
  (mantissa, exponent_text) = split_exponent(number.source)
  exponent = try i32.of(try exponent_text.to_int())
  (whole, fraction) = mantissa.trim_prefix("-").cut('.')
  all_digits = whole + (fraction else "")
  digits = all_digits.trim_chars("0")
  if digits.is_empty() { return Number { is_negative: false, digits, point: 0 } }

  leading_zeros = all_digits.skip(0, "0")
  Number {
    is_negative: mantissa.starts_with("-"),
    digits,
    point: whole.size - leading_zeros + exponent,
  }
}

const exponent_marks = ascii_set("eE")

fn split_exponent(source: Str) -> (Str, Str) {
  at = source.find_in(exponent_marks) else return (source, "0")
  (source[..at], source[at + 1..])
}

pub fn Number.sign(self) -> Int {
  if @digits.is_empty() { 0 } else if @is_negative { -1 } else { 1 }
}

// Returns -1, 0 or 1 if this number is less than, equal to or greater than the other.
pub fn Number.compare(self, other: Number) -> Int {
  if self == other { return 0 }
  if @sign() != other.sign() { return (@sign() - other.sign()).sign() }

  is_nearer_zero = (@point, @digits[..]) < (other.point, other.digits[..])
  if is_nearer_zero { -@sign() } else { @sign() }
}

// The value is the digits, read as a whole number, times 10 to this power.
fn Number.scale(self) -> Int { @point - @digits.size }

pub fn Number.is_integer(self) -> Bool { @scale() >= 0 }

pub fn Number.to_int(self) -> Int? { @json().to_int() }

pub fn Number.is_multiple_of(self, divisor: Number) -> Bool {
  require divisor.sign() != 0

  if @sign() == 0 { return true }

  // If this has more decimal places than the divisor, its digits would have to end in 0.
  shift = u64.of(@scale() - divisor.scale()) else return false
  modulus = divisor.whole_digits()
  power = big.pow_mod(Nat.from_u64(10), Nat.from_u64(shift), modulus) else panic("it isn't 0")
  remainder = big.mul_mod(@whole_digits(), power, modulus) else panic("it isn't 0")
  remainder.is_zero()
}

fn Number.whole_digits(self) -> Nat {
  Nat.parse_decimal(@digits, @digits.size) else panic("a number other than 0 has digits")
}

// Returns the one spelling that all equal numbers share, which is the one that JavaScript uses.
pub fn Number.json(self) -> Text {
  if @sign() == 0 { return "0" }

  magnitude = if not -6 < @point <= 21 {
    fraction = if @digits.size > 1 { ".{@digits[1..]}" } else { "" }
    "{@digits[..1]}{fraction}e{if @point > 0 { "+" } else { "" }}{@point - 1}"
  } else if @is_integer() {
    @digits + "0".repeat(@scale())
  } else if @point > 0 {
    "{@digits[..@point]}.{@digits[@point..]}"
  } else {
    "0.{"0".repeat(-@point)}{@digits}"
  }

  if @is_negative { "-{magnitude}" } else { magnitude }
}
