// Exact arithmetic. In floats, 0.102 isn't the mean of 0.100 and 0.104, so a reading that equals
// the end of a curve could fall off it.
import big { Integer }
import ./rational { Rational }

// This isn't kept in lowest terms, so compare by `is_below` and `equals`, and not by `==`.
pub type Fraction { numerator: Integer, denominator: Integer } where denominator.sign() > 0

pub spec fn Fraction.exact(self) -> Rational {
  claim result.is_valid()

  Rational { top: @numerator.value(), bottom: @denominator.value() }
}

pub fn Fraction.whole(number: Int) -> Fraction {
  Fraction { numerator: Integer.from_int(number), denominator: Integer.from_int(1) }
}

// The decimal that a float prints as. Up to 15 digits, that's the one that it was read from.
pub fn Fraction.decimal(number: F64) -> Fraction {
  (digits, exponent) = number.decimal_digits() else panic("only finite numbers are read")
  Fraction.whole(digits).times(power_of_ten(exponent))
}

fn power_of_ten(exponent: Int) -> Fraction {
  ten = Integer.from_int(10)
  Fraction { numerator: ten.pow(max(exponent, 0)), denominator: ten.pow(max(-exponent, 0)) }
}

pub fn Fraction.is_positive(self) -> Bool { @numerator.sign() > 0 }

pub fn Fraction.is_below(self, other: Fraction) -> Bool {
  claim result == @exact().is_below(other.exact())

  @numerator.mul(other.denominator).compare(other.numerator.mul(@denominator)) < 0
}

pub fn Fraction.equals(self, other: Fraction) -> Bool {
  not @is_below(other) and not other.is_below(self)
}

pub fn Fraction.plus(self, other: Fraction) -> Fraction {
  claim result.exact() == @exact().plus(other.exact())

  Fraction {
    numerator: @numerator.mul(other.denominator).add(other.numerator.mul(@denominator)),
    denominator: @denominator.mul(other.denominator),
  }
}

pub fn Fraction.minus(self, other: Fraction) -> Fraction {
  claim result.exact() == @exact().minus(other.exact())

  @plus(Fraction { ..other, numerator: other.numerator.neg() })
}

pub fn Fraction.times(self, other: Fraction) -> Fraction {
  claim result.exact() == @exact().times(other.exact())

  Fraction {
    numerator: @numerator.mul(other.numerator),
    denominator: @denominator.mul(other.denominator),
  }
}

pub fn Fraction.over(self, divisor: Fraction) -> Fraction {
  require divisor.is_positive()

  claim result.exact() == @exact().times(divisor.exact().inverse())

  @times(Fraction { numerator: divisor.denominator, denominator: divisor.numerator })
}

pub fn mean(numbers: [Fraction]) -> Fraction {
  require numbers.size > 0

  // Unlike `plus`, this finds the least common denominator, which keeps a long sum small.
  var total = Fraction.whole(0)
  for number in numbers {
    common = total.denominator.magnitude.gcd(number.denominator.magnitude).to_integer()
    total_scale = quotient(number.denominator, common, :floor)
    number_scale = quotient(total.denominator, common, :floor)
    total = Fraction {
      numerator: total.numerator.mul(total_scale).add(number.numerator.mul(number_scale)),
      denominator: total.denominator.mul(total_scale),
    }
  }

  total.over(Fraction.whole(numbers.size))
}

fn quotient(dividend: Integer, divisor: Integer, rounding: Round) -> Integer {
  dividend.div_rounded(divisor, rounding) else panic("no denominator is zero")
}

// The whole number that's nearest to the square root. A half rounds up.
pub fn Fraction.rounded_root(self) -> Integer {
  require @numerator.sign() >= 0

  halves = quotient(@numerator.mul_int(4), @denominator, :floor).magnitude.sqrt()
  quotient(halves.to_integer(), Integer.from_int(2), :ceiling)
}

const significant_digits = 4

// Rounded to four significant digits, with no exponent and no zeros at the end of its decimals.
pub fn Fraction.rounded_text(self) -> Text {
  if @numerator.is_zero() { return "0" }
  places = significant_digits - 1 - @leading_power()
  scaled = @times(power_of_ten(places))
  digits = quotient(scaled.numerator.abs(), scaled.denominator, :half_up).decimal()
  sign = if @is_positive() { "" } else { "-" }
  if places <= 0 { return "{sign}{digits}{"0".repeat(-places)}" }
  padded = digits.pad_start(places + 1, '0')
  point = padded.size - places
  "{sign}{padded[..point]}.{padded[point..]}".without_trailing_zeros()
}

// The power of ten that the first significant digit stands for.
fn Fraction.leading_power(self) -> Int {
  unsigned = Fraction { ..self, numerator: @numerator.abs() }
  power = unsigned.numerator.decimal().size - @denominator.decimal().size
  if unsigned.is_below(power_of_ten(power)) { power - 1 } else { power }
}
