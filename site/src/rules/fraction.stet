// Exact fractions of any size. A few generations of heirs can outgrow a 64-bit denominator.
import big { Nat }

// A fraction that is zero or more. It's kept in lowest terms, so `==` compares values.
pub type Fraction { pub readonly numerator: Nat, pub readonly denominator: Nat }
  claim @denominator.value() > 0

pub spec fn Fraction.top(self) -> Int { @numerator.value() }
pub spec fn Fraction.bottom(self) -> Int { @denominator.value() }

// Claims have no division, so they say that a fraction is top / bottom by multiplying across.
pub spec fn Fraction.equals(self, top: Int, bottom: Int) -> Bool {
  @top() * bottom == top * @bottom()
}

pub fn Fraction.new(numerator: Nat, denominator: Nat) -> Fraction {
  require not denominator.is_zero()
  claim result.equals(numerator.value(), denominator.value())
  claim (result.top() == 0) == (numerator.value() == 0)

  // The library's gcd isn't proved, so it only proposes a divisor.
  common = numerator.gcd(denominator)
  if exact_quotient(numerator, common) is some(top)
      and exact_quotient(denominator, common) is some(bottom) {
    return Fraction { numerator: top, denominator: bottom }
  }

  Fraction { numerator, denominator }
}

pub fn exact_quotient(number: Nat, divisor: Nat) -> Nat? {
  claim if result is some(quotient) {
    divisor.value() > 0 and quotient.value() * divisor.value() == number.value()
  }

  division = try number.div_rem(divisor)
  if division.remainder.is_zero() { division.quotient } else { none }
}

pub fn ratio(numerator: u64, denominator: u64) -> Fraction {
  require denominator > 0
  claim result.equals(numerator, denominator)

  Fraction(Nat.from_u64(numerator), Nat.from_u64(denominator))
}

pub fn zero() -> Fraction {
  claim result.top() == 0

  ratio(0, 1)
}

pub fn one() -> Fraction {
  claim result.top() == result.bottom()

  ratio(1, 1)
}

pub fn Fraction.is_zero(self) -> Bool {
  claim result == (@top() == 0)

  @numerator.is_zero()
}

pub fn Fraction.is_one(self) -> Bool {
  claim result == (@top() == @bottom())

  @numerator.compare(@denominator) == 0
}

pub fn Fraction.exceeds(self, other: Fraction) -> Bool {
  claim result == (@top() * other.bottom() > other.top() * @bottom())

  @numerator.mul(other.denominator).compare(other.numerator.mul(@denominator)) > 0
}

pub fn Fraction.plus(self, other: Fraction) -> Fraction {
  claim result.equals(@top() * other.bottom() + other.top() * @bottom(), @bottom() * other.bottom())

  sum = @numerator.mul(other.denominator).add(other.numerator.mul(@denominator))
  Fraction(sum, @denominator.mul(other.denominator))
}

// Returns none if `other` is the larger.
pub fn Fraction.minus(self, other: Fraction) -> Fraction? {
  spec top = @top() * other.bottom() - other.top() * @bottom()
  claim if result is some(left) { left.equals(top, @bottom() * other.bottom()) } else { top < 0 }

  difference = try @numerator.mul(other.denominator).checked_sub(other.numerator.mul(@denominator))
  Fraction(difference, @denominator.mul(other.denominator))
}

pub fn Fraction.times(self, other: Fraction) -> Fraction {
  claim result.equals(@top() * other.top(), @bottom() * other.bottom())

  Fraction(@numerator.mul(other.numerator), @denominator.mul(other.denominator))
}

pub fn Fraction.divided_by(self, other: Fraction) -> Fraction {
  require not other.is_zero()
  claim result.equals(@top() * other.bottom(), @bottom() * other.top())

  Fraction(@numerator.mul(other.denominator), @denominator.mul(other.numerator))
}

pub fn total(fractions: [Fraction]) -> Fraction {
  var sum = zero()
  for fraction in fractions { sum = sum.plus(fraction) }
  sum
}

// The nearest float, for drawing. No share is ever worked out from one.
pub fn Fraction.to_float(self) -> F64 {
  @numerator.to_integer().divide_to_float(@denominator.to_integer())
    else panic("the fraction is too large to draw")
}

pub fn Fraction.text(self) -> Text {
  if @denominator == Nat.from_u64(1) { "{@numerator}" } else { "{@numerator}/{@denominator}" }
}

// Writes up to two decimals, after a ≈ if that isn't exact.
pub fn Fraction.decimal(self) -> Text {
  hundredths = @times(ratio(100, 1))
  rounded = hundredths.plus(ratio(1, 2))
  division = rounded.numerator.div_rem(rounded.denominator) else panic("no denominator is zero")
  digits = division.quotient.decimal().pad_start(3, fill: '0')
  (units, decimals) = (digits[..digits.size - 2], digits[digits.size - 2..])
  sign = if hundredths.denominator == Nat.from_u64(1) { "" } else { "≈" }
  if decimals == "00" { return "{sign}{units}" }
  "{sign}{units}.{decimals.strip_suffix("0") else decimals}"
}

pub fn Fraction.percent(self) -> Text { "{@times(ratio(100, 1)).decimal()}%" }
