// Exact fractions. They have no size limit, since a long term's habits outgrow an Int.
import big { Integer }
import ./ratio { Ratio }

// It's kept in lowest terms, so `==` compares values.
pub type Fraction { pub readonly numerator: Integer, pub readonly denominator: Integer }
  claim @denominator.value() > 0

pub spec fn Fraction.value(self) -> Ratio {
  Ratio { top: @numerator.value(), bottom: @denominator.value() }
}

pub spec fn Fraction.equals(self, ratio: Ratio) -> Bool { @value().equals(ratio) }

pub fn Fraction.new(numerator: Int, denominator: Int = 1) -> Fraction {
  require denominator > 0
  claim result.equals(Ratio { top: numerator, bottom: denominator })

  in_lowest_terms(Integer.from_int(numerator), Integer.from_int(denominator))
}

fn in_lowest_terms(numerator: Integer, denominator: Integer) -> Fraction {
  proved require denominator.value() > 0
  claim result.equals(Ratio { top: numerator.value(), bottom: denominator.value() })

  divisor = numerator.magnitude.gcd(denominator.magnitude).to_integer()
  Fraction {
    numerator: divide_exactly(numerator, divisor),
    denominator: divide_exactly(denominator, divisor),
  }
}

fn divide_exactly(number: Integer, divisor: Integer) -> Integer {
  claim result.value() * divisor.value() == number.value()

  division = number.div_rem_truncated(divisor) else panic("a common divisor isn't zero")
  if not division.remainder.is_zero() { panic("a common divisor leaves no remainder") }
  division.quotient
}

pub fn Fraction.plus(self, other: Fraction) -> Fraction {
  claim result.equals(@value().plus(other.value()))

  in_lowest_terms(
    @numerator.mul(other.denominator).add(other.numerator.mul(@denominator)),
    @denominator.mul(other.denominator),
  )
}

pub fn Fraction.negated(self) -> Fraction {
  claim result.value() == @value().negated()

  Fraction { numerator: @numerator.neg(), denominator: @denominator }
}

pub fn Fraction.minus(self, other: Fraction) -> Fraction {
  claim result.equals(@value().plus(other.value().negated()))

  @plus(other.negated())
}

pub fn Fraction.times(self, other: Fraction) -> Fraction {
  claim result.equals(@value().times(other.value()))

  in_lowest_terms(@numerator.mul(other.numerator), @denominator.mul(other.denominator))
}

// Returns none if `divisor` is zero.
pub fn Fraction.divided_by(self, divisor: Fraction) -> Fraction? {
  claim (result is none) == divisor.equals(ratio.whole(0))
  claim if result is some(quotient) { @equals(quotient.value().times(divisor.value())) }

  if divisor.numerator.is_zero() { return none }
  in_lowest_terms(
    @numerator.mul(divisor.denominator).mul_int(divisor.numerator.sign()),
    @denominator.mul(divisor.numerator.abs()),
  )
}

pub fn Fraction.exceeds(self, other: Fraction) -> Bool {
  claim result == not @value().is_at_most(other.value())

  @numerator.mul(other.denominator).compare(other.numerator.mul(@denominator)) > 0
}

// Returns the nearest whole number. Halves go to the even one, so that 62.5% and 37.5% still add up
// to 100% once they're rounded.
pub fn Fraction.rounded(self) -> Int {
  claim Ratio { top: 2 * result - 1, bottom: 2 }.is_at_most(@value())
  claim @value().is_at_most(Ratio { top: 2 * result + 1, bottom: 2 })

  nearest = @numerator.div_rounded(@denominator, :half_even) else panic("a denominator isn't zero")
  nearest.to_int() else panic("the game's numbers fit in an Int")
}

// Such as "2/7" or "3".
pub fn Fraction.exact(self) -> Text {
  if @denominator == Integer.from_int(1) { "{@numerator}" } else { "{@numerator}/{@denominator}" }
}

// Such as "0.29". Only zero is "0.00".
pub fn Fraction.decimal(self) -> Text {
  hundredths = @times(Fraction(100)).rounded()
  if hundredths == 0 and self != Fraction(0) {
    return if @exceeds(Fraction(0)) { "<0.01" } else { ">-0.01" }
  }

  sign = if hundredths < 0 { "-" } else { "" }
  "{sign}{hundredths.abs() / 100}.{(hundredths.abs() % 100).zero_pad(2)}"
}

// Such as "29%". Only what's impossible is "0%", and only what's certain is "100%".
pub fn Fraction.percent(self) -> Text {
  match @times(Fraction(100)).rounded() {
    0 if self != Fraction(0) => "<1%"
    100 if self != Fraction(1) => ">99%"
    hundredths => "{hundredths}%"
  }
}
