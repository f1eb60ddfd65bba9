expect Fraction(6, 21).exact() == "2/7"
expect Fraction(-6, 2).exact() == "-3"
expect Fraction(0, 9).exact() == "0"
expect Fraction(2, 7).decimal() == "0.29"
expect Fraction(-1, 8).decimal() == "-0.12" and Fraction(-3, 8).decimal() == "-0.38"
expect Fraction(1, 1000).decimal() == "<0.01" and Fraction(-1, 1000).decimal() == ">-0.01"
expect Fraction(12).decimal() == "12.00"
expect Fraction(2, 7).percent() == "29%"
expect Fraction(0).percent() == "0%" and Fraction(1, 999).percent() == "<1%"
expect Fraction(1).percent() == "100%" and Fraction(998, 999).percent() == ">99%"

type Denominator = Int where 1 <= it <= 60_000

test "arithmetic follows the school rules" (top: i16, b: Denominator, other: i16, d: Denominator) {
  a = Int(top)
  c = Int(other)
  expect Fraction(a, b).plus(Fraction(c, d)) == Fraction(a * d + c * b, b * d)
  expect Fraction(a, b).minus(Fraction(c, d)) == Fraction(a * d - c * b, b * d)
  expect Fraction(a, b).times(Fraction(c, d)) == Fraction(a * c, b * d)
  quotient = Fraction(a, b).divided_by(Fraction(c, d))
  expect quotient?.times(Fraction(c, d)) == if c == 0 { none } else { some(Fraction(a, b)) }
  expect Fraction(a, b).exceeds(Fraction(c, d)) == (a * d > c * b)
}

test "a fraction can outgrow an Int and come back" {
  tiny = Fraction(1, Int.max_value())
  huge = Fraction(Int.max_value())
  expect tiny.times(tiny).times(tiny).times(huge).times(huge) == tiny
}

// The digits of a printed number, with no point or percent sign.
fn digits(text: Str) -> Int {
  if text == "<1%" { return 0 }
  if text == ">99%" { return 100 }
  text.replace(".", "").trim_suffix("%").to_int() else panic("it's a number")
}

test "two parts of a whole still add up to it as they're printed" {
  for bottom in 1..=200 {
    for top in 0..=bottom {
      part = Fraction(top, bottom)
      expect digits(part.percent()) + digits(Fraction(1).minus(part).percent()) == 100

      // Such as par, and the margin by which a lead of 7 beats it.
      par = Fraction(5).plus(part)
      expect digits(par.decimal()) + digits(Fraction(7).minus(par).decimal()) == 700
    }
  }
}

test "only nothing is printed as nothing" (top: i8, bottom: Denominator) {
  amount = Fraction(top, bottom)
  expect (amount.decimal() is "0.00" | "-0.00") == (top == 0)
  expect (Fraction(Int(top).abs(), bottom).percent() == "0%") == (top == 0)
}
