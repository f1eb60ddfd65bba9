import random

expect Mix.of([]) is none and Mix.of([0, 0]) is none and Mix.of([2, -1]) is none

test "the chances add up to one, and each choice has its share of the tickets" (sizes: [u8; 3]) {
  weights = sizes.map(size => Int(size))
  mix = Mix.of(weights) else {
    expect weights == [0, 0, 0]
    return
  }

  expect mix.chance(0).plus(mix.chance(1)).plus(mix.chance(2)) == Fraction(1)
  var held = [0, 0, 0]
  for ticket in 0..mix.total { held[mix.holder_of(ticket)] += 1 }
  expect held == weights
}

test "draws follow the chances" {
  mix = Mix.of([1, 0, 3]) else panic("these are fair weights")
  var dice = random.new(1), drawn = [0, 0, 0]
  for _ in 0..40_000 { drawn[mix.draw(edit dice)] += 1 }
  expect 9_700 < drawn[0] < 10_300 and drawn[1] == 0
}

expect Mix.of([1, 3])?.average([Fraction(8), Fraction(2)]) == Fraction(7, 2)

test "a lean of 2/5 turns chances of 7/10 and 3/10 into 21/50 and 29/50" {
  mix = Mix.of([7, 3])?.leaning(1, 2, 5) else panic("these are fair weights")
  expect mix.chance(0) == Fraction(21, 50) and mix.chance(1) == Fraction(29, 50)
}

expect Mix.of([0, 2, 1])?.leaning(0, 1, 5).chance(0) == Fraction(1, 5)
