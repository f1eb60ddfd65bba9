// Chances for a few choices, as a hat of tickets: choice i has weights[i] of the tickets.
import random { Rng }
import ./fraction { Fraction }
import ./ratio { Ratio }

pub type Mix { pub readonly weights: List<Int>, pub readonly total: Int }
  // The chances, weights[i] / total, are never negative and add up to one.
  claim every weight in @weights { weight >= 0 }
  claim @weights.sum() == @total and @total > 0

// Returns none if a weight is negative, or if there are no tickets.
pub fn Mix.of(weights: [Int]) -> Mix? {
  claim (result is not none) == (weights.all(weight => weight >= 0) and weights.sum() > 0)
  claim if result is some(mix) { mix.weights == weights }

  if weights.any(weight => weight < 0) { return none }
  total = weights.sum()
  if total == 0 { return none }
  Mix { weights: copy weights, total }
}

// Always makes this one of `count` choices.
pub fn Mix.only(choice: Size, count: Size) -> Mix {
  require choice < count

  var weights = List.filled(count, 0)
  weights[choice] = 1
  Mix { weights, total: 1 }
}

pub fn Mix.chance(self, choice: Size) -> Fraction {
  require choice < @weights.size
  claim result.equals(Ratio { top: @weights[choice], bottom: @total })

  Fraction(@weights[choice], @total)
}

proof fn scaling_scales_sum(weights: [Int], factor: Int) {
  claim weights.map(weight => weight * factor).sum() == weights.sum() * factor

  if weights.size > 0 { scaling_scales_sum(weights[..weights.size - 1], factor) }
}

// Moves `parts` out of `whole` of every choice's chance over to the favorite.
pub fn Mix.leaning(self, favorite: Size, parts: Int, whole: Int) -> Mix {
  require favorite < @weights.size, 0 <= parts <= whole, whole > 0
  claim result.total == @total * whole and result.weights.size == @weights.size
  claim every choice, weight in @weights {
    result.weights[choice]
      == weight * (whole - parts) + if choice == favorite { @total * parts } else { 0 }
  }

  var weights = @weights.map(weight => weight * (whole - parts))
  proof scaling_scales_sum(@weights, whole - parts)
  weights[favorite] += @total * parts
  Mix { weights, total: @total * whole }
}

// The sum of each choice's value times its chance.
pub spec fn Mix.mean(self, values: [Ratio]) -> Ratio {
  value = values.last() else return ratio.whole(0)
  choice = values.size - 1
  chance = Ratio { top: @weights.get(choice) else 0, bottom: @total }
  @mean(values[..choice]).plus(chance.times(value))
}

pub proof fn Mix.mean_keeps_order(self, lows: [Ratio], highs: [Ratio]) {
  require lows.size == highs.size, every at in 0..lows.size { lows[at].is_at_most(highs[at]) }
  claim @mean(lows).is_at_most(@mean(highs))

  if lows.size > 0 {
    last = lows.size - 1
    chance = Ratio { top: @weights.get(last) else 0, bottom: @total }
    @mean_keeps_order(lows[..last], highs[..last])
    ratio.plus_keeps_order(
      @mean(lows[..last]),
      @mean(highs[..last]),
      chance.times(lows[last]),
      chance.times(highs[last]),
    )
  }
}

pub proof fn Mix.mean_of_negated(self, values: [Ratio]) {
  claim @mean(values.map(value => value.negated())) == @mean(values).negated()
}

pub proof fn Mix.mean_of_equals(self, values: [Ratio], each_one: Ratio) {
  require values.size <= @weights.size, every value in values { value == each_one }
  claim @mean(values)
    .equals(Ratio { top: @weights[..values.size].sum(), bottom: @total }.times(each_one))

  if values.size > 0 {
    last = values.size - 1
    @mean_of_equals(values[..last], each_one)
  }
}

// Takes a value for each choice, and weights them by their chances.
pub fn Mix.average(self, values: [Fraction]) -> Fraction {
  require values.size == @weights.size
  claim result.equals(@mean(values.map(value => value.value())))

  spec exact = values.map(value => value.value())
  var mean = Fraction(0)
  for choice, value in values {
    // So far, it's the exact mean of the choices before this one.
    invariant mean.equals(@mean(exact[..choice]))

    spec chance = Ratio { top: @weights[choice], bottom: @total }
    share = @chance(choice).times(value)
    proof ratio.times_keeps_equality(@chance(choice).value(), chance, value.value())
    proof ratio.plus_keeps_equality(
      mean.value(),
      @mean(exact[..choice]),
      share.value(),
      chance.times(value.value()),
    )
    mean = mean.plus(share)
  }

  mean
}

// Each choice holds one run of tickets, which is as long as its weight.
spec fn Mix.holds(self, choice: Int, ticket: Int) -> Bool {
  0 <= choice < @weights.size
    and @weights[..choice].sum() <= ticket < @weights[..choice].sum() + @weights[choice]
}

fn Mix.holder_of(self, ticket: Int) -> Size {
  require 0 <= ticket < @total
  claim @holds(result, ticket)

  var left = ticket
  for choice, weight in @weights {
    if left < weight { return choice }
    left -= weight
  }

  panic("every ticket has a holder")
}

// Draws with whole numbers, so the chances aren't rounded.
pub fn Mix.draw(self, edit dice: Rng) -> Size {
  claim Rng.below.calls.size == 1
  claim last Rng.below(_, tickets) returned ticket and tickets == @total and @holds(result, ticket)
  claim result < @weights.size and @weights[result] > 0

  @holder_of(dice.below(@total))
}
