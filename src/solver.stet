// Solves a zero-sum game in which one side picks a row of a table, and the other a column.
import ./fraction { Fraction }
import ./mix { Mix }
import ./ratio { Ratio }

// What the side that picks the row gains, and the other side loses.
pub data Payoffs { rows: List<List<Fraction>> }
  where rows.size > 0 and rows[0].size > 0 and every row in rows { row.size == rows[0].size }

pub fn Payoffs.width(self) -> Size { @rows[0].size }

pub spec fn Payoffs.row_values(self, at: Int) -> [Ratio] {
  require 0 <= at < @rows.size

  @rows[at].map(cell => cell.value())
}

pub spec fn Payoffs.column_values(self, at: Int) -> [Ratio] {
  require 0 <= at < @width()

  @rows.map(row => row[at].value())
}

fn Payoffs.column(self, at: Size) -> List<Fraction> {
  require at < @width()
  claim result.map(cell => cell.value()) == @column_values(at)

  @rows.map(row => row[at])
}

// The same game, as the side that picks the column sees it.
fn Payoffs.flipped(self) -> Payoffs {
  claim result.rows.size == @width() and result.width() == @rows.size
  claim every row in 0..@rows.size {
    result.column_values(row) == @row_values(row).map(value => value.negated())
  }

  Payoffs { rows: List.filled_by(@width(), column => @rows.map(row => row[column].negated())) }
}

// What this mix of rows gains on average against the column that's worst for it.
fn Payoffs.guarantee(self, mix: Mix) -> Fraction {
  claim mix.weights.size == @rows.size
  claim every column in 0..@width() { result.value().is_at_most(mix.mean(@column_values(column))) }

  var least = mix.average(@column(0))
  for column in 1..@width() {
    invariant every done in 0..column { least.value().is_at_most(mix.mean(@column_values(done))) }

    gain = mix.average(@column(column))
    if least.exceeds(gain) { least = gain }
  }

  least
}

// Picks row `first` by this chance, and otherwise row `second`. Returns none if it's no chance.
fn Payoffs.split(self, first: Size, second: Size, chance: Fraction) -> Mix? {
  tickets = chance.denominator.to_int() else panic("a day's chances fit in an Int")
  share = chance.numerator.to_int() else panic("a day's chances fit in an Int")
  var weights = List.filled(@rows.size, 0)
  weights[first] += share
  weights[second] += tickets - share
  Mix.of(weights)
}

// The mix of two rows against which two columns do equally well, if there's exactly one.
fn Payoffs.balance(self, first: Size, second: Size, left: Size, right: Size) -> Mix? {
  first_gap = @rows[first][left].minus(@rows[first][right])
  second_gap = @rows[second][left].minus(@rows[second][right])
  @split(first, second, try second_gap.divided_by(second_gap.minus(first_gap)))
}

// When either side has at most two choices, a best mix is a single row, or else a pair of rows that
// balances a pair of columns.
fn Payoffs.candidates(self) -> List<Mix> {
  var found = List.filled_by(@rows.size, row => Mix.only(row, @rows.size))
  for (first, second) in pairs(@rows.size) {
    found.append(
      pairs(@width()).filter_map(((left, right)) => @balance(first, second, left, right))
    )
  }

  found
}

fn pairs(count: Size) -> List<(Size, Size)> {
  var found = List<(Size, Size)>()
  for second in 0..count {
    for first in 0..second { found.push((first, second)) }
  }

  found
}

fn Payoffs.safest_mix(self) -> Mix {
  mixes = @candidates()
  guarantees = mixes.map(mix => @guarantee(mix))
  var best = 0
  for at, guarantee in guarantees {
    if guarantee.exceeds(guarantees[best]) { best = at }
  }

  mixes[best]
}

// `value` is the average payoff when either side plays its mix and the other does its best.
pub data Solution { rows: Mix, columns: Mix, value: Fraction }

// If one mix gains at least the value and the other gives up at most that, neither can be bettered.
pub spec fn Payoffs.has_best_mixes(self, solution: Solution) -> Bool {
  value = solution.value.value()
  solution.rows.weights.size == @rows.size
    and solution.columns.weights.size == @width()
    and every column in 0..@width() { value.is_at_most(solution.rows.mean(@column_values(column))) }
    and every row in 0..@rows.size { solution.columns.mean(@row_values(row)).is_at_most(value) }
}

fn Payoffs.is_solved_by(self, solution: Solution) -> Bool {
  claim if result { @has_best_mixes(solution) }

  prove every row in 0..@rows.size {
    solution.columns.mean(@row_values(row).map(value => value.negated()))
      == solution.columns.mean(@row_values(row)).negated()
  } by {
    solution.columns.mean_of_negated(@row_values(row))
  }

  @guarantee(solution.rows) == solution.value
    and @flipped().guarantee(solution.columns) == solution.value.negated()
}

pub fn Payoffs.solve(self) -> Solution {
  require @rows.size <= 2
  claim @has_best_mixes(result)

  rows = @safest_mix()
  solution = Solution { rows, columns: @flipped().safest_mix(), value: @guarantee(rows) }
  if not @is_solved_by(solution) { panic("the candidates include a best mix for each side") }
  solution
}
