fn whole(rows: [List<Int>]) -> Payoffs {
  Payoffs { rows: rows.map(row => row.map(cell => Fraction(cell))) }
}

fn answer(rows: [Int], columns: [Int], value: Fraction) -> Solution {
  Solution {
    rows: Mix.of(rows) else panic("these are fair weights"),
    columns: Mix.of(columns) else panic("these are fair weights"),
    value,
  }
}

// Matching pennies, a lopsided game, a useless column, a saddle point, and no choice at all.
expect whole([[1, -1], [-1, 1]]).solve() == answer([1, 1], [1, 1], Fraction(0))
expect whole([[0, 7], [3, 0]]).solve() == answer([3, 7], [7, 3], Fraction(21, 10))
expect whole([[0, 9, 7], [3, 9, 0]]).solve() == answer([3, 7], [7, 0, 3], Fraction(21, 10))
expect whole([[4, 2], [3, 1]]).solve() == answer([1, 0], [0, 1], Fraction(2))
expect whole([[5]]).solve() == answer([1], [1], Fraction(5))

test "the check rejects a wrong mix for either side, and a wrong value" {
  game = whole([[0, 7], [3, 0]])
  expect not game.is_solved_by(answer([1, 1], [7, 3], Fraction(21, 10)))
  expect not game.is_solved_by(answer([1, 1], [7, 3], Fraction(3, 2)))
  expect not game.is_solved_by(answer([3, 7], [1, 1], Fraction(21, 10)))
  expect not game.is_solved_by(answer([3, 7], [7, 3], Fraction(2)))
}

// Works in whole numbers, without the solver's own check.
fn expect_no_better_reply(top: [Int], bottom: [Int]) {
  Solution { rows, columns, value } = whole([copy top, copy bottom]).solve()
  by_column = List.filled_by(3, at => top[at] * rows.weights[0] + bottom[at] * rows.weights[1])
  by_row = [top, bottom].map(row => [0, 1, 2].sum(at => row[at] * columns.weights[at]))
  expect by_column.min().map(least => Fraction(least, rows.total)) == value
  expect by_row.max().map(most => Fraction(most, columns.total)) == value
}

test "neither side can do better, in every table of -1 to 2, with all their ties" {
  for code in 0..4096 {
    cells = List.filled_by(6, at => code / 4.pow(at) % 4 - 1)
    expect_no_better_reply(cells[..3], cells[3..])
  }
}

test "neither side can do better in a generated table" (top: [i16; 3], bottom: [i16; 3]) {
  expect_no_better_reply(top.map(cell => Int(cell)), bottom.map(cell => Int(cell)))
}
