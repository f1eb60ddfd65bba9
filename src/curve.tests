import ./rules { Move }
import ./samples { habits_of, quirky_weeks }
import ./timetable { Timetable }

expect [100, 50, 49, 25, 24, 10, 9, 1, 0].map(rank => Grade.for_rank(rank).letter).join("")
  == "AABBCCDDF"

// The habits of a side that makes one move whenever it may, against the computer.
fn stubborn(plan: Plan, move: Move, weeks: Size) -> Habits {
  habits_of(move.side, quirky_weeks(plan, move.side, weeks, 1, today => {
    some(if today.allows(move) { move } else { today.moves(move.side)[0] })
  }))
}

test "making one move all term earns a poor grade, and an F in a long term" {
  plan = Plan(Timetable.from_seed(each(1..=5)))
  move = each(Move.all)
  expect Grade.for_rank(rank(plan, stubborn(plan, move, 8))) is :c | :d | :f
  expect Grade.for_rank(rank(plan, stubborn(plan, move, 40))) == :f
}

test "the classmates play my side, for as many weeks as I did" {
  plan = Plan(Timetable.from_seed(3))
  side = each(Side.all)
  weeks = each(1, 5)
  var dice = random.new(0)
  terms = List.filled_by(100, _ => {
    habits_of(side, List.filled_by(weeks, _ => perfect_week(plan, edit dice)))
  })

  // So a player who repeats a classmate's term takes that classmate's place.
  all_demerits = terms.map(habits => demerits(plan, habits))
  for at in 0..5 {
    expect rank(plan, terms[at]) == all_demerits.count(other => not all_demerits[at].exceeds(other))
  }
}

test "perfect play gets an A about half of the time" {
  plan = Plan(Timetable.from_seed(3))
  side = each(Side.all)
  var dice = random.new(1), top_grades = 0
  for _ in 0..60 {
    habits = habits_of(side, List.filled_by(8, _ => perfect_week(plan, edit dice)))
    if Grade.for_rank(rank(plan, habits)) is :a { top_grades += 1 }
  }

  expect 20 <= top_grades <= 40
}
