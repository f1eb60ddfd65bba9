// Monday has Latin, which is worth 10, at a fatigue of 5. Tuesday has History, 8 and 2.
const sample = Timetable.from_seed(7)

fn played(turns: [(Move, Move)]) -> Week {
  var week = Week.new()
  for (teacher, class) in turns { week.play(Turn { teacher, class }) }
  week
}

expect played([(:test, :rest)]).score(sample) == Score { teacher: 10 }
expect played([(:test, :cram)]).score(sample) == Score {}
expect played([(:test, :accuse)]).score(sample) == Score { class: 5 }
expect played([(:wait, :rest)]).score(sample) == Score {}
expect played([(:wait, :rest), (:wait, :cram)]).score(sample) == Score { teacher: 2 }
expect played([(:wait, :accuse), (:test, :rest)]).score(sample) == Score { teacher: 5 + 8 }

test "an accusation is gone once it's spent" {
  expect week_start.moves(:class) == [:cram, :rest, :accuse]
  expect played([(:wait, :accuse)]).today?.moves(:class) == [Move.cram, Move.rest]
}

test "Friday's exam is forced, and surprises nobody" {
  var week = played([(:wait, :rest), (:wait, :rest), (:wait, :rest), (:wait, :rest)])
  friday = week.today else panic("the exam is still to come")
  expect friday.moves(:teacher) == [:test] and friday.moves(:class) == [:rest]

  week.play(Turn { teacher: :test, class: :rest })
  expect week.today is none and week.score(sample) == Score {}
}
