import ./samples { week_of }

// Monday has Latin, which is worth 10, at a fatigue of 5. Tuesday has History, 8 and 2.
const sample = Timetable.from_seed(7)

expect week_of([(:test, :rest)]).score(sample) == Score { teacher: 10 }
expect week_of([(:test, :cram)]).score(sample) == Score {}
expect week_of([(:test, :accuse)]).score(sample) == Score { class: 5 }
expect week_of([(:wait, :rest)]).score(sample) == Score {}
expect week_of([(:wait, :rest), (:wait, :cram)]).score(sample) == Score { teacher: 2 }
expect week_of([(:wait, :accuse), (:test, :rest)]).score(sample) == Score { teacher: 5 + 8 }

test "an accusation is gone once it's spent" {
  expect week_start.moves(:class) == [:cram, :rest, :accuse]
  expect week_of([(:wait, :accuse)]).today?.moves(:class) == [Move.cram, Move.rest]
}

test "Friday's exam is forced, and surprises nobody" {
  var week = week_of([(:wait, :rest), (:wait, :rest), (:wait, :rest), (:wait, :rest)])
  friday = week.today else panic("the exam is still to come")
  expect friday.moves(:teacher) == [:test] and friday.moves(:class) == [:rest]

  week.play(Turn { teacher: :test, class: :rest })
  expect week.today is none and week.score(sample) == Score {}
}
