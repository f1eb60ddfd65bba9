import ./model
import ./samples { Picks, habits_of, picked_week, sample_plan, week_of }

test "moves are counted apart before and after the accusation" {
  habits = habits_of(:class, [
    week_of([(:wait, :accuse), (:test, :cram)]),
    week_of([(:wait, :rest), (:test, :rest)]),
    week_of([(:test, :rest)]),
  ])
  expect habits.seen(rules.week_start)?.weights == [0, 2, 1]
  expect habits.seen(Situation { day: :tuesday, has_accusation: true })?.weights == [0, 1, 0]
  expect habits.seen(Situation { day: :tuesday, has_accusation: false })?.weights == [1, 0]
  expect habits.seen(Situation { day: :wednesday, has_accusation: true }) is none
}

test "each week that's recorded is counted once" (side: Side, picks: List<Picks>) {
  expect habits_of(side, picks.map(picked_week)).week_count() == picks.size
}

test "a teacher who always tests on Monday is accused on Monday" {
  plan = sample_plan()
  habits = habits_of(:teacher, [week_of([(:test, :rest)]), week_of([(:test, :cram)])])
  expect habits.exploit(plan).replies[rules.week_start] == :accuse
  expect habits.exploit(plan).gain == plan.par().plus(Fraction(5))
  expect habits.cost_of(plan, rules.week_start) == plan.par().plus(Fraction(5))
}

test "a class that always rests is tested in the dearest subject" {
  plan = sample_plan()
  habits =
    habits_of(:class, [week_of([(:wait, :rest), (:wait, :rest), (:wait, :rest), (:test, :rest)])])
  exploit = habits.exploit(plan)
  expect exploit.replies[rules.week_start] == :wait
  expect exploit.replies[Situation { day: :wednesday, has_accusation: true }] == :test
  expect exploit.gain == Fraction(12).minus(plan.par())

  // On its own, Monday's habit only gives away Monday's subject.
  expect habits.cost_of(plan, rules.week_start) == Fraction(10).minus(plan.par())
}

test "with no habits there's nothing to exploit" (timetable: Timetable, side: Side) {
  expect Habits(side).exploit(Plan(timetable)).gain == Fraction(0)
}

test "the opponent faces the moves that I made, or the best mix where I made none" (
  side: Side,
  picks: List<Picks>,
) {
  weeks = picks.map(picked_week)
  habits = habits_of(side, weeks)
  plan = sample_plan()
  for today in rules.situations {
    made = weeks.filter_map(week => {
      turn = try week.turns.get(Int(today.day))
      has_accused = week.turns[..Int(today.day)].any(earlier => earlier.class is :accuse)
      if has_accused == today.has_accusation { return none }
      some(if side is :teacher { turn.teacher } else { turn.class })
    })

    counts = today.moves(side).map(move => made.count(other => other == move))
    expect habits.strategy(plan)[today].weights
      == if made.is_empty() { plan.mix(today, side).weights } else { counts }
  }
}

test "the replies gain what's reported, and nothing gains more" (
  timetable: Timetable,
  side: Side,
  picks: List<Picks>,
) {
  habits = habits_of(side, picks.map(picked_week))
  plan = Plan(timetable)
  exploit = habits.exploit(plan)
  mine = habits.strategy(plan)
  replies = Map.of(rules.situations, situation => {
    moves = situation.moves(side.opponent())
    at = moves.find(exploit.replies[situation]) else panic("a reply has to be allowed")
    (situation, Mix.only(at, moves.size))
  })

  expect not Fraction(0).exceeds(exploit.gain)
  if side is :teacher {
    expect model.lowest_lead(timetable, mine) == plan.par().minus(exploit.gain)
    expect model.average_lead(timetable, mine, replies) == plan.par().minus(exploit.gain)
  } else {
    expect model.highest_lead(timetable, mine) == plan.par().plus(exploit.gain)
    expect model.average_lead(timetable, replies, mine) == plan.par().plus(exploit.gain)
  }
}
