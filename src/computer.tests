import random
import ./fraction { Fraction }
import ./model
import ./samples { Picks, habits_of, picked_week, sample_plan, solver_for, week_of }
import ./timetable { Timetable }

fn Computer.mixes(self, plan: Plan) -> model.Strategy {
  Map.of(rules.situations, today => (today, @mix(plan, today)))
}

// The learner that has seen a teacher test on this many Mondays.
fn after_mondays(plan: Plan, count: Size) -> Computer {
  Computer(:learner, plan, habits_of(:teacher, List.filled(count, week_of([(:test, :cram)]))))
}

test "the learner leans a fifth further each time, up to four, and only where it has seen me" {
  plan = sample_plan()
  computers = List.filled_by(7, count => after_mondays(plan, count))
  expect computers.map(one => one.mix(plan, rules.week_start).chance(2).percent()).join(" ")
    == "28% 42% 57% 71% 86% 86% 86%"
  expect computers[6].lean(rules.week_start) == Lean { sightings: 6, reply: :accuse }
  expect rules.situations.count(today => computers[6].lean(today) is not none) == 1
}

test "the solver has its best mixes whatever it has seen, and so has a learner that's seen nothing" (
  side: Side,
  picks: List<Picks>,
) {
  plan = sample_plan()
  habits = habits_of(side, picks.map(picked_week))
  expect Computer(:solver, plan, habits).mixes(plan) == plan.strategy(side.opponent())
  expect Computer(:learner, plan, Habits(side)).mixes(plan) == plan.strategy(side.opponent())
}

test "the learner's chances are the model's" (
  timetable: Timetable,
  side: Side,
  picks: List<Picks>,
) {
  plan = Plan(timetable)
  weeks = picks.map(picked_week)
  habits = habits_of(side, weeks)
  replies = habits.exploit(plan).replies
  for today, mix in Computer(:learner, plan, habits).mixes(plan) {
    sightings = model.counts(side, weeks.map(week => week.turns), today).sum()
    reply = today.moves(side.opponent()).find(replies[today]) else panic("a reply is allowed")
    expect List.filled_by(mix.weights.size, at => mix.chance(at))
      == model.leaned(plan.mix(today, side.opponent()), sightings, reply)
  }
}

test "the best mix averages par or better, whatever the learner has seen" (
  timetable: Timetable,
  side: Side,
  picks: List<Picks>,
) {
  plan = Plan(timetable)
  mine = plan.strategy(side)
  learner = Computer(:learner, plan, habits_of(side, picks.map(picked_week))).mixes(plan)
  if side is :teacher {
    expect not plan.par().exceeds(model.average_lead(timetable, mine, learner))
  } else {
    expect not model.average_lead(timetable, learner, mine).exceeds(plan.par())
  }
}

test "of two replies that are as good, the learner leans to the one that's listed first" {
  // On Thursday with the accusation spent, these are the best mixes, so either reply gains 2.10.
  plan = sample_plan()
  thursday = Situation { day: :thursday, has_accusation: false }
  start: List<(Move, Move)> = [(:wait, :accuse), (:wait, :cram), (:wait, :cram)]
  weeks = List.filled(7, week_of(start + [(Move.wait, Move.cram), (Move.test, Move.rest)]))
    + List.filled(3, week_of(start + [(Move.test, Move.rest)]))
  expect Computer(:learner, plan, habits_of(:class, weeks)).lean(thursday)?.reply == :test
  expect Computer(:learner, plan, habits_of(:teacher, weeks)).lean(thursday)?.reply == :cram
}

test "a learner that's been baited can be beaten" {
  plan = sample_plan()
  best = model.highest_lead(plan.timetable, after_mondays(plan, 4).mixes(plan))
  expect best.exceeds(plan.par().plus(Fraction(2)))
}

test "the solver draws each move about as often as it says" {
  plan = Plan(Timetable.from_seed(3))
  today = each(rules.situations)
  side = each(Side.all)
  var dice = random.new(1)
  drawn = List.filled_by(10_000, _ => solver_for(plan, side).draw(plan, today, edit dice))
  for at, move in today.moves(side) {
    expected = plan.mix(today, side).chance(at).times(Fraction(10_000)).rounded()
    expect (drawn.count(other => other == move) - expected).abs() < 200
  }
}

test "the learner draws each move about as often as it says" {
  plan = sample_plan()
  computer = after_mondays(plan, each(1, 4))
  var dice = random.new(1)
  drawn = List.filled_by(10_000, _ => computer.draw(plan, rules.week_start, edit dice))
  for at, move in rules.week_start.moves(:class) {
    expected = computer.mix(plan, rules.week_start).chance(at).times(Fraction(10_000)).rounded()
    expect (drawn.count(other => other == move) - expected).abs() < 200
  }
}
