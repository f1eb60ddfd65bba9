import random
import ./fraction { Fraction }
import ./model
import ./rules { Turn, Week }
import ./timetable { Timetable }

// Each pair picks a move for the teacher and one for the class. Most of them pick waiting, so that
// the later days come up too.
type Picks = [(u8, u8); 5]

fn picked_week(picks: Picks) -> Week {
  var week = Week.new()
  for (one, other) in picks {
    today = week.today else break
    class = today.moves(:class)
    teacher: Move = if one % 4 == 3 or today.day is :friday { :test } else { :wait }
    week.play(Turn { teacher, class: class[Int(other) % class.size] })
  }

  week
}

fn habits_of(side: Side, weeks: [Picks]) -> Habits {
  var habits = Habits(side)
  for picks in weeks { habits.record(picked_week(picks)) }
  habits
}

fn Computer.mixes(self, plan: Plan) -> model.Strategy {
  Map.of(rules.situations, today => (today, @mix(plan, today)))
}

// The learner that has seen a teacher test on this many Mondays.
fn after_mondays(plan: Plan, count: Size) -> Computer {
  Computer(:learner, plan, habits_of(:teacher, List.filled(count, [(u8(3), u8(0)); 5])))
}

test "the learner leans a fifth further each time, up to four, and only where it has seen me" {
  plan = Plan(Timetable.from_seed(7))
  computers = List.filled_by(7, count => after_mondays(plan, count))
  expect computers.map(one => one.mix(plan, rules.week_start).chance(2).percent()).join(" ")
    == "28% 42% 57% 71% 86% 86% 86%"
  expect computers[6].lean(rules.week_start) == Lean { sightings: 6, reply: :accuse }
  expect rules.situations.count(today => computers[6].lean(today) is not none) == 1
}

test "the solver has its best mixes whatever it has seen, and so has a learner that's seen nothing" (
  side: Side,
  weeks: List<Picks>,
) {
  plan = Plan(Timetable.from_seed(7))
  expect Computer(:solver, plan, habits_of(side, weeks)).mixes(plan)
    == plan.strategy(side.opponent())
  expect Computer(:learner, plan, Habits(side)).mixes(plan) == plan.strategy(side.opponent())
}

test "the learner's chances are the model's" (
  timetable: Timetable,
  side: Side,
  weeks: List<Picks>,
) {
  plan = Plan(timetable)
  habits = habits_of(side, weeks)
  replies = habits.exploit(plan).replies
  for today, mix in Computer(:learner, plan, habits).mixes(plan) {
    sightings = model.counts(side, weeks.map(picks => picked_week(picks).turns), today).sum()
    reply = today.moves(side.opponent()).find(replies[today]) else panic("a reply is allowed")
    expect List.filled_by(mix.weights.size, at => mix.chance(at))
      == model.leaned(plan.mix(today, side.opponent()), sightings, reply)
  }
}

test "the best mix averages par or better, whatever the learner has seen" (
  timetable: Timetable,
  side: Side,
  weeks: List<Picks>,
) {
  plan = Plan(timetable)
  mine = plan.strategy(side)
  learner = Computer(:learner, plan, habits_of(side, weeks)).mixes(plan)
  if side is :teacher {
    expect not plan.par().exceeds(model.average_lead(timetable, mine, learner))
  } else {
    expect not model.average_lead(timetable, learner, mine).exceeds(plan.par())
  }
}

test "of two replies that are as good, the learner leans to the one that's listed first" {
  // On Thursday with the accusation spent, these are the best mixes, so either reply gains 2.10.
  plan = Plan(Timetable.from_seed(7))
  thursday = Situation { day: :thursday, has_accusation: false }
  weeks: List<Picks> = List.filled_by(10, at => {
    picks: (u8, u8) = if at < 7 { (0, 0) } else { (3, 1) }
    [(0, 2), (0, 0), (0, 0), picks, (0, 0)]
  })

  expect Computer(:learner, plan, habits_of(:class, weeks)).lean(thursday)?.reply == :test
  expect Computer(:learner, plan, habits_of(:teacher, weeks)).lean(thursday)?.reply == :cram
}

test "a learner that's been baited can be beaten" {
  plan = Plan(Timetable.from_seed(7))
  best = model.highest_lead(plan.timetable, after_mondays(plan, 4).mixes(plan))
  expect best.exceeds(plan.par().plus(Fraction(2)))
}

test "the learner draws each move about as often as it says" {
  plan = Plan(Timetable.from_seed(7))
  computer = after_mondays(plan, each(1, 4))
  var dice = random.new(1)
  drawn = List.filled_by(10_000, _ => computer.draw(plan, rules.week_start, edit dice))
  for at, move in rules.week_start.moves(:class) {
    expected = computer.mix(plan, rules.week_start).chance(at).times(Fraction(10_000)).rounded()
    expect (drawn.count(other => other == move) - expected).abs() < 200
  }
}
