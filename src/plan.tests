import ./model
import ./samples { sample_plan }

test "Friday is worth nothing, and Thursday matches a sum done by hand" {
  // Thursday has Geography, which is worth 7, at a fatigue of 3.
  plan = sample_plan()
  expect plan.value(Situation { day: :friday, has_accusation: each(true, false) }) == Fraction(0)

  thursday = Situation { day: :thursday, has_accusation: false }
  expect plan.mix(thursday, :teacher).weights == [3, 7]
  expect plan.mix(thursday, :class).weights == [7, 3]
  expect plan.value(thursday) == Fraction(21, 10)
}

test "no way of playing beats par against the computer, on either side" (timetable: Timetable) {
  plan = Plan(timetable)
  expect model.lowest_lead(timetable, plan.strategy(:teacher)) == plan.par()
  expect model.highest_lead(timetable, plan.strategy(:class)) == plan.par()
}

test "the chances of the exam's days add up to one" (timetable: Timetable) {
  var total = Fraction(0)
  for chance in Plan(timetable).exam_chances() { total = total.plus(chance) }
  expect total == Fraction(1)
}

test "each day's chance of the exam is the model's" (timetable: Timetable) {
  plan = Plan(timetable)
  expect plan.exam_chances() == List.filled_by(5, day => {
    model.exam_chance(plan.strategy(:teacher), plan.strategy(:class), day)
  })
}
