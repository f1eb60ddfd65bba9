import ./model
import ./samples { sample_plan }

test "the rules show the table that's scored" {
  expect rules_text.contains("""
            rest               cram              accuse (once a week)
      test  teacher +surprise  no points         class +5
      wait  no points          teacher +fatigue  teacher +5
    """)
}

test "the key prints each day's chance of the exam beside that day" (timetable: Timetable) {
  plan = Plan(timetable)
  [mon, tue, wed, thu, fri] = List.filled_by(5, day => {
    model.exam_chance(plan.strategy(:teacher), plan.strategy(:class), day).percent()
  }) else panic("a week has five days")

  expect answer_key(plan)
    .contains("falls on Mon {mon}, Tue {tue}, Wed {wed}, Thu {thu}, Fri {fri},")
}

test "the odds show a table with the accusation in it" {
  // After waiting, Tuesday is worth 4.38, or 4.41 with the accusation spent.
  expect odds(sample_plan(), rules.week_start, :solver).contains("""
              cram   rest  accuse
        test  0.00  10.00   -5.00
        wait  9.38   4.38    9.41
        With best play today too, it's 5.79.
      """)
}

test "chances of 5/8 and 3/8 are shown as percents that add up to 100" {
  expect answer_key(Plan(Timetable.from_seed(0))).contains("rest 62%, accuse 38%")
}
