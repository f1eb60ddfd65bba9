import ./model
import ./samples { sample_plan }

fn sample_verdict(player: Side, teacher: Int, class: Int, weeks: Int) -> Text {
  verdict(sample_plan(), player, Score { teacher, class }, weeks, weeks)
}

test sample_verdict {
  :teacher, 17, 5, 2           => "You win! You beat par by 0.41."
  :class, 17, 5, 2             => "The teacher wins. You missed par by 0.41."
  :teacher, 16, 5, 2           => "The class wins. You missed par by 0.59."
  :class, 16, 5, 2             => "You win! You beat par by 0.59."
  :teacher, 0, 5, 1            => "The class wins. You missed par by 10.79."
  :class, 0, 5, 1              => "You win! You beat par by 10.79."
  :teacher, 172_600, 5, 29_792 => "It's a draw: you finished exactly on par."
  :class, 172_600, 5, 29_792   => "It's a draw: you finished exactly on par."
}

fn early_verdict(player: Side, teacher: Int, class: Int, weeks: Int) -> Text {
  verdict(sample_plan(), player, Score { teacher, class }, weeks, weeks + 1)
}

test early_verdict {
  :teacher, 17, 5, 2           => "You left early, so it's no win. You were ahead of par by 0.41."
  :class, 17, 5, 2             => "The teacher wins. You missed par by 0.41."
  :teacher, 16, 5, 2           => "The class wins. You missed par by 0.59."
  :class, 16, 5, 2             => "You left early, so it's no win. You were ahead of par by 0.59."
  :teacher, 172_600, 5, 29_792 => "It's a draw: you finished exactly on par."
  :class, 172_600, 5, 29_792   => "It's a draw: you finished exactly on par."
}

test "the rules show the table that's scored" {
  expect rules_text.contains("""
            rest               cram              accuse (once a week)
      test  teacher +surprise  no points         class +5
      wait  no points          teacher +fatigue  teacher +5
    """)
}

test "the key prints each day's chance of the exam beside that day" (timetable: Timetable) {
  plan = Plan(timetable)
  [mon, tue, wed, thu, fri] = List.filled_by(5, day => {
    model.exam_chance(plan.strategy(:teacher), plan.strategy(:class), day).percent()
  }) else panic("a week has five days")

  expect answer_key(plan)
    .contains("falls on Mon {mon}, Tue {tue}, Wed {wed}, Thu {thu}, Fri {fri},")
}

test "the odds show a table with the accusation in it" {
  // After waiting, Tuesday is worth 4.38, or 4.41 with the accusation spent.
  expect odds(sample_plan(), rules.week_start, :solver).contains("""
              cram   rest  accuse
        test  0.00  10.00   -5.00
        wait  9.38   4.38    9.41
        With best play today too, it's 5.79.
      """)
}

test "chances of 5/8 and 3/8 are shown as percents that add up to 100" {
  expect answer_key(Plan(Timetable.from_seed(0))).contains("rest 62%, accuse 38%")
}
