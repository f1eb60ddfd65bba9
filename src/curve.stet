// Even perfect play looks exploitable over a few weeks, since its draws come out uneven. So the
// grade compares the player with computers that play the same side for as many weeks.
import random { Rng }
import ./fraction { Fraction }
import ./habits { Habits }
import ./plan { Plan }
import ./rules { Side, Situation, Turn, Week }

pub const classmates = 100

// `min_rank` is how many classmates have to be at least as exploitable as the player.
pub table Grade | min_rank: Int | letter: Str | remark: Str {
  a             | 50            | "A"         | "Inscrutable."
  b             | 25            | "B"         | "Hard to read."
  c             | 10            | "C"         | "Shows a pattern now and then."
  d             | 1             | "D"         | "Rather too easy to read."
  f             | 0             | "F"         | "An open book. See me after class."
}

pub fn Grade.for_rank(rank: Size) -> Grade {
  Grade.all.first_where(grade => rank >= grade.min_rank) else panic("an F needs no rank")
}

fn perfect_week(plan: Plan, edit dice: Rng) -> Week {
  // Each side draws from its own best mix for the day.
  claim before Situation.draw_move(today, side, mix, _) { mix == plan.mix(today, side) }

  var week = Week.new()
  while week.today is some(today) {
    teacher = today.draw_move(:teacher, plan.mix(today, :teacher), edit dice)
    class = today.draw_move(:class, plan.mix(today, :class), edit dice)
    week.play(Turn { teacher, class })
  }

  week
}

// The whole exploit counts once a week, and each habit's cost once for each time that it came up.
// Neither is enough alone. The first can't tell a day that came up once from one that never varied,
// and the second misses small leaks that add up over a week.
fn demerits(plan: Plan, habits: Habits) -> Fraction {
  var total = habits.exploit(plan).gain.times(Fraction(habits.week_count()))
  for situation in rules.situations {
    habit = habits.seen(situation) else continue
    total = total.plus(habits.cost_of(plan, situation).times(Fraction(habit.total)))
  }

  total
}

// Counts the classmates who were at least as exploitable as these habits.
pub fn rank(plan: Plan, habits: Habits) -> Size {
  mine = demerits(plan, habits)
  var dice = random.new(0), count = 0  // The dice are fixed, so the same play gets the same grade.
  for _ in 0..classmates {
    var classmate = Habits(habits.side)
    for _ in 0..habits.week_count() { classmate.record(perfect_week(plan, edit dice)) }
    if not mine.exceeds(demerits(plan, classmate)) { count += 1 }
  }

  count
}
