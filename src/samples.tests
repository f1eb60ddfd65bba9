// The plans, computers, weeks and habits that tests are built from.
import random
import ./computer { Computer }
import ./habits { Habits }
import ./plan { Plan }
import ./rules { Move, Side, Situation, Turn, Week }
import ./timetable { Timetable }

// The subjects are worth 10, 8, 12 and 7, at fatigues of 5, 2, 2 and 3. Par is 172595/29792 a week,
// which is about 5.79.
pub fn sample_plan() -> Plan { Plan(Timetable.from_seed(7)) }

// The computer that plays this side's best mix.
pub fn solver_for(plan: Plan, side: Side) -> Computer {
  Computer(:solver, plan, Habits(side.opponent()))
}

// Takes the teacher's move and the class's for each day from Monday on.
pub fn week_of(turns: [(Move, Move)]) -> Week {
  var week = Week.new()
  for (teacher, class) in turns { week.play(Turn { teacher, class }) }
  week
}

// A week for a test to generate. Each pair picks a move for the teacher and one for the class. Most
// of them pick waiting, so that the later days come up too.
pub type Picks = [(u8, u8); 5]

pub fn picked_week(picks: Picks) -> Week {
  var week = Week.new()
  for (one, other) in picks {
    today = week.today else break
    class = today.moves(:class)
    teacher: Move = if one % 4 == 3 or today.day is :friday { :test } else { :wait }
    week.play(Turn { teacher, class: class[Int(other) % class.size] })
  }

  week
}

// Weeks of best play, except that a side makes the move that `quirk` gives, wherever it gives one.
pub fn quirky_weeks(
  plan: Plan,
  side: Side,
  count: Size,
  seed: Int,
  quirk: fn(Situation) -> Move?,
) -> List<Week> {
  var dice = random.new(seed)
  List.filled_by(count, _ => {
    var week = Week.new()
    while week.today is some(today) {
      mine = quirk(today) else solver_for(plan, side).draw(plan, today, edit dice)
      week.play(Turn.of(mine, solver_for(plan, side.opponent()).draw(plan, today, edit dice)))
    }

    week
  })
}

pub fn habits_of(side: Side, weeks: [Week]) -> Habits {
  var habits = Habits(side)
  for week in weeks { habits.record(week) }
  habits
}
