import ./model
import ./rules { Week }
import ./samples { habits_of, sample_plan, week_of }
import ./timetable { Day, Timetable }

// The habits of a class that rested until `day`, and then made each move that many times.
fn class_habits(day: Day, counts: [Size]) -> Habits {
  rested = List.filled(Int(day), (Move.wait, Move.rest))
  var weeks = List<Week>()
  for at, move in [Move.cram, Move.rest, Move.accuse] {
    weeks.append(List.filled(counts[at], week_of(rested + [(Move.test, move)])))
  }

  habits_of(:class, weeks)
}

type Sightings = Size where it <= 9

test "no move is better to cut down on than the tell's" (
  timetable: Timetable,
  counts: [Sightings; 3],
) {
  plan = Plan(timetable)
  today = Situation { day: each(Day.all[..4]), has_accusation: true }
  habits = class_habits(today.day, counts)
  if habits.cost_of(plan, today) == Fraction(0) { return }

  habit = habits.seen(today) else panic("it has a cost")
  best = plan.mix(today, :class)
  excess = List.filled_by(3, at => habit.chance(at).minus(best.chance(at)))
  overdone = [0, 1, 2].filter(at => excess[at].exceeds(Fraction(0)))
  named = today.moves(:class).find(Tell(plan, habits, today).move) else panic("a tell names a move")
  expect overdone.has(named)
  [one, other] = overdone else return

  // Giving the named move's excess to the third move takes more from a best opponent than giving
  // the other's would, or as much.
  var class = plan.strategy(:class)
  class[today] = habit
  expect model.best_teachers(timetable, class).any(teacher => {
    leads = List.filled_by(3, at => {
      var stubborn = copy class
      stubborn[today] = Mix.only(at, 3)
      model.average_lead(timetable, teacher, stubborn)
    })

    saved = List.filled_by(3, at => excess[at].times(leads[at].minus(leads[3 - one - other])))
    not saved[one + other - named].exceeds(saved[named])
  })
}

test "exactly a point over the best mix isn't a tell, since 37.5% and 38.5% are both shown as 38%" {
  today = Situation { day: :thursday, has_accusation: true }
  habits = class_habits(:thursday, [0, 123, 77])
  expect not Tell(Plan(Timetable.from_seed(0)), habits, today).is_visible()
}

test "two points over the best mix are enough for a tell" {
  // The best mix rests on Monday 72% of the time.
  plan = sample_plan()
  expect biggest(plan, class_habits(:monday, [0, 74, 26]))?.today == rules.week_start
  expect biggest(plan, class_habits(:monday, [0, 72, 28])) is none
}

type Mondays = Int where 4 <= it <= 200

test "a tell is a difference that the player can see" (timetable: Timetable, mondays: Mondays) {
  plan = Plan(timetable)
  best = plan.mix(rules.week_start, :class)
  counts = List.filled_by(3, at => Size(best.chance(at).times(Fraction(mondays)).rounded()))
  habits = class_habits(:monday, counts)
  habit = habits.seen(rules.week_start) else panic("Monday came up")
  if biggest(plan, habits) is some(tell) {
    at = tell.today.moves(:class).find(tell.move) else panic("a tell names a move")
    expect habit.chance(at).percent() != best.chance(at).percent()
  }
}

pub fn monday_tell(times: Int, sightings: Int, chance: Fraction) -> Tell {
  Tell { today: rules.week_start, move: :rest, times, sightings, chance }
}

fn stands_out_in(times: Int, sightings: Int, tickets: Int, total: Int) -> Bool {
  monday_tell(times, sightings, Fraction(tickets, total)).stands_out()
}

// In each of the first three pairs, the lower count is exactly 2.5 standard deviations too high.
test stands_out_in {
  13, 16, 1, 2                             => false
  14, 16, 1, 2                             => true
  10, 25, 1, 5                             => false
  11, 25, 1, 5                             => true
  500_001_250_000, 1_000_000_000_000, 1, 2 => false
  500_001_250_001, 1_000_000_000_000, 1, 2 => true
  1, 1000, 0, 1                            => true
  0, 100, 1, 2                             => false
}

test "a tell stands out just when the model's does, for every small count and chance" {
  for sightings in 1..=25 {
    for times in 0..=sightings {
      for tickets in 0..=20 {
        expect stands_out_in(times, sightings, tickets, 20)
          == model.stands_out(times, sightings, tickets, 20)
      }
    }
  }
}
