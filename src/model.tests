// A slow model of the week for other tests, written from the rules in README.md. It tries whole
// weeks from Monday forward, and calls neither the scoring nor the backward search.
import ./fraction { Fraction }
import ./mix { Mix }
import ./rules { Side, Situation, Turn }
import ./timetable { Day, Timetable }

// Chances for test and wait, or for cram, rest and (while it lasts) accuse.
pub type Strategy = Map<Situation, Mix>

const test = 0
const wait = 1
const cram = 0
const rest = 1
const accuse = 2

// The teacher's average lead from this day on.
fn lead(
  timetable: Timetable,
  teacher: Strategy,
  class: Strategy,
  day: Int,
  can_accuse: Bool,
) -> Fraction {
  if day == 4 { return Fraction(0) }
  lesson = timetable.lessons[day]
  today = Situation { day: Day.all[day], has_accusation: can_accuse }
  var mean = Fraction(0)
  for row, row_weight in teacher[today].weights {
    for column, column_weight in class[today].weights {
      if row_weight == 0 or column_weight == 0 { continue }
      outcome = if row == test {
        Fraction(
          if column == rest { lesson.subject.worth } else if column == cram { 0 } else { -5 }
        )
      } else {
        Fraction(if column == rest { 0 } else if column == cram { lesson.fatigue } else { 5 })
          .plus(lead(timetable, teacher, class, day + 1, can_accuse and column != accuse))
      }

      chance = Fraction(row_weight, teacher[today].total)
        .times(Fraction(column_weight, class[today].total))
      mean = mean.plus(chance.times(outcome))
    }
  }

  mean
}

pub fn average_lead(timetable: Timetable, teacher: Strategy, class: Strategy) -> Fraction {
  lead(timetable, teacher, class, 0, true)
}

// The chance that the exam is on day `exam`, if it's still to come on the morning of `day`.
pub fn exam_chance(
  teacher: Strategy,
  class: Strategy,
  exam: Int,
  day: Int = 0,
  can_accuse: Bool = true,
) -> Fraction {
  if day == 4 { return Fraction(1) }
  today = Situation { day: Day.all[day], has_accusation: can_accuse }
  if day == exam {
    return Fraction(teacher[today].weights[test], teacher[today].total)
  }

  var later = Fraction(0)
  for column, weight in class[today].weights {
    chance = exam_chance(teacher, class, exam, day + 1, can_accuse and column != accuse)
    later = later.plus(Fraction(weight, class[today].total).times(chance))
  }

  Fraction(teacher[today].weights[wait], teacher[today].total).times(later)
}

// Every way of playing that leaves nothing to chance.
fn fixed_strategies(choices: fn(Bool) -> Size) -> List<Strategy> {
  var strategies: List<Strategy> = [Map()]
  for day in Day.all[..4] {
    for has_accusation in [true, false] {
      if day is :monday and not has_accusation { continue }
      count = choices(has_accusation)
      strategies = strategies.flat_map(strategy => List.filled_by(count, choice => {
        var longer = copy strategy
        longer[Situation { day, has_accusation }] = Mix.only(choice, count)
        longer
      }))
    }
  }

  strategies
}

// The highest average lead that any teacher can get against this class.
pub fn highest_lead(timetable: Timetable, class: Strategy) -> Fraction {
  leads = fixed_strategies(_ => 2).map(teacher => average_lead(timetable, teacher, class))
  leads.first_where(one => not leads.any(other => other.exceeds(one))) else panic("one is highest")
}

// The teachers who get that lead, and leave nothing to chance.
pub fn best_teachers(timetable: Timetable, class: Strategy) -> List<Strategy> {
  highest = highest_lead(timetable, class)
  fixed_strategies(_ => 2).filter(teacher => average_lead(timetable, teacher, class) == highest)
}

// The lowest average lead that any class can hold this teacher to.
pub fn lowest_lead(timetable: Timetable, teacher: Strategy) -> Fraction {
  classes = fixed_strategies(can_accuse => if can_accuse { 3 } else { 2 })
  leads = classes.map(class => average_lead(timetable, teacher, class))
  leads.first_where(one => not leads.any(other => one.exceeds(other))) else panic("one is lowest")
}

// How often a side made each of its moves in a situation, over these weeks.
pub fn counts(side: Side, weeks: [List<Turn>], today: Situation) -> List<Int> {
  day = Int(today.day)
  turns = weeks
    .filter(week => week.size > day)
    .filter(week => week[..day].all(turn => turn.class is not :accuse) == today.has_accusation)
    .map(week => week[day])
  today.moves(side).map(move => turns.count(turn => move == turn.teacher or move == turn.class))
}

// The learner's chances, if it has seen the player so many times and has the reply at this
// position.
pub fn leaned(best: Mix, sightings: Int, reply: Size) -> List<Fraction> {
  lean = Fraction(if sightings > 4 { 4 } else { sightings }, 5)
  List.filled_by(best.weights.size, at => {
    kept = Fraction(best.weights[at], best.total).times(Fraction(1).minus(lean))
    if at == reply { kept.plus(lean) } else { kept }
  })
}

// The skill and the luck of these turns for one side, against an opponent with these chances.
// `best` holds the teacher's and the class's best mixes.
pub fn skill_and_luck(
  timetable: Timetable,
  best: (Strategy, Strategy),
  side: Side,
  opponent: Strategy,
  turns: [Turn],
) -> (Fraction, Fraction) {
  var skill = Fraction(0), luck = Fraction(0)
  for day, turn in turns.first_items(4) {
    can_accuse = turns[..day].all(earlier => earlier.class is not :accuse)
    today = Situation { day: Day.all[day], has_accusation: can_accuse }
    columns = today.moves(:class)
    var made = copy best
    made.0[today] = Mix.only(if turn.teacher is :test { test } else { wait }, 2)
    made.1[today] = Mix.only(columns.find(turn.class) else panic("it's allowed"), columns.size)

    var faced = copy made
    if side is :teacher {
      faced.1[today] = opponent[today]
    } else {
      faced.0[today] = opponent[today]
    }

    average = lead(timetable, faced.0, faced.1, day, can_accuse)
    skill = skill.plus(average).minus(lead(timetable, best.0, best.1, day, can_accuse))
    luck = luck.plus(lead(timetable, made.0, made.1, day, can_accuse)).minus(average)
  }

  if side is :teacher { (skill, luck) } else { (skill.negated(), luck.negated()) }
}

// Whether a move that was made k times in n, and has `tickets` of the best mix's `total`, stands
// out. It's k - np > 2.5 * sqrt(np(1 - p)), with both sides doubled, scaled by `total` and squared.
pub fn stands_out(k: i128, n: i128, tickets: i128, total: i128) -> Bool {
  over = k * total - n * tickets
  over > 0 and 4 * over * over > 25 * n * tickets * (total - tickets)
}

// Whether some opponent can bring about `target`, if `side` only makes moves that `strategy` gives
// a chance, starting on the morning of `day`.
pub fn can_reach(
  side: Side,
  strategy: Strategy,
  target: Situation,
  day: Int = 0,
  can_accuse: Bool = true,
) -> Bool {
  today = Situation { day: Day.all[day], has_accusation: can_accuse }
  if today.day == target.day { return today == target }
  weights = strategy[today].weights
  if side is :teacher and weights[wait] == 0 { return false }
  columns: List<Int> = if can_accuse { [cram, rest, accuse] } else { [cram, rest] }
  columns.any(column => {
    (side is :teacher or weights[column] > 0)
      and can_reach(side, strategy, target, day + 1, can_accuse and column != accuse)
  })
}
