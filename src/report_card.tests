import ./curve { Grade }
import ./model
import ./rules { Side, Week }
import ./samples { habits_of, quirky_weeks, sample_plan, week_of }
import ./tell { monday_tell }
import ./timetable { Day, Timetable }

// On Monday, the teacher's best mix is to test 25% of the time.
fn teacher_card(weeks: [Week]) -> Text { text(sample_plan(), habits_of(:teacher, weeks)) }

test "three sightings are enough for a tell" {
  expect teacher_card([
    week_of([(:test, :rest)]),
    week_of([(:test, :rest)]),
    week_of([(:test, :rest)]),
  ]).contains("Your biggest tell: on Monday you chose to test 3 times in 3.")
}

test "the tell is the move that was overdone, even if another was made more often" {
  // Tuesday's habits cost more, but neither came up three times.
  expect teacher_card([
    week_of([(:test, :rest)]),
    week_of([(:test, :rest)]),
    week_of([(:wait, :rest), (:test, :rest)]),
    week_of([(:wait, :rest), (:test, :rest)]),
    week_of([(:wait, :accuse), (:test, :rest)]),
  ]).contains("on Monday you chose to test 2 times in 5.\nThe best mix does that 25% of the time.")
}

test "habits after the accusation have their own row, cost and tell" {
  week = week_of([(:wait, :rest), (:wait, :accuse), (:wait, :rest), (:test, :rest)])
  card = teacher_card([week, week, week])
  expect card.contains("Wednesday*  wait 3     test 14%, wait 86%  0.85  rest")
  expect card.contains("Thursday*   test 3     test 30%, wait 70%  1.08  cram")

  thursday = Situation { day: :thursday, has_accusation: false }
  expect description(Tell(sample_plan(), habits_of(:teacher, [week, week, week]), thursday))
    .contains("on Thursday* you chose to test 3 times in 3.\nThe best mix does that 30% of")
}

test "the tell is the move that the opponent feeds on, and not the one that holds it back" {
  // The best mix is to cram 46% of the time and otherwise rest, so an opponent would test. Accusing
  // is overdone by more than resting is, but it's what catches that test.
  habits = habits_of(:class, [
    week_of([(:test, :rest)]),
    week_of([(:test, :rest)]),
    week_of([(:test, :rest)]),
    week_of([(:test, :accuse)]),
  ])
  expect text(Plan(Timetable.from_seed(972)), habits)
    .contains("Your biggest tell: on Monday you chose to rest 3 times in 4.")
}

test "playing as the best mix does, as far as the card can show, isn't a tell" {
  // The best mix tests on Monday a little less than 1 time in 4, and is shown as 25%.
  habits = habits_of(:teacher, [
    week_of([(:test, :rest)]),
    week_of([(:wait, :rest), (:test, :rest)]),
    week_of([(:wait, :rest), (:test, :rest)]),
    week_of([(:wait, :accuse), (:test, :rest)]),
  ])
  card = text(Plan(Timetable.from_seed(1039)), habits)
  expect card.contains("test 1, wait 3  test 25%, wait 75%") and not card.contains("biggest tell")
}

test "habits that give nothing away are said to, and a tie with a classmate counts for me" {
  card = teacher_card([])
  expect card.contains(
    "A class that knew all your habits could still have done no better than par."
  )
  expect card.contains("as 100 of 100 computers") and card.contains("Grade: A.")
}

type FewWeeks = Size where it <= 9

// A term of best play, except that one side makes `quirk` on that day of the week if it may.
data Term { seed: Int, weeks: FewWeeks, quirk: Move, day: Day }

// A term's card and its rank, and how often its tell's move was made and whether that stands out.
data Reading { card: Text, rank: Size, tell: (Int, Bool)? }

fn Term.reading(self) -> Reading {
  plan = Plan(Timetable.from_seed(@seed))
  side = @quirk.side
  habits = habits_of(side, quirky_weeks(plan, side, @weeks, @seed, today => {
    if today.day == @day and today.allows(@quirk) { some(@quirk) } else { none }
  }))

  card = text(plan, habits)
  rank = curve.rank(plan, habits)
  for today in rules.situations {
    habit = habits.seen(today) else continue
    best = plan.mix(today, side)
    for at, move in today.moves(side) {
      if card.contains("tell: on {screens.situation_title(today)} you chose to {move.name} ") {
        times = habit.weights[at]
        stands_out = model.stands_out(times, habit.total, best.weights[at], best.total)
        return Reading { card, rank, tell: (times, stands_out) }
      }
    }
  }

  expect not card.contains("biggest tell")
  Reading { card, rank, tell: none }
}

test "a tell is put down to luck just when it doesn't stand out, and the grade is A, B or C" (
  term: Term,
) {
  set_time_limit(120s)
  Reading { card, tell, .. } = term.reading()
  is_good_grade = ["A", "B", "C"].any(letter => card.contains("Grade: {letter}."))
  if tell is some((_, false)) and is_good_grade {
    expect card.contains(" of the time.\nLuck alone could explain that.\n\n")
  } else {
    expect not card.contains("Luck alone")
  }
}

// How a card should end, from its line about the rank on.
fn expected_ending(rank: Size, times: Int, stands_out: Bool) -> Text {
  grade = Grade.for_rank(rank)
  "as {rank} of 100 computers that played that mix.\n"
    + if stands_out and times >= 3 and rank >= 25 {
      "But your tell is too plain for more than a C.\nGrade: C. Shows a pattern now and then."
    } else {
      "Grade: {grade.letter}. {grade.remark}"
    }
}

test "at every rank, only a plain tell lowers the grade, and only an A or a B" {
  // Of 8 sightings, one is enough to stand out at a chance of 0, three at 1/10, and eight at 1/2.
  tickets = each(0, 1, 5)
  for times in 1..=8 {
    found = monday_tell(times, 8, Fraction(tickets, 10))
    stands_out = model.stands_out(times, 8, tickets, 10)
    for rank in 0..=100 {
      expect conclusion(Grading(found, rank))
        .join("\n")
        .ends_with(expected_ending(rank, times, stands_out))
      expect conclusion(Grading(none, rank)).join("\n").ends_with(expected_ending(rank, 0, false))
    }
  }
}

test "a card's grade comes of the curve's rank and the tell that it names" (term: Term) {
  set_time_limit(120s)
  Reading { card, tell, rank } = term.reading()
  (times, stands_out) = tell else (0, false)
  expect card.ends_with(expected_ending(rank, times, stands_out))
}

test "a cost is a number just where the day came up, and can against my best mix" (
  timetable: Timetable,
  side: Side,
  accusation: Day,
  exam: Day,
) {
  set_time_limit(120s)
  plan = Plan(timetable)
  turns = Day.all[..=Int(exam)].map(day => {
    teacher = if day == exam { Move.test } else { Move.wait }
    (teacher, if day == accusation and day != :friday { Move.accuse } else { Move.rest })
  })

  habits = habits_of(side, [week_of(turns)])
  costs = rules.days_with_choices.map(today => {
    if habits.seen(today) is none { return Text("-") }
    if not model.can_reach(side, plan.strategy(side), today) { return Text("n/a") }
    habits.cost_of(plan, today).decimal()
  })

  // Each cost ends where its heading does.
  lines = text(plan, habits).lines().map(line => Text(line))
  edge = lines[1].cut_text("  Rival's reply").0.size
  for at, cost in costs { expect lines[at + 2][..edge].ends_with("  {cost}") }

  expect lines[10].starts_with("  Cost is ")
  note = "  n/a: a cost assumes the best mix on other days, and that never leads here."
  expect lines[11] == if costs.has("n/a") { note } else { "" }
}
