// The end of term's account of how the player's habits could have been exploited.
import ./curve { Grade }
import ./fraction { Fraction }
import ./habits { Exploit, Habits }
import ./mix { Mix }
import ./plan { Plan }
import ./rules { Move, Situation }
import ./screens

// Friday leaves no choice, and so has no habits.
const days_with_choices: List<Situation> = rules.situations.filter(today => today.day != :friday)

const min_sightings_for_tell = 3  // Any fewer would more likely be chance than habit.
const min_times_for_plain_tell = 3

// Such as "cram 3, rest 5".
fn counts(moves: [Move], habit: Mix) -> Text {
  var parts = List<Text>()
  for at, move in moves {
    if habit.weights[at] > 0 { parts.push("{move.name} {habit.weights[at]}") }
  }

  parts.join(", ")
}

// A cost assumes the best mix on the other days. So it means nothing on a day that the class only
// came to by accusing sooner than that mix ever does.
fn is_beyond_best_mix(plan: Plan, habits: Habits, today: Situation) -> Bool {
  habits.side is :class
    and habits.seen(today) is not none
    and not today.has_accusation
    and not plan.may_accuse_before(today.day)
}

fn cost_text(plan: Plan, habits: Habits, today: Situation) -> Text {
  if habits.seen(today) is none { return "-" }
  if is_beyond_best_mix(plan, habits, today) { return "n/a" }
  habits.cost_of(plan, today).decimal()
}

fn habit_table(plan: Plan, habits: Habits, exploit: Exploit) -> Text {
  var rows: List<List<Text>> = [["Day", "You chose", "Best mix", "Cost", "Rival's reply"]]
  for today in days_with_choices {
    moves = today.moves(habits.side)
    rows.push([
      screens.situation_title(today),
      habits.seen(today).map(seen => counts(moves, seen)) else "-",
      screens.percents(moves, plan.mix(today, habits.side)),
      cost_text(plan, habits, today),
      exploit.replies[today].name,
    ])
  }

  screens.columns(rows, [:left, :left, :left, :right])
}

// The card shows whole percents, so a move that's overdone by one or less can look like best play.
fn is_visibly_overdone(plan: Plan, habits: Habits, today: Situation, habit: Mix) -> Bool {
  at = habits.culprit(plan, today)
  excess = habit.chance(at).minus(plan.mix(today, habits.side).chance(at))
  excess.exceeds(Fraction(1, 100))
}

// Returns none if no habit was seen often enough, costs something and differs enough to show.
fn costliest_situation(plan: Plan, habits: Habits) -> Situation? {
  var worst: Situation? = none, highest = Fraction(0)
  for today in days_with_choices {
    habit = habits.seen(today) else continue
    if habit.total < min_sightings_for_tell { continue }
    cost = habits.cost_of(plan, today)
    if cost.exceeds(highest) and is_visibly_overdone(plan, habits, today, habit) {
      worst = today
      highest = cost
    }
  }

  worst
}

// A move that was made so many `times` in so many `sightings`, and its chance in the best mix.
data Tell { today: Situation, move: Move, times: Int, sightings: Int, chance: Fraction }

fn Tell.new(plan: Plan, habits: Habits, today: Situation) -> Tell {
  habit = habits.seen(today) else panic("only a habit that was seen costs anything")
  worst = habits.culprit(plan, today)
  Tell {
    today,
    move: today.moves(habits.side)[worst],
    times: habit.weights[worst],
    sightings: habit.total,
    chance: plan.mix(today, habits.side).chance(worst),
  }
}

// Whether the move was made more than 2.5 standard deviations more often than the best mix would
// make it. This compares their squares, so that it's exact.
fn Tell.stands_out(self) -> Bool {
  expected = @chance.times(Fraction(@sightings))
  excess = Fraction(@times).minus(expected)
  variance = expected.times(Fraction(1).minus(@chance))
  excess.exceeds(Fraction(0)) and excess.times(excess).exceeds(variance.times(Fraction(25, 4)))
}

fn Tell.is_plain(self) -> Bool { @times >= min_times_for_plain_tell and @stands_out() }

fn Tell.description(self) -> Text {
  count = "{@times.with_noun("time", "times")} in {@sightings.with_commas()}"
  """
    Your biggest tell: on {screens.situation_title(@today)} you chose to {@move.name} {count}.
    The best mix does that {@chance.percent()} of the time.
    """
}

fn summary(plan: Plan, habits: Habits, exploit: Exploit) -> Text {
  opponent = habits.side.opponent()
  if exploit.gain == Fraction(0) {
    return "A {opponent.name} that knew all your habits could still have done no better than par."
  }

  """
    A {opponent.name} that knew your habits and made those replies would gain {exploit.gain.decimal()} a week
    on you: the lead would average {exploit.lead.decimal()}, where par is {plan.par().decimal()}.
    """
}

const luck_remark = "Luck alone could explain that."

fn Tell.lines(self, rank: Size) -> List<Text> {
  // A tell is put down to luck exactly when it doesn't stand out and the rank earns a C or better.
  claim result.has(luck_remark) == (not @stands_out() and rank >= 10)

  may_be_luck = not @stands_out() and Grade.for_rank(rank) is :a | :b | :c
  if may_be_luck { [@description(), luck_remark] } else { [@description()] }
}

fn grade_line(grade: Grade) -> Text { "Grade: {grade.letter}. {grade.remark}" }

fn grade_lines(tell: Tell?, rank: Size) -> List<Text> {
  // A tell that stands out, with its move made three times or more, never comes with an A or a B.
  claim if tell is some(found) and found.stands_out() and found.times >= 3 {
    every line in result {
      not line.starts_with("Grade: A") and not line.starts_with("Grade: B")
    }
  }

  grade = Grade.for_rank(rank)
  if tell is some(found) and found.is_plain() and grade is :a | :b {
    return ["But your tell is too plain for more than a C.", grade_line(:c)]
  }

  [grade_line(grade)]
}

// The end of the card: the biggest tell, if there is one, and then the grade.
fn conclusion(tell: Tell?, rank: Size) -> List<Text> {
  var lines = tell?.lines(rank) else []
  lines.push("\nLuck makes even the best mix look lopsided, so you're graded on a curve.")
  lines.push(
    "You were at least as hard to read as {rank} of {curve.classmates} computers that played that mix."
  )
  lines + grade_lines(tell, rank)
}

pub fn text(plan: Plan, habits: Habits) -> Text {
  exploit = habits.exploit(plan)
  var lines: List<Text> = [
    "--- Report card for the {habits.side.name} ---",
    habit_table(plan, habits, exploit),
    screens.spent_footnote,
    "  Cost is what that habit alone gives away each week, to a rival who knows it.",
  ]
  if days_with_choices.any(today => is_beyond_best_mix(plan, habits, today)) {
    lines.push("  n/a: a cost assumes the best mix on other days, and that never leads here.")
  }

  lines.push("\n{summary(plan, habits, exploit)}")
  tell = costliest_situation(plan, habits).map(today => Tell(plan, habits, today))
  lines.append(conclusion(tell, curve.rank(plan, habits)))
  lines.join("\n")
}
