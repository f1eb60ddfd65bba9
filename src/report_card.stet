// Words the end of term's account of how the player's habits could have been exploited.
import ./curve
import ./fraction { Fraction }
import ./habits { Exploit, Habits }
import ./mix { Mix }
import ./plan { Plan }
import ./rules { Move, Situation }
import ./screens
import ./tell { Grading, Tell }

// Such as "cram 3, rest 5".
fn counts(moves: [Move], habit: Mix) -> Text {
  var parts = List<Text>()
  for at, move in moves {
    if habit.weights[at] > 0 { parts.push("{move.name} {habit.weights[at]}") }
  }

  parts.join(", ")
}

// A cost assumes the best mix on the other days. So it means nothing on a day that the class only
// came to by accusing sooner than that mix ever does.
fn is_beyond_best_mix(plan: Plan, habits: Habits, today: Situation) -> Bool {
  habits.side is :class
    and habits.seen(today) is not none
    and not today.has_accusation
    and not plan.may_accuse_before(today.day)
}

fn cost_text(plan: Plan, habits: Habits, today: Situation) -> Text {
  if habits.seen(today) is none { return "-" }
  if is_beyond_best_mix(plan, habits, today) { return "n/a" }
  habits.cost_of(plan, today).decimal()
}

fn habit_table(plan: Plan, habits: Habits, exploit: Exploit) -> Text {
  var rows: List<List<Text>> = [["Day", "You chose", "Best mix", "Cost", "Rival's reply"]]
  for today in rules.days_with_choices {
    moves = today.moves(habits.side)
    rows.push([
      screens.situation_title(today),
      habits.seen(today).map(seen => counts(moves, seen)) else "-",
      screens.percents(moves, plan.mix(today, habits.side)),
      cost_text(plan, habits, today),
      exploit.replies[today].name,
    ])
  }

  screens.columns(rows, [:left, :left, :left, :right])
}

fn summary(plan: Plan, habits: Habits, exploit: Exploit) -> Text {
  opponent = habits.side.opponent()
  if exploit.gain == Fraction(0) {
    return "A {opponent.name} that knew all your habits could still have done no better than par."
  }

  """
    A {opponent.name} that knew your habits and made those replies would gain {exploit.gain.decimal()} a week
    on you: the lead would average {exploit.lead.decimal()}, where par is {plan.par().decimal()}.
    """
}

fn description(found: Tell) -> Text {
  count = "{found.times.with_noun("time", "times")} in {found.sightings.with_commas()}"
  """
    Your biggest tell: on {screens.situation_title(found.today)} you chose to {found.move.name} {count}.
    The best mix does that {found.chance.percent()} of the time.
    """
}

const luck_remark = "Luck alone could explain that."

fn tell_lines(grading: Grading) -> List<Text> {
  // A tell is put down to luck exactly when it doesn't stand out and the rank earns a C or better.
  claim result.has(luck_remark)
    == (grading.tell is some(found) and not found.stands_out() and grading.rank >= 10)

  found = grading.tell else return []
  if grading.may_be_luck { [description(found), luck_remark] } else { [description(found)] }
}

fn grade_lines(grading: Grading) -> List<Text> {
  // A tell that stands out, with its move made three times or more, never comes with an A or a B.
  claim if grading.tell is some(found) and found.stands_out() and found.times >= 3 {
    every line in result {
      not line.starts_with("Grade: A") and not line.starts_with("Grade: B")
    }
  }

  grade = "Grade: {grading.grade.letter}. {grading.grade.remark}"
  if grading.is_lowered {
    ["But your tell is too plain for more than a C.", grade]
  } else {
    [grade]
  }
}

// The end of the card: the biggest tell, if there is one, and then the grade.
fn conclusion(grading: Grading) -> List<Text> {
  var lines = tell_lines(grading)
  lines.push("\nLuck makes even the best mix look lopsided, so you're graded on a curve.")
  lines.push(
    "You were at least as hard to read as {grading.rank} of {curve.classmates} computers that played that mix."
  )
  lines + grade_lines(grading)
}

pub fn text(plan: Plan, habits: Habits) -> Text {
  exploit = habits.exploit(plan)
  var lines: List<Text> = [
    "--- Report card for the {habits.side.name} ---",
    habit_table(plan, habits, exploit),
    screens.spent_footnote,
    "  Cost is what that habit alone gives away each week, to a rival who knows it.",
  ]
  if rules.days_with_choices.any(today => is_beyond_best_mix(plan, habits, today)) {
    lines.push("  n/a: a cost assumes the best mix on other days, and that never leads here.")
  }

  lines.push("\n{summary(plan, habits, exploit)}")
  lines.append(conclusion(Grading(tell.biggest(plan, habits), curve.rank(plan, habits))))
  lines.join("\n")
}
