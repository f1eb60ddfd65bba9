// The words and tables that the player reads during a term.
import unicode
import ./computer { Computer, Rival }
import ./fraction { Fraction }
import ./mix { Mix }
import ./plan { Plan }
import ./rules { Move, Score, Side, Situation, Turn }
import ./skill { Split }
import ./timetable { Day, Timetable }
import ./verdict { Verdict }

// Lines up the columns, and indents each row.
pub fn columns(rows: [List<Text>], alignments: [unicode.Align] = []) -> Text {
  unicode.format_table(rows, alignments).lines().map(line => "  {line}").join("\n")
}

pub const rules_text = """
  The teacher must hold one exam a week. Each day both sides choose in secret:
          rest               cram              accuse (once a week)
    test  teacher +surprise  no points         class +{rules.stake}
    wait  no points          teacher +fatigue  teacher +{rules.stake}
  An exam that's left until Friday surprises nobody, and scores nothing.
  Par is the teacher's average lead when both sides play their best. To win,
  finish above it as the teacher, or below it as the class.
  Type a move or its first letter. You can also type odds (today's payoff
  table), key (the whole week's best mixes), help or quit.
  An empty line plays your last move again.
  """

pub const learner_notice =
  "Your rival is a learner: it leans against the habits of your finished weeks."

pub fn timetable_text(timetable: Timetable) -> Text {
  var rows: List<List<Text>> = [["Day", "Subject", "Surprise", "Fatigue"]]
  for day in Day.all {
    lesson = timetable.lesson(day)
    rows.push(
      if day is :friday {
        [day.title, lesson.subject.title, "0", "-"]
      } else {
        [day.title, lesson.subject.title, "{lesson.subject.worth}", "{lesson.fatigue}"]
      }
    )
  }

  "This term's timetable:\n{columns(rows, [:left, :left, :right, :right])}"
}

pub fn situation_title(situation: Situation) -> Text {
  if situation.has_accusation { situation.day.title } else { "{situation.day.title}*" }
}

pub const spent_footnote = "  * with the accusation already spent"

// Such as "cram 40%, rest 60%". It leaves out the moves that have no chance.
pub fn percents(moves: [Move], mix: Mix) -> Text {
  var parts = List<Text>()
  for at, move in moves {
    if mix.weights[at] > 0 { parts.push("{move.name} {mix.chance(at).percent()}") }
  }

  parts.join(", ")
}

pub fn answer_key(plan: Plan) -> Text {
  var rows: List<List<Text>> = [["Day", "Teacher's best mix", "Class's best mix", "Lead to come"]]
  for situation in rules.situations.reversed() {
    if situation.day is :friday and not situation.has_accusation { continue }  // It's the same.
    rows.push([
      situation_title(situation),
      percents(situation.moves(:teacher), plan.mix(situation, :teacher)),
      percents(situation.moves(:class), plan.mix(situation, :class)),
      plan.value(situation).decimal(),
    ])
  }

  chances = plan.exam_chances()
  days = Day.all.map(day => "{day.title[..3]} {chances[Int(day)].percent()}").join(", ")
  """
    The answer key, worked backward from Friday:
    {columns(rows, [:left, :left, :left, :right])}
    {spent_footnote}
    With best play the exam falls on {days},
    and the teacher leads by exactly {plan.par().exact()} a week on average.
    """
}

// Such as "cram, rest or accuse".
pub fn either(moves: [Move]) -> Text {
  names = moves.map(move => move.name)
  "{names[..names.size - 1].join(", ")} or {names[names.size - 1]}"
}

pub fn morning(timetable: Timetable, day: Day, computer: Side) -> Text {
  lesson = timetable.lesson(day)
  if day is :friday {
    return "Friday: {lesson.subject.title}. There's no other day left."
  }

  stakes = "surprise {lesson.subject.worth}, fatigue {lesson.fatigue}"
  "{day.title}: {lesson.subject.title} ({stakes}). The {computer.name} has sealed its choice."
}

table story(day: Day, teacher: Move, class: Move) -> Str {
  :friday | _     | _     => "The exam comes, as everybody knew it would."
  _       | :test | :rest => "SURPRISE! The exam lands on a class that was resting."
  _       | :test | :cram => "The exam comes, but the class crammed and is ready."
  _       | :test | _     => "\"It's today!\" cries the class, and the teacher is caught holding the papers."
  _       | _     | :rest => "The teacher waits, and the class rests."
  _       | _     | :cram => "The teacher waits. The class crammed for nothing, and is worn out."
  _       | _     | _     => "\"It's today!\" cries the class, but the teacher waits. The accusation is spent."
}

pub fn outcome(timetable: Timetable, day: Day, turn: Turn) -> Text {
  points = match rules.score(timetable, day, turn) {
    Score { teacher: 0, class: 0 } => "No points"
    Score { teacher, class: 0 } => "Teacher +{teacher}"
    Score { class, .. } => "Class +{class}"
  }

  "  {story(day, turn.teacher, turn.class)} {points}."
}

// Such as "The teacher's chances: test 3/10 (30%), wait 7/10 (70%)."
fn chances(mix: Mix, today: Situation, side: Side) -> Text {
  var parts = List<Text>()
  for at, move in today.moves(side) {
    chance = mix.chance(at)
    percent = if 0 < mix.weights[at] < mix.total { " ({chance.percent()})" } else { "" }
    parts.push("{move.name} {chance.exact()}{percent}")
  }

  "  The {side.name}'s chances: {parts.join(", ")}."
}

// The chances that the computer drew by, and why, if they weren't its best mix.
pub fn real_chances(plan: Plan, today: Situation, computer: Computer) -> Text {
  claim before chances(mix, day, whose) {
    mix == computer.mix(plan, today) and day == today and whose == computer.side
  }

  line = chances(computer.mix(plan, today), today, computer.side)
  lean = computer.lean(today) else return line
  times = lean.sightings.with_noun("time", "times")
  "{line}\n  It had seen you here {times}, and leaned {lean.fifths()}/5 of the way to {lean.reply.name}."
}

pub fn odds(plan: Plan, today: Situation, rival: Rival) -> Text {
  var rows: List<List<Text>> = [[""]]
  for move in today.moves(:class) { rows[0].push(move.name) }
  payoffs = plan.payoffs(today)
  for at, move in today.moves(:teacher) {
    rows.push(payoffs.rows[at].map(lead => lead.decimal()))
    rows[at + 1].insert(0, move.name)
  }

  best_play = """
      The lead that the teacher gains from today on, with best play after today:
    {columns(rows, [:left, :right, :right, :right])}
      With best play today too, it's {plan.value(today).decimal()}.
    {chances(plan.mix(today, :teacher), today, :teacher)}
    {chances(plan.mix(today, :class), today, :class)}
    """
  match rival {
    :solver => best_play
    :learner => "{best_play}\n  Those are the best mixes, but the learner may be leaning."
  }
}

pub fn standing(plan: Plan, score: Score, counted_weeks: Int) -> Text {
  par = plan.par().times(Fraction(counted_weeks))
  points = "teacher {score.teacher}, class {score.class}"
  "After {counted_weeks.with_noun("week", "weeks")}: {points}. The lead is {score.lead()}, and par is {par.decimal()}."
}

pub fn verdict_text(verdict: Verdict, player: Side) -> Text {
  // Each verdict is told in its own words, and only a win is told as one.
  claim match verdict {
    :win(_) => result.starts_with("You win!")
    :left_ahead(_) => result.starts_with("You left early, so it's no win.")
    :loss(_) => result.starts_with("The {player.opponent().name} wins.")
    :draw => result.starts_with("It's a draw")
  }

  claim result.starts_with("You win!") == (verdict is :win(_))

  match verdict {
    :win(margin) => "You win! You beat par by {margin.decimal()}."
    :left_ahead(margin) =>
      "You left early, so it's no win. You were ahead of par by {margin.decimal()}."
    :loss(margin) => "The {player.opponent().name} wins. You missed par by {margin.decimal()}."
    :draw => "It's a draw: you finished exactly on par."
  }
}

pub fn skill_and_luck(split: Split) -> Text {
  "Skill was worth {split.skill.decimal()} to you, and luck {split.luck.decimal()}."
}
