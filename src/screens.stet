// The words and tables that the player reads during a term.
import unicode
import ./mix { Mix }
import ./plan { Plan }
import ./rules { Move, Situation }
import ./timetable { Day, Timetable }

// Lines up the columns, and indents each row.
pub fn columns(rows: [List<Text>], alignments: [unicode.Align] = []) -> Text {
  unicode.format_table(rows, alignments).lines().map(line => "  {line}").join("\n")
}

pub fn timetable_text(timetable: Timetable) -> Text {
  var rows: List<List<Text>> = [["Day", "Subject", "Surprise", "Fatigue"]]
  for day in Day.all {
    lesson = timetable.lesson(day)
    rows.push(
      if day is :friday {
        [day.title, lesson.subject.title, "0", "-"]
      } else {
        [day.title, lesson.subject.title, "{lesson.subject.worth}", "{lesson.fatigue}"]
      }
    )
  }

  "This term's timetable:\n{columns(rows, [:left, :left, :right, :right])}"
}

pub fn situation_title(situation: Situation) -> Text {
  if situation.has_accusation { situation.day.title } else { "{situation.day.title}*" }
}

pub const spent_footnote = "  * with the accusation already spent"

// Such as "cram 40%, rest 60%". It leaves out the moves that have no chance.
pub fn percents(moves: [Move], mix: Mix) -> Text {
  var parts = List<Text>()
  for at, move in moves {
    if mix.weights[at] > 0 { parts.push("{move.name} {mix.chance(at).percent()}") }
  }

  parts.join(", ")
}

pub fn answer_key(plan: Plan) -> Text {
  var rows: List<List<Text>> = [["Day", "Teacher's best mix", "Class's best mix", "Lead to come"]]
  for situation in rules.situations.reversed() {
    if situation.day is :friday and not situation.has_accusation { continue }  // It's the same.
    rows.push([
      situation_title(situation),
      percents(situation.moves(:teacher), plan.mix(situation, :teacher)),
      percents(situation.moves(:class), plan.mix(situation, :class)),
      plan.value(situation).decimal(),
    ])
  }

  chances = plan.exam_chances()
  days = Day.all.map(day => "{day.title[..3]} {chances[Int(day)].percent()}").join(", ")
  """
    The answer key, worked backward from Friday:
    {columns(rows, [:left, :left, :left, :right])}
    {spent_footnote}
    With best play the exam falls on {days},
    and the teacher leads by exactly {plan.par().exact()} a week on average.
    """
}
