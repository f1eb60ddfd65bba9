// The words and tables that the player reads during a term.
import unicode
import ./timetable { Day, Timetable }

// Lines up the columns, and indents each row.
pub fn columns(rows: [List<Text>], alignments: [unicode.Align] = []) -> Text {
  unicode.format_table(rows, alignments).lines().map(line => "  {line}").join("\n")
}

pub fn timetable_text(timetable: Timetable) -> Text {
  var rows: List<List<Text>> = [["Day", "Subject", "Surprise", "Fatigue"]]
  for day in Day.all {
    lesson = timetable.lesson(day)
    rows.push(
      if day is :friday {
        [day.title, lesson.subject.title, "0", "-"]
      } else {
        [day.title, lesson.subject.title, "{lesson.subject.worth}", "{lesson.fatigue}"]
      }
    )
  }

  "This term's timetable:\n{columns(rows, [:left, :left, :right, :right])}"
}
