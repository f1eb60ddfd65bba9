// Solves every timetable that a seed could make. The solver panics if it finds no best mixes, or if
// a day's chances don't fit in an Int, so getting to the end shows that neither can happen.
import /src/plan { Plan }
import /src/rules { Side }
import /src/timetable { Lesson, Subject, Timetable, max_fatigue, min_fatigue }

// Every run of `count` lessons that repeats no subject.
fn lesson_runs(count: Size) -> List<List<Lesson>> {
  if count == 0 { return [[]] }
  var runs = List<List<Lesson>>()
  for run in lesson_runs(count - 1) {
    for subject in Subject.all {
      if run.any(lesson => lesson.subject == subject) { continue }
      for fatigue in min_fatigue..=max_fatigue { runs.push(run + [Lesson { subject, fatigue }]) }
    }
  }

  runs
}

fn main() {
  runs = lesson_runs(4)
  var largest = 0
  for run in runs {
    // Friday's lesson never scores, so any will do.
    plan = Plan(Timetable { lessons: [run[0], run[1], run[2], run[3], run[0]] })
    for situation in rules.situations {
      for side in Side.all { largest = max(largest, plan.mix(situation, side).total) }
    }
  }

  Console.print("Solved {runs.size} timetables. The largest denominator of a chance is {largest}.")
}
