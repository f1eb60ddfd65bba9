// The school week, and what a seed puts at stake on each of its days.
import random

pub table Day | title: Str  | next: Day? {
  monday      | "Monday"    | :tuesday
  tuesday     | "Tuesday"   | :wednesday
  wednesday   | "Wednesday" | :thursday
  thursday    | "Thursday"  | :friday
  friday      | "Friday"    | none
}

// A subject's worth is what a surprise exam in it scores.
pub table Subject | title: Str  | worth: Int {
  poetry          | "Poetry"    | 6
  geography       | "Geography" | 7
  history         | "History"   | 8
  biology         | "Biology"   | 9
  latin           | "Latin"     | 10
  chemistry       | "Chemistry" | 11
  logic           | "Logic"     | 12
}

pub const min_fatigue = 2
pub const max_fatigue = 5

// What the class loses by cramming on a day that has no exam.
pub type Fatigue = Int where min_fatigue <= it <= max_fatigue

pub data Lesson { subject: Subject, fatigue: Fatigue }
pub data Timetable { lessons: [Lesson; 5] }

// Gives each day a different subject, and a fatigue cost.
pub fn Timetable.from_seed(seed: Int) -> Timetable {
  var dice = random.new(seed)
  subjects = dice.sample(Subject.all, Day.all.size)
  var lessons = [Lesson { subject: :poetry, fatigue: min_fatigue }; 5]
  for at, subject in subjects {
    lessons[at] = Lesson { subject, fatigue: dice.between(min_fatigue, max_fatigue) }
  }

  Timetable { lessons }
}

pub fn Timetable.lesson(self, day: Day) -> Lesson { @lessons[Int(day)] }

test "no subject is taught twice in a week" (seed: Int) {
  subjects = Timetable.from_seed(seed).lessons.map(lesson => lesson.subject)
  expect Set.of(subjects).size == 5
}

test "seeds reach every subject and fatigue cost on every day" {
  timetables = List.filled_by(500, seed => Timetable.from_seed(seed))
  day = each(Day.all)
  expect Set.of(timetables.map(timetable => timetable.lesson(day))).size == 7 * 4
}
