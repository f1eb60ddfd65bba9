import ./rules { Side, Turn, Week }
import ./timetable { Timetable }

fn habits_of(side: Side, weeks: [List<(Move, Move)>]) -> Habits {
  var habits = Habits(side)
  for turns in weeks {
    var week = Week.new()
    for (teacher, class) in turns { week.play(Turn { teacher, class }) }
    habits.record(week)
  }

  habits
}

// On Monday, the teacher's best mix is to test 25% of the time.
fn teacher_card(weeks: [List<(Move, Move)>]) -> Text {
  text(Plan(Timetable.from_seed(7)), habits_of(:teacher, weeks), weeks.size)
}

test "three sightings are enough for a tell" {
  expect teacher_card([[(:test, :rest)], [(:test, :rest)], [(:test, :rest)]])
    .contains("Your biggest tell: on Monday you chose to test 3 times in 3.")
}

test "the tell is the move that was overdone, even if another was made more often" {
  // Tuesday's habits cost more, but neither came up three times.
  expect teacher_card([
    [(:test, :rest)],
    [(:test, :rest)],
    [(:wait, :rest), (:test, :rest)],
    [(:wait, :rest), (:test, :rest)],
    [(:wait, :accuse), (:test, :rest)],
  ]).contains("on Monday you chose to test 2 times in 5.\nThe best mix does that 25% of the time.")
}

test "the tell is the move that the rival feeds on, and not the one that holds it back" {
  // The best mix is to cram 46% of the time and otherwise rest, so a rival would test. Accusing is
  // overdone by more than resting is, but it's what catches that test.
  habits =
    habits_of(:class, [[(:test, :rest)], [(:test, :rest)], [(:test, :rest)], [(:test, :accuse)]])
  expect text(Plan(Timetable.from_seed(972)), habits, 4)
    .contains("Your biggest tell: on Monday you chose to rest 3 times in 4.")
}

test "habits that give nothing away are said to, and a tie with a classmate counts for me" {
  card = teacher_card([])
  expect card.contains(
    "A class that knew all your habits could still have done no better than par."
  )
  expect card.contains("as 100 of 100 computers") and card.contains("Grade: A.")
}
