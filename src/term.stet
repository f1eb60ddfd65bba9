// A term of weeks between the player and the computer.
import io
import random { Rng }
import ./habits { Habits }
import ./plan { Plan }
import ./player
import ./report_card
import ./rules { Move, Score, Side, Situation, Turn, Week }
import ./screens
import ./timetable { Timetable }

pub fn play_day(plan: Plan, side: Side, today: Situation, edit dice: Rng) -> Turn {
  // The computer draws once, before anything is read, and what it drew is what it plays.
  claim before io.read_stdin_line(_) { Plan.draw returned _ }
  claim never uses Stdin except [io.read_stdin_line]
  claim Plan.draw.calls.size <= 1
  claim if succeeds {
    last Plan.draw returned move and result.move_of(side.rival()) == move
  }

  claim if succeeds { today.allows(result.teacher) and today.allows(result.class) }

  sealed = plan.draw(today, side.rival(), edit dice)
  Console.print(screens.morning(plan.timetable, today.day, side.rival()))
  moves = today.moves(side)
  has_choice = moves.size > 1
  turn = Turn.of(sealed, if has_choice { player.ask_move(plan, today, side) } else { moves[0] })

  Console.print(screens.outcome(plan.timetable, today.day, turn))
  if has_choice { Console.print(screens.chances(plan, today, side.rival())) }
  turn
}

fn play_week(plan: Plan, side: Side, edit dice: Rng) -> Week {
  // A week that counts has had exactly one exam.
  claim if succeeds { result.turns.count(turn => turn.teacher is :test) == 1 }

  // Its turns are the days that were played, in order.
  claim if succeeds {
    play_day.calls.map(call => call.result) == result.turns.map(turn => some(turn))
  }

  var week = Week.new()
  while week.today is some(today) { week.play(play_day(plan, side, today, edit dice)) }
  week
}

// Whether this is the total of the weeks that have been played to their end, and their number.
spec fn is_term_so_far(timetable: Timetable, score: Score, weeks: Int) -> Bool {
  calls = play_week.calls
  weeks == calls.count(call => call.result is not none)
    and score.teacher == calls.sum(call => week_points(timetable, call.result, :teacher))
    and score.class == calls.sum(call => week_points(timetable, call.result, :class))
}

spec fn week_points(timetable: Timetable, finished: Week?, side: Side) -> Int {
  week = finished else return 0
  rules.points(timetable, week.turns, side)
}

pub fn play(plan: Plan, side: Side, seed: Int, weeks: Int) {
  // The standings and the verdict count each finished week once, and nothing else.
  claim before screens.standing(_, score, count) { is_term_so_far(plan.timetable, score, count) }
  claim before screens.verdict(_, judged, score, count) {
    judged == side and is_term_so_far(plan.timetable, score, count)
  }

  var score = Score {}, habits = Habits(side), finished = 0
  for number in 1..=weeks {
    invariant finished == number - 1 and is_term_so_far(plan.timetable, score, finished)

    Console.print("\n--- Week {number} of {weeks} ---")

    // Each week has its own dice, so that what the player did in one can't shift another's draws.
    // Stream 0 made the timetable.
    var dice = random.stream(seed, number)
    week = play_week(plan, side, edit dice) catch player.Quit(_) {
      Console.print("\nThe term ends early, and week {number} doesn't count.")
      break
    }

    score = score.plus(week.score(plan.timetable))
    habits.record(week)
    finished = number
    Console.print(screens.standing(plan, score, finished))
  }

  if finished == 0 { return }
  Console.print("\n{screens.verdict(plan, side, score, finished)}")
  Console.print("\n{report_card.text(plan, habits, finished)}")
}
