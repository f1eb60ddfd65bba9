// A term of weeks between the player and the computer.
import io
import random { Rng }
import ./habits { Habits }
import ./plan { Plan }
import ./player
import ./report_card
import ./rules { Move, Score, Side, Situation, Turn, Week }
import ./screens

pub fn play_day(plan: Plan, side: Side, today: Situation, edit dice: Rng) -> Turn {
  // The computer draws once, before anything is read, and what it drew is what it plays.
  claim before io.read_stdin_line(_) { Plan.draw returned _ }
  claim never uses Stdin except [io.read_stdin_line]
  claim Plan.draw.calls.size <= 1
  claim if succeeds {
    last Plan.draw returned move and result.move_of(side.rival()) == move
  }

  claim if succeeds { today.allows(result.teacher) and today.allows(result.class) }

  sealed = plan.draw(today, side.rival(), edit dice)
  Console.print(screens.morning(plan.timetable, today.day, side.rival()))
  moves = today.moves(side)
  has_choice = moves.size > 1
  turn = Turn.of(sealed, if has_choice { player.ask_move(plan, today, side) } else { moves[0] })

  Console.print(screens.outcome(plan.timetable, today.day, turn))
  if has_choice { Console.print(screens.chances(plan, today, side.rival())) }
  turn
}

fn play_week(plan: Plan, side: Side, edit dice: Rng) -> Week {
  // A week that counts has had exactly one exam.
  claim if succeeds { result.turns.count(turn => turn.teacher is :test) == 1 }

  var week = Week.new()
  while week.today is some(today) { week.play(play_day(plan, side, today, edit dice)) }
  week
}

pub fn play(plan: Plan, side: Side, seed: Int, weeks: Int) {
  var score = Score {}, habits = Habits(side), finished = 0
  for number in 1..=weeks {
    Console.print("\n--- Week {number} of {weeks} ---")

    // Each week has its own dice, so that what the player did in one can't shift another's draws.
    // Stream 0 made the timetable.
    var dice = random.stream(seed, number)
    week = play_week(plan, side, edit dice) catch player.Quit(_) {
      Console.print("\nThe term ends early, and week {number} doesn't count.")
      break
    }

    score = score.plus(week.score(plan.timetable))
    habits.record(week)
    finished = number
    Console.print(screens.standing(plan, score, finished))
  }

  if finished == 0 { return }
  Console.print("\n{screens.verdict(plan, side, score, finished)}")
  Console.print("\n{report_card.text(plan, habits, finished)}")
}
