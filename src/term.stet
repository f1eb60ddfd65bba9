// A term of weeks between the player and the computer.
part term_week

import io
import random { Rng }
import ./computer { Computer, Rival }
import ./habits { Habits }
import ./plan { Plan }
import ./player
import ./report_card
import ./rules { Move, Score, Side, Situation, Turn, Week }
import ./screens
import ./tally { Tally }
import ./timetable { Timetable }
import ./verdict { Verdict }

// Plays weeks until the term is over or the player leaves, and then shows how it went.
pub fn play(plan: Plan, side: Side, rival: Rival, seed: Int, term_length: Int) {
  claim before play_week(used, computer, _, _) {
    identical(used, plan) and computer.side == side.opponent() and computer.rival == rival
  }

  // Each week's computer is made from the plan and the habits, and those hold each of the
  // earlier weeks once.
  claim before play_week(_, computer, _, _) {
    last Computer.new(_, used, studied) returned made
      and identical(made, computer)
      and identical(used, plan)
      and are_habits_so_far(side, studied)
  }

  // The standings and the ending count each finished week once, and nothing else.
  claim before screens.standing(_, score, count) { is_term_so_far(plan.timetable, score, count) }
  claim before show_ending(used, judged, _, length) {
    identical(used, plan)
      and judged.player == side
      and length == term_length
      and is_term_so_far(plan.timetable, judged.score, judged.counted_weeks)
  }

  // A week that was cut short by unreadable input can't be left out either: there's no verdict.
  claim before Verdict.new(_, _, _, _, _) { play_week never failed io.Error(_) }

  // Whoever has played a day gets a verdict, and no week is played after it.
  claim if succeeds {
    play_day never returned _
      or (last show_ending(_, judged, _, _) returned _
        and is_term_so_far(plan.timetable, judged.score, judged.counted_weeks))
  }

  // Nothing is read once the player has left.
  claim before io.read_stdin_line(_) { player.ask_move never failed }

  // An empty line stands for the latest move that the player has made in this term, if any.
  claim before player.ask_move(_, _, _, _, last_move) {
    has_latest_move(:player(last_move), :player(none))
  }

  // No week that the stand-in played in is counted among the player's habits. Those that are
  // counted after the verdict belong to the computers that the player is graded against.
  claim before Habits.record(_, _) { stand_in_move never called or Verdict.new returned _ }

  var tally = Tally(plan, side, rival), habits = Habits(side), seat = Seat.player(none)
  for number in 1..=term_length {
    invariant tally.player == side and tally.counted_weeks == number - 1 and tally.adds_up(plan)
    invariant is_term_so_far(plan.timetable, tally.score, tally.counted_weeks)
    invariant seat is :player(_) and is_player_still_here()
    invariant has_latest_move(seat, :player(none))
    invariant are_habits_so_far(side, habits)

    Console.print("\n--- Week {number} of {term_length} ---")
    var dice = week_dice(seed, number)
    computer = Computer(rival, plan, habits)
    week = play_week(plan, computer, edit seat, edit dice) catch player.Quit(_) {
      Console.print("\nThe term ends early, and week {number} doesn't count.")
      break
    }

    tally.add(plan, computer, week)
    Console.print(screens.standing(plan, tally.score, tally.counted_weeks))

    // A week that the stand-in finished ends the term, and isn't among the player's habits.
    if seat is :stand_in { break }
    habits.record(week)
  }

  if tally.counted_weeks > 0 { show_ending(plan, tally, habits, term_length) }
}

fn show_ending(plan: Plan, tally: Tally, habits: Habits, term_length: Int) uses Console {
  proved require tally.counted_weeks <= term_length and tally.adds_up(plan)

  // The player is told the verdict on this tally.
  claim screens.verdict_text called
  claim before Verdict.new(used, judged, score, count, length) {
    identical(used, plan)
      and judged == tally.player
      and score == tally.score
      and count == tally.counted_weeks
      and length == term_length
  }

  claim before screens.verdict_text(told, whose) {
    whose == tally.player and last Verdict.new returned given and given == told
  }

  // They're told that they win exactly when every week counts and they've beaten par.
  claim every screens.verdict_text(_, _) returned text {
    text.starts_with("You win!")
      == (tally.counted_weeks == term_length
        and verdict.beats_par(plan, tally.player, tally.score, tally.counted_weeks))
  }

  // Skill and luck add up to exactly the margin of the verdict that's just been given.
  claim before screens.skill_and_luck(split) {
    last Verdict.new(_, _, score, count, _) returned _
      and split.explains(plan, tally.player, score.teacher - score.class, count)
  }

  outcome = Verdict(plan, tally.player, tally.score, tally.counted_weeks, term_length)
  Console.print("\n{screens.verdict_text(outcome, tally.player)}")
  if tally.split is some(split) { Console.print(screens.skill_and_luck(split)) }
  if habits.week_count() > 0 { Console.print("\n{report_card.text(plan, habits)}") }
}

// Each week has its own dice, so that what the player did in one can't shift another's draws.
// Stream 0 made the timetable.
pub fn week_dice(seed: Int, number: Int) -> Rng { random.stream(seed, number) }

// Whether this is the total of the weeks that have been played to their end, and their number.
spec fn is_term_so_far(timetable: Timetable, score: Score, counted_weeks: Int) -> Bool {
  calls = play_week.calls
  counted_weeks == calls.count(call => call.result is not none)
    and score.teacher == calls.sum(call => week_points(timetable, call.result, :teacher))
    and score.class == calls.sum(call => week_points(timetable, call.result, :class))
}

// Whether these habits come of recording each week that's been played, and nothing else.
spec fn are_habits_so_far(side: Side, habits: Habits) -> Bool {
  Habits.record.calls.size == play_week.calls.size
    and if Habits.record called {
      last Habits.record(recorded, week) returned _
        and identical(recorded, habits)
        and last play_week returned played
        and played == week
    } else {
      identical(habits, Habits(side))
    }
}

spec fn week_points(timetable: Timetable, finished: Week?, side: Side) -> Int {
  week = finished else return 0
  rules.points(timetable, week.turns, side)
}
