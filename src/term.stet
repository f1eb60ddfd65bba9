// A term of weeks between the player and the computer.
import io
import random { Rng }
import ./computer { Computer, Rival }
import ./habits { Habits }
import ./plan { Plan }
import ./player
import ./report_card
import ./rules { Move, Score, Side, Situation, Turn, Week }
import ./screens
import ./tally { Tally }
import ./timetable { Timetable }
import ./verdict { Verdict }

// Who makes the moves for the player's side. The player has no last move until their first of the
// term.
type Seat = player(last_move: Move?) | stand_in

fn stand_in_move(plan: Plan, side: Side, today: Situation) -> Move {
  move = plan.likeliest(today, side)
  Console.print("  The stand-in chooses to {move.name}.")
  move
}

// Whether the seat holds the player's latest move, or is still as it began if they've made none.
spec fn has_latest_move(seat: Seat, at_first: Seat) -> Bool {
  if player.ask_move called {
    last player.ask_move returned move and seat == :player(move)
  } else {
    seat == at_first
  }
}

// All that the player or the stand-in sees and does while the computer's choice is sealed. It
// mustn't be given that choice, the dice or the learner's leans.
fn take_move(plan: Plan, side: Side, rival: Rival, today: Situation, edit seat: Seat) -> Move {
  claim if succeeds { result.side == side and today.allows(result) }

  // The stand-in takes over when the player quits, and only then. It never hands back.
  claim if succeeds {
    (seat is :stand_in) == (old seat is :stand_in or player.ask_move failed player.Quit(_))
  }

  // The move is the player's answer, or else one that depends only on the plan and the day.
  claim if succeeds and today.day is not :friday {
    match seat {
      :player(_) => last player.ask_move returned move and move == result
      :stand_in => result == plan.likeliest(today, side)
    }
  }

  Console.print(screens.morning(plan.timetable, today.day, side.opponent()))
  moves = today.moves(side)
  if moves.size == 1 { return moves[0] }
  :player(last_move) = seat else return stand_in_move(plan, side, today)
  move = player.ask_move(plan, today, side, rival, last_move) catch player.Quit(quit) {
    if today.day is :monday { fail quit }  // The week hasn't begun, so there's nothing to finish.
    Console.print("  You leave, and a stand-in finishes the week.")
    seat = :stand_in
    return stand_in_move(plan, side, today)
  }

  seat = :player(move)
  move
}

fn show_turn(plan: Plan, computer: Computer, today: Situation, turn: Turn) {
  // The chances that it shows are the computer's own, for today.
  claim before screens.real_chances(shown, day, whose) {
    identical(shown, plan) and day == today and identical(whose, computer)
  }

  Console.print(screens.outcome(plan.timetable, today.day, turn))
  if today.moves(computer.side).size > 1 {
    Console.print(screens.real_chances(plan, today, computer))
  }
}

fn play_day(
  plan: Plan,
  computer: Computer,
  today: Situation,
  edit seat: Seat,
  edit dice: Rng,
) -> Turn {
  // The computer draws once, before anything is read, and what it drew is what it plays.
  claim before io.read_stdin_line(_) { Computer.draw returned _ }
  claim never uses Stdin except [io.read_stdin_line]
  claim Computer.draw.calls.size <= 1
  claim if succeeds {
    last Computer.draw returned move and result.move_of(computer.side) == move
  }

  // It draws by its own chances for today, by this plan.
  claim before Computer.draw(drawer, used, day, _) {
    identical(drawer, computer) and identical(used, plan) and day == today
  }

  // The draw is a secret until the player has moved. Before then, all that's printed comes from one
  // call, whose arguments were fixed before the draw.
  claim never uses Console except [take_move, show_turn]
  claim take_move.calls.size == 1
  claim before take_move(shown, mover, rival, day, seated) {
    identical(shown, plan)
      and mover == computer.side.opponent()
      and rival == computer.rival
      and day == today
      and seated == old seat
  }

  claim before show_turn(_, _, _, _) { take_move returned _ }

  // What's shown afterward is the turn that counts.
  claim if succeeds {
    last show_turn(shown, drawer, day, turn) returned _
      and identical(shown, plan)
      and identical(drawer, computer)
      and day == today
      and turn == result
  }

  // The player's move is played too.
  claim if succeeds {
    last take_move returned move and result.move_of(computer.side.opponent()) == move
  }

  claim if succeeds { today.allows(result.teacher) and today.allows(result.class) }
  claim if fails player.Quit(_) { today.day is :monday }

  sealed = computer.draw(plan, today, edit dice)
  turn =
    Turn.of(sealed, take_move(plan, computer.side.opponent(), computer.rival, today, edit seat))
  show_turn(plan, computer, today, turn)
  turn
}

spec fn is_player_still_here() -> Bool {
  player.ask_move never failed and stand_in_move never called
}

fn play_week(plan: Plan, computer: Computer, edit seat: Seat, edit dice: Rng) -> Week
    uses Stdin, Console {
  // A week that counts has had exactly one exam.
  claim if succeeds { result.turns.count(turn => turn.teacher is :test) == 1 }

  // Once a day of it has been played, only input that can't be read keeps a week from counting.
  claim if fails player.Quit(_) { play_day never returned _ }

  // Its turns are the days that were played, in order.
  claim if succeeds {
    play_day.calls.map(call => call.result) == result.turns.map(turn => some(turn))
  }

  // Each is played as the day that it really is, with the accusation only if it's unspent. The
  // computer keeps the week's chances, whoever it faces.
  claim before play_day(used, drawer, today, _, _) {
    earlier = play_day.calls
    identical(used, plan)
      and identical(drawer, computer)
      and Int(today.day) == earlier.size
      and today.has_accusation == earlier.all(call => call.result?.class != Move.accuse)
  }

  // It has the dice, so it prints nothing of its own.
  claim never uses Console except [play_day]

  // The player is asked until they leave, and the stand-in only moves after that.
  claim before io.read_stdin_line(_) { old seat is :player(_) and player.ask_move never failed }
  claim if succeeds and seat is :player(_) { is_player_still_here() }

  // The player's last move is carried from day to day, and out of the week.
  claim before player.ask_move(_, _, _, _, last_move) {
    has_latest_move(:player(last_move), old seat)
  }

  claim if succeeds and seat is :player(_) { has_latest_move(seat, old seat) }

  var week = Week.new()
  while week.today is some(today) {
    invariant if seat is :player(_) { old seat is :player(_) and is_player_still_here() }
    invariant if seat is :player(_) { has_latest_move(seat, old seat) }

    week.play(play_day(plan, computer, today, edit seat, edit dice))
  }

  week
}

// Each week has its own dice, so that what the player did in one can't shift another's draws.
// Stream 0 made the timetable.
pub fn week_dice(seed: Int, number: Int) -> Rng { random.stream(seed, number) }

// Whether this is the total of the weeks that have been played to their end, and their number.
spec fn is_term_so_far(timetable: Timetable, score: Score, counted_weeks: Int) -> Bool {
  calls = play_week.calls
  counted_weeks == calls.count(call => call.result is not none)
    and score.teacher == calls.sum(call => week_points(timetable, call.result, :teacher))
    and score.class == calls.sum(call => week_points(timetable, call.result, :class))
}

// Whether these habits come of recording each week that's been played, and nothing else.
spec fn are_habits_so_far(side: Side, habits: Habits) -> Bool {
  Habits.record.calls.size == play_week.calls.size
    and if Habits.record called {
      last Habits.record(recorded, week) returned _
        and identical(recorded, habits)
        and last play_week returned played
        and played == week
    } else {
      identical(habits, Habits(side))
    }
}

spec fn week_points(timetable: Timetable, finished: Week?, side: Side) -> Int {
  week = finished else return 0
  rules.points(timetable, week.turns, side)
}

pub fn play(plan: Plan, side: Side, rival: Rival, seed: Int, term_length: Int) {
  claim before play_week(used, computer, _, _) {
    identical(used, plan) and computer.side == side.opponent() and computer.rival == rival
  }

  // Each week's computer is made from the plan and the habits, and those hold each of the
  // earlier weeks once.
  claim before play_week(_, computer, _, _) {
    last Computer.new(_, used, studied) returned made
      and identical(made, computer)
      and identical(used, plan)
      and are_habits_so_far(side, studied)
  }

  // The standings and the ending count each finished week once, and nothing else.
  claim before screens.standing(_, score, count) { is_term_so_far(plan.timetable, score, count) }
  claim before show_ending(used, judged, _, length) {
    identical(used, plan)
      and judged.player == side
      and length == term_length
      and is_term_so_far(plan.timetable, judged.score, judged.counted_weeks)
  }

  // A week that was cut short by unreadable input can't be left out either: there's no verdict.
  claim before Verdict.new(_, _, _, _, _) { play_week never failed io.Error(_) }

  // Whoever has played a day gets a verdict, and no week is played after it.
  claim if succeeds {
    play_day never returned _
      or (last show_ending(_, judged, _, _) returned _
        and is_term_so_far(plan.timetable, judged.score, judged.counted_weeks))
  }

  // Nothing is read once the player has left.
  claim before io.read_stdin_line(_) { player.ask_move never failed }

  // An empty line stands for the latest move that the player has made in this term, if any.
  claim before player.ask_move(_, _, _, _, last_move) {
    has_latest_move(:player(last_move), :player(none))
  }

  // No week that the stand-in played in is counted among the player's habits. Those that are
  // counted after the verdict belong to the computers that the player is graded against.
  claim before Habits.record(_, _) { stand_in_move never called or Verdict.new returned _ }

  var tally = Tally(plan, side, rival), habits = Habits(side), seat = Seat.player(none)
  for number in 1..=term_length {
    invariant tally.player == side and tally.counted_weeks == number - 1 and tally.adds_up(plan)
    invariant is_term_so_far(plan.timetable, tally.score, tally.counted_weeks)
    invariant seat is :player(_) and is_player_still_here()
    invariant has_latest_move(seat, :player(none))
    invariant are_habits_so_far(side, habits)

    Console.print("\n--- Week {number} of {term_length} ---")
    var dice = week_dice(seed, number)
    computer = Computer(rival, plan, habits)
    week = play_week(plan, computer, edit seat, edit dice) catch player.Quit(_) {
      Console.print("\nThe term ends early, and week {number} doesn't count.")
      break
    }

    tally.add(plan, computer, week)
    Console.print(screens.standing(plan, tally.score, tally.counted_weeks))

    // A week that the stand-in finished ends the term, and isn't among the player's habits.
    if seat is :stand_in { break }
    habits.record(week)
  }

  if tally.counted_weeks > 0 { show_ending(plan, tally, habits, term_length) }
}

fn show_ending(plan: Plan, tally: Tally, habits: Habits, term_length: Int) uses Console {
  proved require tally.counted_weeks <= term_length and tally.adds_up(plan)

  // The player is told the verdict on this tally.
  claim screens.verdict_text called
  claim before Verdict.new(used, judged, score, count, length) {
    identical(used, plan)
      and judged == tally.player
      and score == tally.score
      and count == tally.counted_weeks
      and length == term_length
  }

  claim before screens.verdict_text(told, whose) {
    whose == tally.player and last Verdict.new returned given and given == told
  }

  // They're told that they win exactly when every week counts and they've beaten par.
  claim every screens.verdict_text(_, _) returned text {
    text.starts_with("You win!")
      == (tally.counted_weeks == term_length
        and verdict.beats_par(plan, tally.player, tally.score, tally.counted_weeks))
  }

  // Skill and luck add up to exactly the margin of the verdict that's just been given.
  claim before screens.skill_and_luck(split) {
    last Verdict.new(_, _, score, count, _) returned _
      and split.explains(plan, tally.player, score.teacher - score.class, count)
  }

  outcome = Verdict(plan, tally.player, tally.score, tally.counted_weeks, term_length)
  Console.print("\n{screens.verdict_text(outcome, tally.player)}")
  if tally.split is some(split) { Console.print(screens.skill_and_luck(split)) }
  if habits.week_count() > 0 { Console.print("\n{report_card.text(plan, habits)}") }
}
