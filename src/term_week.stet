// One week of a term, played a day at a time.
part of term

// Who makes the moves for the player's side. The player has no last move until their first of the
// term.
type Seat = player(last_move: Move?) | stand_in

fn stand_in_move(plan: Plan, side: Side, today: Situation) -> Move {
  move = plan.likeliest(today, side)
  Console.print("  The stand-in chooses to {move.name}.")
  move
}

// Whether the seat holds the player's latest move, or is still as it began if they've made none.
spec fn has_latest_move(seat: Seat, at_first: Seat) -> Bool {
  if player.ask_move called {
    last player.ask_move returned move and seat == :player(move)
  } else {
    seat == at_first
  }
}

// All that the player or the stand-in sees and does while the computer's choice is sealed. It
// mustn't be given that choice, the dice or the learner's leans.
fn take_move(plan: Plan, side: Side, rival: Rival, today: Situation, edit seat: Seat) -> Move {
  claim if succeeds { result.side == side and today.allows(result) }

  // The stand-in takes over when the player quits, and only then. It never hands back.
  claim if succeeds {
    (seat is :stand_in) == (old seat is :stand_in or player.ask_move failed player.Quit(_))
  }

  // The move is the player's answer, or else one that depends only on the plan and the day.
  claim if succeeds and today.day is not :friday {
    match seat {
      :player(_) => last player.ask_move returned move and move == result
      :stand_in => result == plan.likeliest(today, side)
    }
  }

  Console.print(screens.morning(plan.timetable, today.day, side.opponent()))
  moves = today.moves(side)
  if moves.size == 1 { return moves[0] }
  :player(last_move) = seat else return stand_in_move(plan, side, today)
  move = player.ask_move(plan, today, side, rival, last_move) catch player.Quit(quit) {
    if today.day is :monday { fail quit }  // The week hasn't begun, so there's nothing to finish.
    Console.print("  You leave, and a stand-in finishes the week.")
    seat = :stand_in
    return stand_in_move(plan, side, today)
  }

  seat = :player(move)
  move
}

fn show_turn(plan: Plan, computer: Computer, today: Situation, turn: Turn) {
  // The chances that it shows are the computer's own, for today.
  claim before screens.real_chances(shown, day, whose) {
    identical(shown, plan) and day == today and identical(whose, computer)
  }

  Console.print(screens.outcome(plan.timetable, today.day, turn))
  if today.moves(computer.side).size > 1 {
    Console.print(screens.real_chances(plan, today, computer))
  }
}

fn play_day(
  plan: Plan,
  computer: Computer,
  today: Situation,
  edit seat: Seat,
  edit dice: Rng,
) -> Turn {
  // The computer draws once, before anything is read, and what it drew is what it plays.
  claim before io.read_stdin_line(_) { Computer.draw returned _ }
  claim never uses Stdin except [io.read_stdin_line]
  claim Computer.draw.calls.size <= 1
  claim if succeeds {
    last Computer.draw returned move and result.move_of(computer.side) == move
  }

  // It draws by its own chances for today, by this plan.
  claim before Computer.draw(drawer, used, day, _) {
    identical(drawer, computer) and identical(used, plan) and day == today
  }

  // The draw is a secret until the player has moved. Before then, all that's printed comes from one
  // call, whose arguments were fixed before the draw.
  claim never uses Console except [take_move, show_turn]
  claim take_move.calls.size == 1
  claim before take_move(shown, mover, rival, day, seated) {
    identical(shown, plan)
      and mover == computer.side.opponent()
      and rival == computer.rival
      and day == today
      and seated == old seat
  }

  claim before show_turn(_, _, _, _) { take_move returned _ }

  // What's shown afterward is the turn that counts.
  claim if succeeds {
    last show_turn(shown, drawer, day, turn) returned _
      and identical(shown, plan)
      and identical(drawer, computer)
      and day == today
      and turn == result
  }

  // The player's move is played too.
  claim if succeeds {
    last take_move returned move and result.move_of(computer.side.opponent()) == move
  }

  claim if succeeds { today.allows(result.teacher) and today.allows(result.class) }
  claim if fails player.Quit(_) { today.day is :monday }

  sealed = computer.draw(plan, today, edit dice)
  turn =
    Turn.of(sealed, take_move(plan, computer.side.opponent(), computer.rival, today, edit seat))
  show_turn(plan, computer, today, turn)
  turn
}

spec fn is_player_still_here() -> Bool {
  player.ask_move never failed and stand_in_move never called
}

fn play_week(plan: Plan, computer: Computer, edit seat: Seat, edit dice: Rng) -> Week
    uses Stdin, Console {
  // A week that counts has had exactly one exam.
  claim if succeeds { result.turns.count(turn => turn.teacher is :test) == 1 }

  // Once a day of it has been played, only input that can't be read keeps a week from counting.
  claim if fails player.Quit(_) { play_day never returned _ }

  // Its turns are the days that were played, in order.
  claim if succeeds {
    play_day.calls.map(call => call.result) == result.turns.map(turn => some(turn))
  }

  // Each is played as the day that it really is, with the accusation only if it's unspent. The
  // computer keeps the week's chances, whoever it faces.
  claim before play_day(used, drawer, today, _, _) {
    earlier = play_day.calls
    identical(used, plan)
      and identical(drawer, computer)
      and Int(today.day) == earlier.size
      and today.has_accusation == earlier.all(call => call.result?.class != Move.accuse)
  }

  // It has the dice, so it prints nothing of its own.
  claim never uses Console except [play_day]

  // The player is asked until they leave, and the stand-in only moves after that.
  claim before io.read_stdin_line(_) { old seat is :player(_) and player.ask_move never failed }
  claim if succeeds and seat is :player(_) { is_player_still_here() }

  // The player's last move is carried from day to day, and out of the week.
  claim before player.ask_move(_, _, _, _, last_move) {
    has_latest_move(:player(last_move), old seat)
  }

  claim if succeeds and seat is :player(_) { has_latest_move(seat, old seat) }

  var week = Week.new()
  while week.today is some(today) {
    invariant if seat is :player(_) { old seat is :player(_) and is_player_still_here() }
    invariant if seat is :player(_) { has_latest_move(seat, old seat) }

    week.play(play_day(plan, computer, today, edit seat, edit dice))
  }

  week
}
