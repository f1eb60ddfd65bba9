// Splits a margin over par into what the player's moves earned, and what the computer's dice did.
import ./computer { Computer }
import ./fraction { Fraction }
import ./plan { Plan }
import ./rules { Situation, Turn, Week }

// Both are from the player's side.
pub data Split { skill: Fraction, luck: Fraction }

pub fn Split.new() -> Split { Split { skill: Fraction(0), luck: Fraction(0) } }

pub fn Split.plus(self, other: Split) -> Split {
  Split { skill: @skill.plus(other.skill), luck: @luck.plus(other.luck) }
}

// Friday's table has a single entry, which is its value, so that day adds nothing to either.
fn of_turn(plan: Plan, computer: Computer, today: Situation, turn: Turn) -> Split {
  player = computer.side.rival()
  entries =
    today.moves(computer.side).map(move => plan.lead_of(today, Turn.of(move, turn.move_of(player))))
  average = computer.mix(plan, today).average(entries)
  Split {
    skill: player.gain(average.minus(plan.value(today))),
    luck: player.gain(plan.lead_of(today, turn).minus(average)),
  }
}

pub fn of_week(plan: Plan, computer: Computer, week: Week) -> Split {
  require week.today is none

  var total = Split(), replay = Week.new()
  for turn in week.turns {
    today = replay.today else panic("only a week's last turn is the exam")
    total = total.plus(of_turn(plan, computer, today, turn))
    replay.play(turn)
  }

  total
}
