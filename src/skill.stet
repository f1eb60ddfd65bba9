// Splits a margin over par into what the player's moves earned, and what the computer's dice did.
part proofs/skill

import ./computer { Computer }
import ./fraction { Fraction }
import ./plan { Plan }
import ./ratio { Ratio }
import ./rules { Side, Situation, Turn, Week }

// Both are from the player's side.
pub data Split { skill: Fraction, luck: Fraction }

// How much this side beats `par` by, if the teacher leads by `lead`.
spec fn margin(side: Side, lead: Ratio, par: Ratio) -> Ratio {
  if side is :teacher { lead.minus(par) } else { par.minus(lead) }
}

// Whether skill and luck add up to exactly that.
spec fn Split.is_margin(self, side: Side, lead: Ratio, par: Ratio) -> Bool {
  @sum().equals(margin(side, lead, par))
}

pub spec fn Split.sum(self) -> Ratio { @skill.value().plus(@luck.value()) }

pub fn Split.new() -> Split {
  claim result.sum().equals(ratio.whole(0))

  Split { skill: Fraction(0), luck: Fraction(0) }
}

pub fn Split.plus(self, other: Split) -> Split {
  claim result.sum().equals(@sum().plus(other.sum()))

  total = Split { skill: @skill.plus(other.skill), luck: @luck.plus(other.luck) }

  // Adding the skills and the lucks apart comes to the same as adding the two sums.
  proof sums_regroup(self, other, total)
  total
}

// Friday's table has a single entry, which is its value, so that day adds nothing to either.
fn of_turn(plan: Plan, computer: Computer, today: Situation, turn: Turn) -> Split {
  spec score = rules.score(plan.timetable, today.day, turn)
  spec entry = ratio.whole(score.teacher - score.class).plus(plan.to_come(today.after(turn)))
  claim result.is_margin(computer.side.opponent(), entry, plan.to_come(today))

  player = computer.side.opponent()
  entries =
    today.moves(computer.side).map(move => plan.payoff(today, Turn.of(move, turn.move_of(player))))
  average = computer.mix(plan, today).average(entries)
  made = plan.payoff(today, turn)
  split = Split {
    skill: player.gain(average.minus(plan.value(today))),
    luck: player.gain(made.minus(average)),
  }

  proof average_cancels(split, player, plan.to_come(today), average.value(), made.value(), entry)
  split
}

// The lead that these turns of a week have scored for the teacher, not counting what's to come.
pub spec fn scored_lead(plan: Plan, turns: [Turn]) -> Int {
  rules.points(plan.timetable, turns, :teacher) - rules.points(plan.timetable, turns, :class)
}

pub fn of_week(plan: Plan, computer: Computer, week: Week) -> Split {
  require week.today is none
  claim result.explains(plan, computer.side.opponent(), scored_lead(plan, week.turns), 1)

  spec player = computer.side.opponent()
  spec par = plan.to_come(rules.week_start)
  var total = Split(), replay = Week.new()
  for at, turn in week.turns {
    // So far, they add up to how far the week's outlook has moved from par.
    invariant replay.turns == week.turns[..at]
    invariant total.is_margin(
      player,
      ratio.whole(scored_lead(plan, replay.turns)).plus(plan.to_come(replay.today)),
      par,
    )

    today = replay.today else panic("only a week's last turn is the exam")
    day = of_turn(plan, computer, today, turn)
    spec earlier = total
    spec lead = scored_lead(plan, replay.turns)
    spec score = rules.score(plan.timetable, today.day, turn)
    total = total.plus(day)
    replay.play(turn)
    prove scored_lead(plan, replay.turns) == lead + score.teacher - score.class
    proof days_add_up(
      earlier,
      day,
      total,
      player,
      par,
      lead,
      plan.to_come(today),
      score.teacher - score.class,
      plan.to_come(replay.today),
    )
  }

  total
}

// Whether skill and luck add up to this side's margin, with this lead after so many weeks.
pub spec fn Split.explains(self, plan: Plan, side: Side, lead: Int, weeks: Int) -> Bool {
  opaque
  @is_margin(side, ratio.whole(lead), plan.to_come(rules.week_start).times(ratio.whole(weeks)))
}
