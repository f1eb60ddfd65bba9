// How the computer plays one week: by its best mixes, or leaning against the player's habits.
import random { Rng }
import ./habits { Habits }
import ./mix { Mix }
import ./plan { Plan }
import ./ratio { Ratio }
import ./rules { Move, Side, Situation }

// The kind of computer, as `--rival` names it. The other side of the table is an *opponent*.
pub type Rival = solver | learner

const max_fifths = 4

// How often the learner has seen the player in a situation, and its best reply there.
pub data Lean { sightings: Int, reply: Move } where sightings > 0

// How far it leans toward that reply.
pub fn Lean.fifths(self) -> Int { min(@sightings, max_fifths) }

// It's made before a week begins, and nothing changes it.
pub type Computer {
  pub readonly rival: Rival,
  pub readonly side: Side,
  leans: Map<Situation, Lean>,
}
  claim if @rival is :solver { @leans.is_empty() }

// Whether it leans just where the situation has come up, and toward the report card's reply.
spec fn is_learned(lean: Lean?, plan: Plan, habits: Habits, today: Situation) -> Bool {
  habit = habits.seen(today) else return lean is none
  lean is some(Lean { sightings, reply })
    and sightings == habit.total
    and habits.exploit(plan).replies.get(today) == reply
}

// The computer that faces a player with these habits.
pub fn Computer.new(rival: Rival, plan: Plan, habits: Habits) -> Computer uses nothing {
  claim result.rival == rival and result.side == habits.side.opponent()
  claim if rival is :learner {
    every today in rules.situations { is_learned(result.lean(today), plan, habits, today) }
  }

  leans = match rival {
    :solver => Map<Situation, Lean>()
    :learner => study(plan, habits)
  }

  Computer { rival, side: habits.side.opponent(), leans }
}

fn study(plan: Plan, habits: Habits) -> Map<Situation, Lean> {
  claim every today in rules.situations { is_learned(result.get(today), plan, habits, today) }

  replies = habits.exploit(plan).replies
  var leans = Map<Situation, Lean>()
  for at, today in rules.situations {
    invariant every done in rules.situations[..at] {
      is_learned(leans.get(done), plan, habits, done)
    }

    invariant every later in rules.situations[at..] { not leans.has(later) }

    habit = habits.seen(today) else continue
    leans[today] = Lean { sightings: habit.total, reply: replies[today] }
  }

  leans
}

// Returns none where it plays its best mix.
pub fn Computer.lean(self, today: Situation) -> Lean? { @leans.get(today) }

// Its real chances for `today.moves(side)`.
pub fn Computer.mix(self, plan: Plan, today: Situation) -> Mix {
  claim result.weights.size == today.moves(@side).size
  claim if @rival is :solver or @lean(today) is none { result == plan.mix(today, @side) }

  // A lean is a fifth for each sighting, up to four. It's taken from every move in proportion, and
  // given to the reply.
  claim if @lean(today) is some(lean) {
    usual = plan.mix(today, @side)
    share = Ratio { top: min(lean.sightings, 4), bottom: 5 }
    result.weights.size == usual.weights.size and every at, weight in usual.weights {
      kept = Ratio { top: weight, bottom: usual.total }.times(ratio.whole(1).plus(share.negated()))
      Ratio { top: result.weights[at], bottom: result.total }.equals(
        if today.moves(@side).get(at) == lean.reply { kept.plus(share) } else { kept }
      )
    }
  }

  best = plan.mix(today, @side)
  lean = @lean(today) else return best
  favorite = today.moves(@side).find(lean.reply) else panic("a reply is an allowed move")
  best.leaning(favorite, lean.fifths(), 5)
}

// Its move. It isn't told the player's.
pub fn Computer.draw(self, plan: Plan, today: Situation, edit dice: Rng) -> Move {
  claim result.side == @side and today.allows(result)

  // It's the outcome of one draw by its chances for this situation.
  claim Mix.draw.calls.size == 1
  claim last Mix.draw(hat, _) returned choice
    and hat == @mix(plan, today)
    and today.moves(@side).get(choice) == result

  today.draw_move(@side, @mix(plan, today), edit dice)
}
