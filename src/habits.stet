// How often one side made each move, and the most that a rival who knew that could make of it.
import ./fraction { Fraction }
import ./mix { Mix }
import ./plan { Plan, Strategy, lead_from }
import ./rules { Move, Side, Situation, Turn, Week }

// The counts are in the order of `Situation.moves`.
pub type Habits { pub readonly side: Side, counts: Map<Situation, List<Int>> = Map() }

pub fn Habits.new(side: Side) -> Habits { Habits { side } }

pub fn Habits.record(edit self, week: Week) {
  var today = rules.week_start
  for turn in week.turns {
    moves = today.moves(@side)
    at = moves.find(turn.move_of(@side)) else panic("a week holds only moves that were allowed")
    @counts.get_or_insert(today, List.filled(moves.size, 0))[at] += 1
    today = today.after(turn) else return
  }
}

// The counts as a mix, or none if the situation never came up.
pub fn Habits.seen(self, situation: Situation) -> Mix? { Mix.of(try @counts.get(situation)) }

// In a situation that never came up, the side is trusted to play the best mix.
fn Habits.strategy(self, plan: Plan) -> Strategy {
  Map.of(rules.situations, situation => {
    (situation, @seen(situation) else plan.mix(situation, @side))
  })
}

// A rival's best moves, and how much more than par they gain in an average week.
pub data Exploit { replies: Map<Situation, Move>, gain: Fraction }

fn best_replies(plan: Plan, side: Side, strategy: Strategy) -> Exploit {
  rival = side.rival()
  var replies = Map<Situation, Move>(), outlook = Map<Situation, Fraction>()
  for today in rules.situations.reversed() {
    moves = today.moves(side)
    for reply in today.moves(rival) {
      lead = strategy[today].average(moves.map(move => {
        lead_from(plan.timetable, today, Turn.of(move, reply), outlook)
      }))

      if outlook.get(today) is some(best) and not rival.gain(lead).exceeds(rival.gain(best)) {
        continue
      }

      outlook[today] = lead
      replies[today] = reply
    }
  }

  Exploit { replies, gain: rival.gain(outlook[rules.week_start].minus(plan.par())) }
}

pub fn Habits.exploit(self, plan: Plan) -> Exploit { best_replies(plan, @side, @strategy(plan)) }

// What the habit in this one situation would give away each week, if all the others were perfect.
pub fn Habits.cost_of(self, plan: Plan, situation: Situation) -> Fraction {
  var strategy = plan.strategy(@side)
  if @seen(situation) is some(habit) { strategy[situation] = habit }
  best_replies(plan, @side, strategy).gain
}
