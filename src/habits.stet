// How often one side made each move, and the most that an opponent who knew that could make of it.
import ./best_play { DayGame, Matchup, Replies, day_game, is_as_good }
import ./fraction { Fraction }
import ./mix { Mix }
import ./plan { Outlook, Plan, Strategy, lead_from }
import ./rules { Move, Side, Situation, Turn, Week }
import ./timetable { Timetable }

// The counts are in the order of `Situation.moves`.
pub type Habits { pub readonly side: Side, counts: Map<Situation, List<Int>> = Map() }

pub fn Habits.new(side: Side) -> Habits { Habits { side } }

pub fn Habits.record(edit self, week: Week) {
  var today = rules.week_start
  for turn in week.turns {
    moves = today.moves(@side)
    at = moves.find(turn.move_of(@side)) else panic("a week holds only moves that were allowed")
    @counts.get_or_insert(today, List.filled(moves.size, 0))[at] += 1
    today = today.after(turn) else return
  }
}

// The counts as a mix, or none if the situation never came up.
pub fn Habits.seen(self, situation: Situation) -> Mix? { Mix.of(try @counts.get(situation)) }

// How many weeks have been recorded. Each of them had one Monday.
pub fn Habits.week_count(self) -> Int { @seen(rules.week_start)?.total else 0 }

// In a situation that never came up, the side is trusted to play the best mix.
fn Habits.strategy(self, plan: Plan) -> Strategy {
  Map.of(rules.situations, situation => {
    (situation, @seen(situation) else plan.mix(situation, @side))
  })
}

// An opponent's best moves, the teacher's lead in an average week of them, and how much more than
// par that gains the opponent.
pub data Exploit { replies: Replies, lead: Fraction, gain: Fraction }

// Whether the exploit's replies reach its lead, and no others do better for the opponent.
spec fn Exploit.is_best(self, timetable: Timetable, side: Side, strategy: Strategy) -> Bool {
  @lead.equals(Matchup { timetable, side, strategy, replies: @replies }.lead())
    and every replies: Replies {
      is_as_good(side, Matchup { timetable, side, strategy, replies }.lead(), @lead.value())
    }
}

// An opponent's move, and the teacher's average lead from then on.
data Reply { move: Move, lead: Fraction }

fn try_reply(
  timetable: Timetable,
  today: Situation,
  mix: Mix,
  reply: Move,
  outlook: Outlook,
) -> Reply {
  spec game = day_game(timetable, today, outlook)
  claim mix.weights.size == today.moves(reply.side.opponent()).size
  claim result.move == reply and result.lead.equals(game.average_lead(mix, reply))

  leads = today.moves(reply.side.opponent())
    .map(move => lead_from(timetable, today, Turn.of(move, reply), outlook))
  spec values = leads.map(lead => lead.value())
  prove every at, move in today.moves(reply.side.opponent()) {
    values[at].equals(game.lead(move, reply))
  }

  proof mix.mean_keeps_order(values, game.leads(reply))
  proof mix.mean_keeps_order(game.leads(reply), values)
  Reply { move: reply, lead: mix.average(leads) }
}

spec fn Reply.is_best(self, game: DayGame, side: Side, mix: Mix) -> Bool {
  game.today.moves(side.opponent()).has(@move)
    and @lead.equals(game.average_lead(mix, @move))
    and game.secures(side, mix, @lead.value())
}

// Of replies that are as good as each other, this takes the first.
fn best_reply(
  timetable: Timetable,
  today: Situation,
  side: Side,
  mix: Mix,
  outlook: Outlook,
) -> Reply {
  spec game = day_game(timetable, today, outlook)
  claim result.is_best(game, side, mix)

  opponent = side.opponent()
  moves = today.moves(opponent)
  var best = try_reply(timetable, today, mix, moves[0], outlook)
  for at in 1..moves.size {
    invariant moves.has(best.move) and best.lead.equals(game.average_lead(mix, best.move))
    invariant every done in 0..at {
      is_as_good(side, game.average_lead(mix, moves[done]), best.lead.value())
    }

    reply = try_reply(timetable, today, mix, moves[at], outlook)
    if opponent.gain(reply.lead).exceeds(opponent.gain(best.lead)) { best = reply }
  }

  best
}

fn best_replies(plan: Plan, side: Side, strategy: Strategy) -> Exploit {
  claim result.is_best(plan.timetable, side, strategy)
  claim {
    over_par = result.lead.value().plus(plan.par().value().negated())
    result.gain.equals(if side is :class { over_par } else { over_par.negated() })
  }

  timetable = plan.timetable
  var replies = Map<Situation, Move>(), outlook = Map<Situation, Fraction>()
  for at, today in reverse rules.situations {
    invariant every done in rules.situations[at..] {
      strategy.get(done) is some(mix)
        and replies.get(done) is some(move)
        and outlook.get(done) is some(lead)
        and Reply { move, lead }.is_best(day_game(timetable, done, outlook), side, mix)
    }

    reply = best_reply(timetable, today, side, strategy[today], outlook)
    spec before = outlook
    outlook[today] = reply.lead
    replies[today] = reply.move
    prove every done in rules.situations[at..] {
      day_game(timetable, done, outlook) == day_game(timetable, done, before)
    }
  }

  proof Matchup { timetable, side, strategy, replies }.is_reached(outlook)
  prove every others: Replies {
    is_as_good(
      side,
      Matchup { timetable, side, strategy, replies: others }.lead(),
      best_play.expected(outlook, rules.week_start),
    )
  } by {
    Matchup { timetable, side, strategy, replies: others }.is_secured(outlook)
  }

  lead = outlook[rules.week_start]
  Exploit { replies, lead, gain: side.opponent().gain(lead.minus(plan.par())) }
}

pub fn Habits.exploit(self, plan: Plan) -> Exploit {
  claim result.is_best(plan.timetable, @side, @strategy(plan))

  best_replies(plan, @side, @strategy(plan))
}

// The best opponent against the habit in this one situation, if all the others were perfect.
pub fn Habits.exploit_alone(self, plan: Plan, situation: Situation) -> Exploit {
  var strategy = plan.strategy(@side)
  if @seen(situation) is some(habit) { strategy[situation] = habit }
  best_replies(plan, @side, strategy)
}

// What that one habit would give away each week.
pub fn Habits.cost_of(self, plan: Plan, situation: Situation) -> Fraction {
  @exploit_alone(plan, situation).gain
}
