// What claims mean by the teacher's average lead, when one side draws from mixes and its opponent
// replies as it likes. Nothing here is ever run.
part proofs/best_play

import ./mix { Mix }
import ./plan { Outlook, Strategy }
import ./ratio { Ratio }
import ./rules { Move, Side, Situation, Turn }
import ./timetable { Timetable }

// Whether this side does at least as well by the teacher leading by `lead` as by `other`.
pub spec fn is_as_good(side: Side, lead: Ratio, other: Ratio) -> Bool {
  if side is :teacher { other.is_at_most(lead) } else { lead.is_at_most(other) }
}

// One day, with the lead to come after it if the class accuses today, and if it doesn't.
pub spec data DayGame {
  timetable: Timetable,
  today: Situation,
  if_accused: Ratio = ratio.whole(0),
  otherwise: Ratio = ratio.whole(0),
}

// The lead from today on, if the two sides make these moves.
pub spec fn DayGame.lead(self, one: Move, other: Move) -> Ratio {
  if one.side == other.side { return ratio.whole(0) }
  turn = Turn.of(one, other)
  score = rules.score(@timetable, @today.day, turn)
  lead = ratio.whole(score.teacher - score.class)
  if turn.teacher is :test { return lead }
  lead.plus(if turn.class is :accuse { @if_accused } else { @otherwise })
}

// The lead after each move that could meet this reply.
pub spec fn DayGame.leads(self, reply: Move) -> [Ratio] {
  @today.moves(reply.side.opponent()).map(move => @lead(move, reply))
}

pub spec fn DayGame.average_lead(self, mix: Mix, reply: Move) -> Ratio {
  opaque
  mix.mean(@leads(reply))
}

// Whether this side's mix gets it `lead` or better, whatever its opponent replies.
pub spec fn DayGame.secures(self, side: Side, mix: Mix, lead: Ratio) -> Bool {
  opaque
  mix.weights.size == @today.moves(side).size and every reply in @today.moves(side.opponent()) {
    is_as_good(side, @average_lead(mix, reply), lead)
  }
}

pub spec fn expected(outlook: Outlook, today: Situation) -> Ratio {
  lead = outlook.get(today) else return ratio.whole(0)
  lead.value()
}

// The day, if the days after it are worth what `outlook` says.
pub spec fn day_game(timetable: Timetable, today: Situation, outlook: Outlook) -> DayGame {
  day = today.day.next else return DayGame { timetable, today }
  if_accused = expected(outlook, Situation { day, has_accusation: false })
  DayGame { timetable, today, if_accused, otherwise: expected(outlook, Situation { ..today, day }) }
}

pub type Replies = Map<Situation, Move>

// A week in which `side` draws by `strategy`, and its opponent makes `replies`.
pub spec data Matchup { timetable: Timetable, side: Side, strategy: Strategy, replies: Replies }

// Where the replies have no move that the opponent may make, it makes the one that's always
// allowed.
pub spec fn Matchup.reply(self, today: Situation) -> Move {
  claim today.moves(@side.opponent()).has(result)

  if @replies.get(today) is some(move) and today.moves(@side.opponent()).has(move) { return move }
  if @side is :teacher { :rest } else { :test }
}

// The teacher's average lead from this morning to the end of the week.
pub spec fn Matchup.lead_from(self, today: Situation) -> Ratio {
  decreases 4 - Int(today.day)

  mix = @strategy.get(today) else return ratio.whole(0)
  var game = DayGame { timetable: @timetable, today }
  if today.day.next is some(day) {
    game.if_accused = @lead_from(Situation { day, has_accusation: false })
    game.otherwise = @lead_from(Situation { ..today, day })
  }

  game.average_lead(mix, @reply(today))
}

pub spec fn Matchup.lead(self) -> Ratio { @lead_from(rules.week_start) }

// A week in which `side` draws by `strategy`, and its opponent draws too, by `chances`.
pub spec data Contest { timetable: Timetable, side: Side, strategy: Strategy, chances: Strategy }

// Whether the opponent has a chance for each of its moves, in every situation.
pub spec fn Contest.is_complete(self) -> Bool {
  every today in rules.situations {
    @chances.get(today) is some(mix) and mix.weights.size == today.moves(@side.opponent()).size
  }
}

// The average lead for each move that could meet this side's mix.
pub spec fn DayGame.average_leads(self, side: Side, mix: Mix) -> [Ratio] {
  @today.moves(side.opponent()).map(reply => @average_lead(mix, reply))
}

pub spec fn Contest.lead_from(self, today: Situation) -> Ratio {
  decreases 4 - Int(today.day)

  mix = @strategy.get(today) else return ratio.whole(0)
  replies = @chances.get(today) else return ratio.whole(0)
  var game = DayGame { timetable: @timetable, today }
  if today.day.next is some(day) {
    game.if_accused = @lead_from(Situation { day, has_accusation: false })
    game.otherwise = @lead_from(Situation { ..today, day })
  }

  replies.mean(game.average_leads(@side, mix))
}

pub spec fn Contest.lead(self) -> Ratio { @lead_from(rules.week_start) }
