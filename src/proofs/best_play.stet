// Why a week can be worked out backward, a day at a time.
part of best_play

// The same day, with a tomorrow that's at least as good for this side.
spec fn DayGame.improves_on(self, other: DayGame, side: Side) -> Bool {
  @timetable == other.timetable
    and @today == other.today
    and is_as_good(side, @if_accused, other.if_accused)
    and is_as_good(side, @otherwise, other.otherwise)
}

proof fn better_turn(side: Side, better: DayGame, worse: DayGame, move: Move, reply: Move) {
  require better.improves_on(worse, side)
  claim is_as_good(side, better.lead(move, reply), worse.lead(move, reply))
}

proof fn better_day(side: Side, better: DayGame, worse: DayGame, mix: Mix, reply: Move) {
  require better.improves_on(worse, side)
  claim is_as_good(side, better.average_lead(mix, reply), worse.average_lead(mix, reply))

  prove every at, move in better.today.moves(reply.side.opponent()) {
    is_as_good(side, better.leads(reply)[at], worse.leads(reply)[at])
  } by {
    better_turn(side, better, worse, move, reply)
  }

  if side is :teacher {
    mix.mean_keeps_order(worse.leads(reply), better.leads(reply))
  } else {
    mix.mean_keeps_order(better.leads(reply), worse.leads(reply))
  }
}

// Whether today goes at least as well for `judge` as the outlook says, if the later days do.
spec fn Matchup.day_meets(self, outlook: Outlook, judge: Side, today: Situation) -> Bool {
  mix = @strategy.get(today) else return false
  lead = day_game(@timetable, today, outlook).average_lead(mix, @reply(today))
  is_as_good(judge, lead, expected(outlook, today))
}

proof fn Matchup.week_meets(self, outlook: Outlook, judge: Side, today: Situation) {
  require every situation in rules.situations { @day_meets(outlook, judge, situation) }
  require rules.situations.has(today)
  decreases 4 - Int(today.day)
  claim is_as_good(judge, @lead_from(today), expected(outlook, today))

  if today.day.next is some(day) {
    accused = Situation { day, has_accusation: false }
    unaccused = Situation { ..today, day }
    @week_meets(outlook, judge, accused)
    @week_meets(outlook, judge, unaccused)
    game = DayGame {
      timetable: @timetable,
      today,
      if_accused: @lead_from(accused),
      otherwise: @lead_from(unaccused),
    }

    better_day(judge, game, day_game(@timetable, today, outlook), @strategy[today], @reply(today))
  }
}

// Mixes that secure the outlook on each day secure it for the week, against any replies.
pub proof fn Matchup.is_secured(self, outlook: Outlook) {
  require every today in rules.situations {
    @strategy.get(today) is some(mix)
      and day_game(@timetable, today, outlook).secures(@side, mix, expected(outlook, today))
  }

  claim is_as_good(@side, @lead(), expected(outlook, rules.week_start))

  @week_meets(outlook, @side, rules.week_start)
}

// Replies that reach the outlook on each day reach it over the week.
pub proof fn Matchup.is_reached(self, outlook: Outlook) {
  require every today in rules.situations {
    @strategy.get(today) is some(mix)
      and day_game(@timetable, today, outlook)
        .average_lead(mix, @reply(today))
        .equals(expected(outlook, today))
  }

  claim @lead().equals(expected(outlook, rules.week_start))

  @week_meets(outlook, :teacher, rules.week_start)
  @week_meets(outlook, :class, rules.week_start)
}

// If every reply leaves this side at least as well off as `bound`, so does any mix of them.
proof fn mean_meets(side: Side, mix: Mix, leads: [Ratio], bound: Ratio) {
  require leads.size == mix.weights.size, every lead in leads { is_as_good(side, lead, bound) }
  claim is_as_good(side, mix.mean(leads), bound)

  bounds = leads.map(_ => bound)
  mix.mean_of_equals(bounds, bound)
  prove mix.mean(bounds).equals(bound)
  if side is :teacher {
    mix.mean_keeps_order(bounds, leads)
  } else {
    mix.mean_keeps_order(leads, bounds)
  }
}

proof fn secured_day(
  side: Side,
  better: DayGame,
  worse: DayGame,
  mix: Mix,
  replies: Mix,
  lead: Ratio,
) {
  require better.improves_on(worse, side), worse.secures(side, mix, lead)
  require replies.weights.size == better.today.moves(side.opponent()).size
  claim is_as_good(side, replies.mean(better.average_leads(side, mix)), lead)

  prove every at, reply in better.today.moves(side.opponent()) {
    is_as_good(side, better.average_leads(side, mix)[at], lead)
  } by {
    better_day(side, better, worse, mix, reply)
  }

  mean_meets(side, replies, better.average_leads(side, mix), lead)
}

// Mixes that secure the outlook on each day also secure it against an opponent who draws.
pub proof fn Contest.is_secured(self, outlook: Outlook, today: Situation) {
  require @is_complete(), rules.situations.has(today)
  require every situation in rules.situations {
    @strategy.get(situation) is some(mix)
      and day_game(@timetable, situation, outlook).secures(@side, mix, expected(outlook, situation))
  }

  decreases 4 - Int(today.day)
  claim is_as_good(@side, @lead_from(today), expected(outlook, today))

  planned = day_game(@timetable, today, outlook)
  if today.day.next is some(day) {
    accused = Situation { day, has_accusation: false }
    unaccused = Situation { ..today, day }
    @is_secured(outlook, accused)
    @is_secured(outlook, unaccused)
    game = DayGame {
      timetable: @timetable,
      today,
      if_accused: @lead_from(accused),
      otherwise: @lead_from(unaccused),
    }

    secured_day(@side, game, planned, @strategy[today], @chances[today], expected(outlook, today))
  } else {
    secured_day(
      @side,
      planned,
      planned,
      @strategy[today],
      @chances[today],
      expected(outlook, today),
    )
  }
}
