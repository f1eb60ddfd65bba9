// The best way to play a timetable, found by solving each day's table from Friday back to Monday.
import ./best_play { Contest, DayGame, Matchup, Replies, day_game, expected, is_as_good }
import ./fraction { Fraction }
import ./mix { Mix }
import ./ratio { Ratio }
import ./rules { Move, Side, Situation, Turn }
import ./solver { Payoffs, Solution }
import ./timetable { Day, Timetable }

// The lead that the teacher can expect to gain from each situation to the end of the week.
pub type Outlook = Map<Situation, Fraction>

// One side's chances for its moves in every situation.
pub type Strategy = Map<Situation, Mix>

// The lead that a turn gains today, plus what's expected from the days after it.
pub fn lead_from(timetable: Timetable, today: Situation, turn: Turn, outlook: Outlook) -> Fraction {
  claim result.equals(day_game(timetable, today, outlook).lead(turn.teacher, turn.class))

  lead = Fraction(rules.score(timetable, today.day, turn).lead())
  tomorrow = today.after(turn) else return lead
  lead.plus(outlook.get(tomorrow) else panic("later days are worked out first"))
}

// The teacher picks the row, and the class the column, in the order of `Situation.moves`.
fn payoff_table(timetable: Timetable, today: Situation, outlook: Outlook) -> Payoffs {
  claim result.rows.size == today.moves(:teacher).size
  claim result.width() == today.moves(:class).size
  claim every row, teacher in today.moves(:teacher) {
    every column, class in today.moves(:class) {
      result.rows[row][column].equals(day_game(timetable, today, outlook).lead(teacher, class))
    }
  }

  rows = today.moves(:teacher).map(teacher => {
    today.moves(:class).map(class => lead_from(timetable, today, Turn { teacher, class }, outlook))
  })

  Payoffs { rows }
}

// Whether each side's mix gets it the solution's value or better, whatever the other does today.
spec fn solves(solution: Solution, game: DayGame) -> Bool {
  game.secures(:teacher, solution.rows, solution.value.value())
    and game.secures(:class, solution.columns, solution.value.value())
}

fn solve_day(timetable: Timetable, today: Situation, outlook: Outlook) -> Solution {
  spec game = day_game(timetable, today, outlook)
  claim solves(result, game)

  payoffs = payoff_table(timetable, today, outlook)
  solution = payoffs.solve()
  prove every column, class in today.moves(:class) {
    solution.value.value().is_at_most(game.average_lead(solution.rows, class))
  } by {
    solution.rows.mean_keeps_order(payoffs.column_values(column), game.leads(class))
  }

  prove every row, teacher in today.moves(:teacher) {
    game.average_lead(solution.columns, teacher).is_at_most(solution.value.value())
  } by {
    prove every column, class in today.moves(:class) {
      game.leads(teacher)[column] == game.lead(teacher, class)
    }

    solution.columns.mean_keeps_order(game.leads(teacher), payoffs.row_values(row))
  }

  solution
}

spec fn are_solved(
  timetable: Timetable,
  solutions: Map<Situation, Solution>,
  outlook: Outlook,
) -> Bool {
  every today, solution in solutions {
    outlook.get(today) == solution.value and solves(solution, day_game(timetable, today, outlook))
  }
}

pub type Plan {
  pub readonly timetable: Timetable,
  solutions: Map<Situation, Solution>,
  outlook: Outlook,
}
  // Each day's mixes are the best, given what the later days are worth.
  claim every today in rules.situations { @solutions.has(today) }
  claim are_solved(@timetable, @solutions, @outlook)

pub fn Plan.new(timetable: Timetable) -> Plan {
  claim result.timetable == timetable

  var solutions = Map<Situation, Solution>(), outlook = Map<Situation, Fraction>()
  for at, situation in reverse rules.situations {
    invariant every today: Situation { solutions.has(today) == rules.situations[at..].has(today) }
    invariant are_solved(timetable, solutions, outlook)

    solution = solve_day(timetable, situation, outlook)
    spec before = outlook
    outlook[situation] = solution.value
    solutions[situation] = solution
    prove every today in rules.situations[at..] {
      day_game(timetable, today, outlook) == day_game(timetable, today, before)
    }
  }

  Plan { timetable, solutions, outlook }
}

pub fn Plan.payoffs(self, situation: Situation) -> Payoffs {
  payoff_table(@timetable, situation, @outlook)
}

// What best play is worth from this morning on, or nothing once the week is over.
pub spec fn Plan.to_come(self, morning: Situation?) -> Ratio {
  today = morning else return ratio.whole(0)
  expected(@outlook, today)
}

// A turn's entry in the day's table: its points, plus what best play is worth after today.
pub fn Plan.payoff(self, today: Situation, turn: Turn) -> Fraction {
  spec score = rules.score(@timetable, today.day, turn)
  claim result.equals(ratio.whole(score.teacher - score.class).plus(@to_come(today.after(turn))))

  lead_from(@timetable, today, turn, @outlook)
}

fn Plan.solution(self, situation: Situation) -> read Solution {
  @solutions.get(situation) else panic("every situation that a week reaches is solved")
}

// The side's best chances for `situation.moves(side)`.
pub fn Plan.mix(self, situation: Situation, side: Side) -> Mix {
  solution = @solution(situation)
  if side is :teacher { solution.rows } else { solution.columns }
}

pub fn Plan.strategy(self, side: Side) -> Strategy {
  // These are the mixes that the solver draws from, and no replies to them beat par on average.
  claim every today in rules.situations { result.get(today) == @mix(today, side) }
  claim every replies: Replies {
    week = Matchup { timetable: @timetable, side, strategy: result, replies }
    is_as_good(side, week.lead(), @par().value())
  } by {
    Matchup { timetable: @timetable, side, strategy: result, replies }.is_secured(@outlook)
  }

  // Nor does an opponent who draws, whatever its chances are. The learner is one, in each week.
  claim every chances: Strategy {
    week = Contest { timetable: @timetable, side, strategy: result, chances }
    if week.is_complete() { is_as_good(side, week.lead(), @par().value()) }
  } by {
    week = Contest { timetable: @timetable, side, strategy: result, chances }
    if week.is_complete() { week.is_secured(@outlook, rules.week_start) }
  }

  Map.of(rules.situations, situation => (situation, @mix(situation, side)))
}

// The move with the greatest chance in the side's best mix. Of two such, it's the earlier.
pub fn Plan.likeliest(self, situation: Situation, side: Side) -> Move {
  claim result.side == side and situation.allows(result)
  spec weights = @mix(situation, side).weights
  claim situation.moves(side).find(result) is some(chosen) and every other, weight in weights {
    if other < chosen { weight < weights[chosen] } else { weight <= weights[chosen] }
  }

  at = @mix(situation, side).weights.find_max_by(weight => weight) else panic("a mix has tickets")
  situation.moves(side)[at]
}

// Whether the class's best mix has any chance of accusing on a day before this one.
pub fn Plan.may_accuse_before(self, day: Day) -> Bool {
  rules.situations.any(earlier => {
    Int(earlier.day) < Int(day)
      and earlier.moves(:class).find(:accuse) is some(at)
      and @mix(earlier, :class).weights[at] > 0
  })
}

pub fn Plan.value(self, situation: Situation) -> Fraction {
  claim result.value() == @to_come(situation)

  @solution(situation).value
}

// The teacher's average lead for a week, when both sides play their best.
pub fn Plan.par(self) -> Fraction { @value(rules.week_start) }

// The chance of the exam falling on each day, when both sides play their best.
pub fn Plan.exam_chances(self) -> List<Fraction> {
  var exams = List.filled(Day.all.size, Fraction(0))
  var reached = Map.of_pairs([(rules.week_start, Fraction(1))])
  for today in rules.situations {
    chance_today = reached.get(today) else panic("earlier days are worked out first")
    for (turn, chance_of_turn) in @turn_chances(today) {
      chance = chance_today.times(chance_of_turn)
      if today.after(turn) is some(tomorrow) {
        edit total = reached.get_or_insert(tomorrow, Fraction(0))
        total = total.plus(chance)
      } else {
        exams[Int(today.day)] = exams[Int(today.day)].plus(chance)
      }
    }
  }

  exams
}

fn Plan.turn_chances(self, today: Situation) -> List<(Turn, Fraction)> {
  solution = @solution(today)
  var chances = List<(Turn, Fraction)>()
  for row, teacher in today.moves(:teacher) {
    for column, class in today.moves(:class) {
      chance = solution.rows.chance(row).times(solution.columns.chance(column))
      chances.push((Turn { teacher, class }, chance))
    }
  }

  chances
}
