// The best way to play a timetable, found by solving each day's table from Friday back to Monday.
import random { Rng }
import ./fraction { Fraction }
import ./mix { Mix }
import ./rules { Move, Side, Situation, Turn }
import ./solver { Payoffs, Solution }
import ./timetable { Day, Timetable }

// The lead that the teacher can expect to gain from each situation to the end of the week.
pub type Outlook = Map<Situation, Fraction>

// One side's chances for its moves in every situation.
pub type Strategy = Map<Situation, Mix>

// The lead that a turn gains today, plus what's expected from the days after it.
pub fn lead_from(timetable: Timetable, today: Situation, turn: Turn, outlook: Outlook) -> Fraction {
  lead = Fraction(rules.score(timetable, today.day, turn).lead())
  tomorrow = today.after(turn) else return lead
  lead.plus(outlook.get(tomorrow) else panic("later days are worked out first"))
}

// The teacher picks the row, and the class the column, in the order of `Situation.moves`.
fn payoff_table(timetable: Timetable, today: Situation, outlook: Outlook) -> Payoffs {
  rows = today.moves(:teacher).map(teacher => {
    today.moves(:class).map(class => lead_from(timetable, today, Turn { teacher, class }, outlook))
  })

  Payoffs { rows }
}

pub type Plan {
  pub readonly timetable: Timetable,
  solutions: Map<Situation, Solution>,
  outlook: Outlook,
}

pub fn Plan.new(timetable: Timetable) -> Plan {
  var solutions = Map<Situation, Solution>(), outlook = Map<Situation, Fraction>()
  for situation in rules.situations.reversed() {
    solution = payoff_table(timetable, situation, outlook).solve()
    outlook[situation] = solution.value
    solutions[situation] = solution
  }

  Plan { timetable, solutions, outlook }
}

pub fn Plan.payoffs(self, situation: Situation) -> Payoffs {
  payoff_table(@timetable, situation, @outlook)
}

fn Plan.solution(self, situation: Situation) -> read Solution {
  @solutions.get(situation) else panic("every situation that a week reaches is solved")
}

// The side's best chances for `situation.moves(side)`.
pub fn Plan.mix(self, situation: Situation, side: Side) -> Mix {
  solution = @solution(situation)
  if side is :teacher { solution.rows } else { solution.columns }
}

pub fn Plan.strategy(self, side: Side) -> Strategy {
  Map.of(rules.situations, situation => (situation, @mix(situation, side)))
}

// The computer's move. It isn't told the other side's.
pub fn Plan.draw(self, situation: Situation, side: Side, edit dice: Rng) -> Move {
  claim result.side == side and situation.allows(result)

  // It's the outcome of one draw from the solved mix for this situation and this side.
  claim Mix.draw.calls.size == 1
  claim last Mix.draw(hat, _) returned choice
    and hat == @mix(situation, side)
    and situation.moves(side).get(choice) == result

  situation.moves(side)[@mix(situation, side).draw(edit dice)]
}

pub fn Plan.value(self, situation: Situation) -> Fraction { @solution(situation).value }

// The teacher's average lead for a week, when both sides play their best.
pub fn Plan.par(self) -> Fraction { @value(rules.week_start) }

// The chance of the exam falling on each day, when both sides play their best.
pub fn Plan.exam_chances(self) -> List<Fraction> {
  var exams = List.filled(Day.all.size, Fraction(0))
  var reached = Map.of_pairs([(rules.week_start, Fraction(1))])
  for today in rules.situations {
    chance_today = reached.get(today) else panic("earlier days are worked out first")
    for (turn, chance_of_turn) in @turn_chances(today) {
      chance = chance_today.times(chance_of_turn)
      if today.after(turn) is some(tomorrow) {
        edit total = reached.get_or_insert(tomorrow, Fraction(0))
        total = total.plus(chance)
      } else {
        exams[Int(today.day)] = exams[Int(today.day)].plus(chance)
      }
    }
  }

  exams
}

fn Plan.turn_chances(self, today: Situation) -> List<(Turn, Fraction)> {
  solution = @solution(today)
  var chances = List<(Turn, Fraction)>()
  for row, teacher in today.moves(:teacher) {
    for column, class in today.moves(:class) {
      chance = solution.rows.chance(row).times(solution.columns.chance(column))
      chances.push((Turn { teacher, class }, chance))
    }
  }

  chances
}
