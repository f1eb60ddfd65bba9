// How the player's biggest tell is chosen, and what it does to their grade.
import ./curve { Grade }
import ./fraction { Fraction }
import ./habits { Habits }
import ./mix { Mix }
import ./plan { Plan }
import ./rules { Move, Side, Situation, Turn }

// A move that was made so many `times` in so many `sightings` of a situation, and its chance in the
// best mix.
pub data Tell { today: Situation, move: Move, times: Int, sightings: Int, chance: Fraction }

// How often a situation has to come up. Any fewer would more likely show chance than habit.
const min_sightings = 3

// The tell of the costliest habit. Returns none if no habit was seen often enough, costs something
// and differs enough to show.
pub fn biggest(plan: Plan, habits: Habits) -> Tell? {
  var worst: Tell? = none, highest = Fraction(0)
  for today in rules.days_with_choices {
    habit = habits.seen(today) else continue
    if habit.total < min_sightings { continue }
    cost = habits.cost_of(plan, today)
    if not cost.exceeds(highest) { continue }
    tell = Tell(plan, habits, today)
    if tell.is_visible() {
      worst = tell
      highest = cost
    }
  }

  worst
}

// The tell of a habit that costs something.
pub fn Tell.new(plan: Plan, habits: Habits, today: Situation) -> Tell {
  habit = habits.seen(today) else panic("only a habit that was seen costs anything")
  reply = habits.exploit_alone(plan, today).replies[today]
  at = culprit(plan, habits.side, today, habit, reply)
  Tell {
    today,
    move: today.moves(habits.side)[at],
    times: habit.weights[at],
    sightings: habit.total,
    chance: plan.mix(today, habits.side).chance(at),
  }
}

// The position of the move that's most to blame for a habit's cost. A class can overdo two moves,
// and the one that it overdid more may be what held its opponent back. So each is judged by what it
// gives the opponent, compared with the move that was neglected.
fn culprit(plan: Plan, side: Side, today: Situation, habit: Mix, reply: Move) -> Size {
  best = plan.mix(today, side)
  gains =
    today.moves(side).map(move => side.opponent().gain(plan.payoff(today, Turn.of(move, reply))))
  excess = List.filled_by(gains.size, at => habit.chance(at).minus(best.chance(at)))

  var neglected = 0
  for at, amount in excess {
    if excess[neglected].exceeds(amount) { neglected = at }
  }

  blame = List.filled_by(gains.size, at => excess[at].times(gains[at].minus(gains[neglected])))
  var worst: Size? = none
  for at, amount in excess {
    if not amount.exceeds(Fraction(0)) { continue }
    if worst is some(other) and not blame[at].exceeds(blame[other]) { continue }
    worst = at
  }

  worst else panic("a habit that costs anything overdoes a move")
}

// The card shows whole percents, so a move that's overdone by one or less can look like best play.
fn Tell.is_visible(self) -> Bool {
  Fraction(@times, @sightings).minus(@chance).exceeds(Fraction(1, 100))
}

// Whether the move was made more than 2.5 standard deviations more often than the best mix would
// make it. This compares their squares, so that it's exact.
pub fn Tell.stands_out(self) -> Bool {
  expected = @chance.times(Fraction(@sightings))
  excess = Fraction(@times).minus(expected)
  variance = expected.times(Fraction(1).minus(@chance))
  excess.exceeds(Fraction(0)) and excess.times(excess).exceeds(variance.times(Fraction(25, 4)))
}

// How often the move itself has to be made. One that the best mix never makes stands out the very
// first time, and a slip or two shouldn't cost a grade.
const min_times_to_lower_grade = 3

// Whether it's too plain for more than a C.
fn Tell.is_plain(self) -> Bool { @times >= min_times_to_lower_grade and @stands_out() }

// The player's grade, and the reasons for it.
pub type Grading {
  pub readonly tell: Tell?,
  pub readonly rank: Size,
  pub readonly grade: Grade,
  pub readonly is_lowered: Bool,   // The rank alone would have earned a better grade.
  pub readonly may_be_luck: Bool,  // Luck alone could explain the tell.
}
  // A tell that stands out, with its move made three times or more, never comes with an A or a B.
  claim if @tell is some(found) and found.stands_out() and found.times >= 3 {
    @grade is :c | :d | :f
  }

  // A tell is put down to luck exactly when it doesn't stand out and the rank earns a C or better.
  claim @may_be_luck == (@tell is some(found) and not found.stands_out() and @rank >= 10)

pub fn Grading.new(tell: Tell?, rank: Size) -> Grading {
  claim result.tell == tell and result.rank == rank

  earned = Grade.for_rank(rank)
  is_lowered = tell is some(found) and found.is_plain() and earned is :a | :b
  may_be_luck = tell is some(found) and not found.stands_out() and earned is :a | :b | :c
  Grading { tell, rank, grade: if is_lowered { :c } else { earned }, is_lowered, may_be_luck }
}
