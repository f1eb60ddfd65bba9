// The running totals of a term, over the weeks that count in its verdict.
import ./computer { Computer, Rival }
import ./plan { Plan }
import ./rules { Score, Side, Week }
import ./skill { Split }

pub type Tally {
  pub readonly player: Side,
  pub readonly counted_weeks: Int,
  pub readonly score: Score,
  pub readonly split: Split?,  // Skill and luck are only worked out against the learner.
}

// Whether skill and luck, if it has them, add up to the player's margin over par.
pub spec fn Tally.adds_up(self, plan: Plan) -> Bool {
  if @split is some(split) {
    split.explains(plan, @player, @score.teacher - @score.class, @counted_weeks)
  } else {
    true
  }
}

pub fn Tally.new(plan: Plan, player: Side, rival: Rival) -> Tally {
  claim result.player == player and result.counted_weeks == 0 and result.score == Score {}
  claim result.adds_up(plan)

  split = Split()

  // With no weeks there is no margin to explain. `add` goes on from here, a week at a time.
  proof skill.no_weeks_add_up(split, plan, player)
  Tally {
    player,
    counted_weeks: 0,
    score: Score {},
    split: if rival is :learner { split } else { none },
  }
}

// Counts a finished week that was played against this computer.
pub fn Tally.add(edit self, plan: Plan, computer: Computer, week: Week) {
  proved require @adds_up(plan) and computer.side == @player.opponent()
  claim @adds_up(plan)
  claim @player == old @player and @counted_weeks == old @counted_weeks + 1
  claim @score.teacher == old @score.teacher + rules.points(plan.timetable, week.turns, :teacher)
  claim @score.class == old @score.class + rules.points(plan.timetable, week.turns, :class)

  if @split is some(earlier) {
    latest = skill.of_week(plan, computer, week)
    total = earlier.plus(latest)
    spec lead = @score.teacher - @score.class
    spec points = skill.scored_lead(plan, week.turns)
    proof skill.weeks_add_up(earlier, latest, total, plan, @player, lead, @counted_weeks, points)
    @split = total
  }

  @score = @score.plus(week.score(plan.timetable))
  @counted_weeks += 1
}
