// The rule for winning a term.
import ./fraction { Fraction }
import ./plan { Plan }
import ./ratio
import ./rules { Score, Side }

// Each holds how far from par the player finished.
pub type Verdict = win(Fraction) | left_ahead(Fraction) | loss(Fraction) | draw

// Whether the score is strictly better for this side than par for so many weeks.
pub spec fn beats_par(plan: Plan, side: Side, score: Score, counted_weeks: Int) -> Bool {
  opaque
  lead = ratio.whole(score.teacher - score.class)
  par = plan.par().value().times(ratio.whole(counted_weeks))
  if side is :teacher { not lead.is_at_most(par) } else { not par.is_at_most(lead) }
}

pub fn Verdict.new(
  plan: Plan,
  player: Side,
  score: Score,
  counted_weeks: Int,
  term_length: Int,
) -> Verdict {
  // The teacher wins by finishing above par, and the class by holding the lead below it. A player
  // who leaves early can lose or draw, but can't win.
  spec lead = ratio.whole(score.teacher - score.class)
  spec par = plan.par().value().times(ratio.whole(counted_weeks))
  spec leader = if lead.is_at_most(par) { Side.class } else { Side.teacher }
  claim if lead.equals(par) {
    result is :draw
  } else if leader != player {
    result is :loss(_)
  } else if counted_weeks < term_length {
    result is :left_ahead(_)
  } else {
    result is :win(_)
  }

  claim (result is :win(_))
      == (counted_weeks >= term_length and beats_par(plan, player, score, counted_weeks)) by {
    prove beats_par(plan, player, score, counted_weeks)
      == (leader == player and not lead.equals(par))
  }

  margin = player.gain(lead_over_par(plan.par(), score, counted_weeks))
  if margin.exceeds(Fraction(0)) {
    if counted_weeks < term_length { :left_ahead(margin) } else { :win(margin) }
  } else if Fraction(0).exceeds(margin) {
    :loss(margin.negated())
  } else {
    :draw
  }
}

fn lead_over_par(weekly_par: Fraction, score: Score, counted_weeks: Int) -> Fraction {
  spec lead = ratio.whole(score.teacher - score.class)
  spec par = weekly_par.value().times(ratio.whole(counted_weeks))
  claim result.equals(lead.plus(par.negated()))
  claim result.value().is_at_most(ratio.whole(0)) == lead.is_at_most(par)
  claim ratio.whole(0).is_at_most(result.value()) == par.is_at_most(lead)

  actual = Fraction(score.lead())
  expected = weekly_par.times(Fraction(counted_weeks))
  prove expected.equals(par)
  proof ratio.plus_keeps_equality(actual.value(), lead, expected.value().negated(), par.negated())
  actual.minus(expected)
}
