// Why the margins of days add up to a week's, and those of weeks to a term's.
part of skill

proof fn sums_regroup(one: Split, other: Split, total: Split) {
  require total.skill.equals(one.skill.value().plus(other.skill.value()))
  require total.luck.equals(one.luck.value().plus(other.luck.value()))
  claim total.sum().equals(one.sum().plus(other.sum()))

  skill = one.skill.value().plus(other.skill.value())
  luck = one.luck.value().plus(other.luck.value())
  ratio.plus_keeps_equality(total.skill.value(), skill, total.luck.value(), luck)
}

// Skill is the step from the day's value to the average, and luck the step from there to the entry.
proof fn average_cancels(
  split: Split,
  side: Side,
  value: Ratio,
  average: Ratio,
  made: Ratio,
  entry: Ratio,
) {
  require made.equals(entry)
  require split.skill.equals(margin(side, average, value)),
    split.luck.equals(margin(side, made, average))
  claim split.is_margin(side, entry, value)

  margins_add_up(side, split.skill.value(), split.luck.value(), value, average, made)
  ratio.equality_is_transitive(split.sum(), margin(side, made, value), margin(side, entry, value))
}

proof fn margins_add_up(side: Side, first: Ratio, second: Ratio, a: Ratio, b: Ratio, c: Ratio) {
  require first.equals(margin(side, b, a)), second.equals(margin(side, c, b))
  claim first.plus(second).equals(margin(side, c, a))

  if side is :teacher {
    ratio.steps_add_up(first, second, a, b, c)
  } else {
    ratio.steps_add_up(second, first, c, b, a)
  }
}

// Before the day, the teacher had `lead` and could expect `value` more. It scored `points`, and
// left `rest` to expect.
proof fn days_add_up(
  earlier: Split,
  day: Split,
  total: Split,
  side: Side,
  par: Ratio,
  lead: Int,
  value: Ratio,
  points: Int,
  rest: Ratio,
) {
  require earlier.is_margin(side, ratio.whole(lead).plus(value), par)
  require day.is_margin(side, ratio.whole(points).plus(rest), value)
  require total.sum().equals(earlier.sum().plus(day.sum()))
  claim total.is_margin(side, ratio.whole(lead + points).plus(rest), par)

  before = ratio.whole(lead).plus(value)
  after = ratio.whole(lead + points).plus(rest)
  margins_add_up(side, earlier.sum(), day.sum(), par, before, after)
}

pub proof fn no_weeks_add_up(split: Split, plan: Plan, side: Side) {
  require split.sum().equals(ratio.whole(0))
  claim split.explains(plan, side, 0, 0)
}

pub proof fn weeks_add_up(
  earlier: Split,
  week: Split,
  total: Split,
  plan: Plan,
  side: Side,
  lead: Int,
  weeks: Int,
  points: Int,
) {
  require earlier.explains(plan, side, lead, weeks), week.explains(plan, side, points, 1)
  require total.sum().equals(earlier.sum().plus(week.sum()))
  claim total.explains(plan, side, lead + points, weeks + 1)

  par = plan.to_come(rules.week_start)
  before = margin(side, ratio.whole(lead), par.times(ratio.whole(weeks)))
  latest = margin(side, ratio.whole(points), par.times(ratio.whole(1)))
  after = margin(side, ratio.whole(lead + points), par.times(ratio.whole(weeks + 1)))
  ratio.plus_keeps_equality(earlier.sum(), before, week.sum(), latest)
  prove before.plus(latest).equals(after)
}
