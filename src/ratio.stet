// The school rules for fractions, which claims use to say what the code's arithmetic means. Nothing
// here is ever run, so a ratio has no size limit and is never reduced.

pub spec data Ratio { top: Int, bottom: Int } where bottom > 0

pub spec fn whole(number: Int) -> Ratio { Ratio { top: number, bottom: 1 } }

pub spec fn Ratio.plus(self, other: Ratio) -> Ratio {
  Ratio { top: @top * other.bottom + other.top * @bottom, bottom: @bottom * other.bottom }
}

pub spec fn Ratio.negated(self) -> Ratio { Ratio { top: -@top, bottom: @bottom } }

pub spec fn Ratio.minus(self, other: Ratio) -> Ratio { @plus(other.negated()) }

pub spec fn Ratio.times(self, other: Ratio) -> Ratio {
  Ratio { top: @top * other.top, bottom: @bottom * other.bottom }
}

pub spec fn Ratio.is_at_most(self, other: Ratio) -> Bool {
  @top * other.bottom <= other.top * @bottom
}

// Unlike `==`, this takes 1/2 and 2/4 for the same number.
pub spec fn Ratio.equals(self, other: Ratio) -> Bool {
  @is_at_most(other) and other.is_at_most(self)
}

pub proof fn order_is_transitive(a: Ratio, b: Ratio, c: Ratio) {
  require a.is_at_most(b), b.is_at_most(c)

  about a.is_at_most(b), b.is_at_most(c)
  claim a.is_at_most(c)
}

pub proof fn plus_keeps_order(a: Ratio, b: Ratio, c: Ratio, d: Ratio) {
  require a.is_at_most(b), c.is_at_most(d)
  claim a.plus(c).is_at_most(b.plus(d))
}

pub proof fn plus_keeps_equality(a: Ratio, b: Ratio, c: Ratio, d: Ratio) {
  require a.equals(b), c.equals(d)
  claim a.plus(c).equals(b.plus(d))
}

pub proof fn times_keeps_equality(a: Ratio, b: Ratio, factor: Ratio) {
  require a.equals(b)
  claim a.times(factor).equals(b.times(factor))
}

pub proof fn equality_is_transitive(a: Ratio, b: Ratio, c: Ratio) {
  require a.equals(b), b.equals(c)
  claim a.equals(c)
}

// The step from a to b, plus the step from b to c, is the step from a to c.
pub proof fn steps_add_up(first: Ratio, second: Ratio, a: Ratio, b: Ratio, c: Ratio) {
  require first.equals(b.minus(a)), second.equals(c.minus(b))
  claim first.plus(second).equals(c.minus(a))

  plus_keeps_equality(first, b.minus(a), second, c.minus(b))
  prove b.minus(a).plus(c.minus(b)).equals(c.minus(a))
}
