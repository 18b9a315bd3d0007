// The rational numbers that claims about a Fraction are stated in. None of this is built.

pub spec data Rational { top: Int, bottom: Int }

pub spec fn Rational.is_valid(self) -> Bool { @bottom > 0 }

pub spec fn Rational.is_below(self, other: Rational) -> Bool {
  @top * other.bottom < other.top * @bottom
}

pub spec fn Rational.is_at_most(self, other: Rational) -> Bool { not other.is_below(self) }

pub spec fn Rational.is_within(self, low: Rational, high: Rational) -> Bool {
  low.is_at_most(self) and @is_at_most(high)
}

pub spec fn Rational.plus(self, other: Rational) -> Rational {
  Rational { top: @top * other.bottom + other.top * @bottom, bottom: @bottom * other.bottom }
}

pub spec fn Rational.minus(self, other: Rational) -> Rational {
  Rational { top: @top * other.bottom - other.top * @bottom, bottom: @bottom * other.bottom }
}

pub spec fn Rational.times(self, other: Rational) -> Rational {
  Rational { top: @top * other.top, bottom: @bottom * other.bottom }
}

pub spec fn Rational.inverse(self) -> Rational { Rational { top: @bottom, bottom: @top } }

// How far this is along the way from `low`, which is 0, to `high`, which is 1.
pub spec fn Rational.share_of(self, low: Rational, high: Rational) -> Rational {
  @minus(low).times(high.minus(low).inverse())
}

// The number that's this share of the way from `low` to `high`.
pub spec fn Rational.along(self, low: Rational, high: Rational) -> Rational {
  low.plus(@times(high.minus(low)))
}

pub spec fn Rational.is_share(self) -> Bool { @is_valid() and 0 <= @top <= @bottom }

pub proof fn order_is_transitive(low: Rational, middle: Rational, high: Rational) {
  require low.is_valid(), middle.is_valid(), high.is_valid()

  claim if low.is_at_most(middle) and middle.is_at_most(high) { low.is_at_most(high) }
}

pub proof fn times_keeps_order(low: Rational, high: Rational, factor: Rational) {
  require low.is_at_most(high), factor.is_valid(), factor.top >= 0

  claim low.times(factor).is_at_most(high.times(factor))
}

proof fn plus_keeps_order(low: Rational, high: Rational, shift: Rational) {
  require low.is_at_most(high)

  claim shift.plus(low).is_at_most(shift.plus(high))
}

pub proof fn share_is_bounded(level: Rational, low: Rational, high: Rational) {
  require level.is_valid(), low.is_valid(), high.is_valid()
  require low.is_below(high), level.is_within(low, high)

  claim level.share_of(low, high).is_share()
}

pub proof fn share_rises(one: Rational, other: Rational, low: Rational, high: Rational) {
  require low.is_valid(), high.is_valid(), low.is_below(high), one.is_at_most(other)

  claim one.share_of(low, high).is_at_most(other.share_of(low, high))

  times_keeps_order(one.minus(low), other.minus(low), high.minus(low).inverse())
}

pub proof fn along_is_bounded(share: Rational, low: Rational, high: Rational) {
  require share.is_share(), low.is_valid(), high.is_valid(), low.is_at_most(high)

  claim share.along(low, high).is_within(low, high)

  mul_monotonic(0, share.top, high.minus(low).top * low.bottom * low.bottom)
  mul_monotonic(share.top, share.bottom, high.minus(low).top * low.bottom * high.bottom)
}

pub proof fn along_rises(one: Rational, other: Rational, low: Rational, high: Rational) {
  require low.is_valid(), high.is_valid(), low.is_at_most(high), one.is_at_most(other)

  claim one.along(low, high).is_at_most(other.along(low, high))

  times_keeps_order(one, other, high.minus(low))
  plus_keeps_order(one.times(high.minus(low)), other.times(high.minus(low)), low)
}
