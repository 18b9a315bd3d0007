// Proofs that a curve never extrapolates, and never gives a higher reading less. The rules are the
// two public proofs.
part of curve

// The reading lies between those of the curve's ends, and the concentration between their amounts.
pub proof fn Curve.never_extrapolates(self, reading: Reading, dilution: Fraction) {
  require dilution.exact().top > 0

  claim if @estimate(reading, dilution) returns :concentration(found) {
    (first, last) = (@points[0], @points[@points.size - 1])
    factor = dilution.exact()
    reading.value is some(number)
      and Fraction.decimal(number).exact().is_within(first.reading.exact(), last.reading.exact())
      and found.exact()
        .is_within(first.amount.exact().times(factor), last.amount.exact().times(factor))
  }

  if reading.value is some(number)
      and Fraction.decimal(number) returns level
      and @amount_at(level) returns some(amount) {
    @stays_between_the_ends(level, amount)
    rational.times_keeps_order(@points[0].amount.exact(), amount.exact(), dilution.exact())
    rational.times_keeps_order(
      amount.exact(),
      @points[@points.size - 1].amount.exact(),
      dilution.exact(),
    )
  }
}

// At one dilution, a higher reading never gets a lower concentration.
pub proof fn Curve.never_falls(self, lower: Reading, higher: Reading, dilution: Fraction) {
  require dilution.exact().top > 0

  claim if @estimate(lower, dilution) returns :concentration(less)
      and @estimate(higher, dilution) returns :concentration(more)
      and lower.value is some(low)
      and higher.value is some(high)
      and Fraction.decimal(low).exact().is_at_most(Fraction.decimal(high).exact()) {
    less.exact().is_at_most(more.exact())
  }

  if lower.value is some(low_number)
      and higher.value is some(high_number)
      and Fraction.decimal(low_number) returns low
      and Fraction.decimal(high_number) returns high
      and low.exact().is_at_most(high.exact())
      and @amount_at(low) returns some(less)
      and @amount_at(high) returns some(more) {
    @amounts_rise(low, high, less, more)
    rational.times_keeps_order(less.exact(), more.exact(), dilution.exact())
  }
}

proof fn Curve.stays_between_neighbors(self, level: Fraction, amount: Fraction) {
  require @gives(level, amount.exact())

  claim amount.exact().is_within(
    @points[max(@reached_at(level) - 1, 0)].amount.exact(),
    @points[@reached_at(level)].amount.exact(),
  )

  at = @reached_at(level)
  if level.exact().is_below(@points[at].reading.exact()) {
    (low, high) = (@points[at - 1].reading.exact(), @points[at].reading.exact())
    rational.share_is_bounded(level.exact(), low, high)
    rational.along_is_bounded(
      level.exact().share_of(low, high),
      @points[at - 1].amount.exact(),
      @points[at].amount.exact(),
    )
  }
}

proof fn Curve.stays_between_the_ends(self, level: Fraction, amount: Fraction) {
  require @gives(level, amount.exact())

  claim amount.exact()
    .is_within(@points[0].amount.exact(), @points[@points.size - 1].amount.exact())

  @stays_between_neighbors(level, amount)
}

proof fn Curve.amounts_rise(self, low: Fraction, high: Fraction, less: Fraction, more: Fraction) {
  require @gives(low, less.exact()), @gives(high, more.exact())
  require low.exact().is_at_most(high.exact())

  claim less.exact().is_at_most(more.exact())

  (first, second) = (@reached_at(low), @reached_at(high))
  end = @points[second]
  @stays_between_neighbors(low, less)
  @stays_between_neighbors(high, more)
  prove first <= second
  if first < second {
    // A point's amount lies between the two.
    between = @points[second - 1].amount.exact()
    rational.order_is_transitive(less.exact(), @points[first].amount.exact(), between)
  } else if high.exact().is_below(end.reading.exact()) {
    // They're on the same straight line.
    start = @points[second - 1]
    (from, to) = (start.reading.exact(), end.reading.exact())
    rational.order_is_transitive(to, low.exact(), high.exact())
    rational.order_is_transitive(high.exact(), to, from)
    rational.share_rises(low.exact(), high.exact(), from, to)
    rational.along_rises(
      low.exact().share_of(from, to),
      high.exact().share_of(from, to),
      start.amount.exact(),
      end.amount.exact(),
    )
  }
}
