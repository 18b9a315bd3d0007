// The standard curve, and what a reading comes to on it.
part rising

import ./fraction { Fraction }
import ./plan { Label }
import ./rational { Rational }
import ./readings { Reading }

// Why a well has no concentration.
pub table Note | text: Str {
  ignored      | "ignored"
  no_reading   | "no reading"
  no_curve     | "no curve"
  above_curve  | "above curve"
  below_curve  | "below curve"
  unclear      | "unclear"
}

pub type Estimate = concentration(Fraction) | note(Note)

pub data Point { amount: Fraction, reading: Fraction }

// The points go from the smallest amount to the largest. Their readings may be in any order.
pub type Curve { pub readonly points: List<Point> }
  claim every at, point in @points {
    every earlier in 0..at {
      @points[earlier].amount.exact().is_at_most(point.amount.exact())
    }
  }

pub fn Curve.of(labels: [Label], measured: [Reading]) -> Curve {
  require labels.size == measured.size

  Curve.through(standard_wells(labels, measured))
}

type StandardWell { amount: F64, reading: Reading }

// Has none for a well that's ignored or isn't a standard, so the curve can't depend on those.
fn standard_wells(labels: [Label], measured: [Reading]) -> List<StandardWell?> {
  List.filled_by(labels.size, well => standard_well(labels[well], measured[well]))
}

fn standard_well(label: Label, reading: Reading) -> StandardWell? {
  :standard(standard) = label else return none
  if reading.is_ignored { return none }
  StandardWell { amount: standard.amount, reading }
}

fn Curve.through(wells: [StandardWell?]) -> Curve {
  by_amount = wells.filter_map(well => well).group_by(well => well.amount.bits())
  var curve = Curve { points: [] }
  for point in by_amount.values().filter_map(repeats => Point.of(repeats)) { curve.add(point) }
  curve
}

fn Curve.add(edit self, take point: Point) {
  at = @points.find_where(other => point.amount.is_below(other.amount)) else @points.size
  prove every later in at..@points.size {
    point.amount.exact().is_at_most(@points[later].amount.exact())
  }

  @points.insert(at, point)
}

fn Point.of(repeats: [StandardWell]) -> Point? {
  numbers = repeats.filter_map(well => well.reading.value).map(number => Fraction.decimal(number))
  if numbers.is_empty() or repeats.any(well => well.reading.is_too_high()) { return none }
  Point { amount: Fraction.decimal(repeats[0].amount), reading: fraction.mean(numbers) }
}

// Returns none if the amount was left off.
pub fn Curve.point(self, amount: F64) -> Point? {
  exact = Fraction.decimal(amount)
  @points.first_where(point => point.amount.equals(exact))
}

// The position of the first point that reads at least this level, or else the end.
pub spec fn Curve.reached_at(self, level: Fraction) -> Int {
  @points.find_where(point => level.exact().is_at_most(point.reading.exact())) else @points.size
}

// Whether the level is at a point or between neighbors, with every point before it lower and every
// point after it higher.
pub spec fn Curve.rises_through(self, level: Fraction) -> Bool {
  at = @reached_at(level)
  at < @points.size
    and @points[0].reading.exact().is_at_most(level.exact())
    and every later in at + 1..@points.size {
      level.exact().is_below(@points[later].reading.exact())
    }
}

// The amount of the point at this level, or else on the straight line between its neighbors.
pub spec fn Curve.exact_amount(self, level: Fraction) -> Rational {
  require @rises_through(level)

  high = @points[@reached_at(level)]
  if not level.exact().is_below(high.reading.exact()) { return high.amount.exact() }
  on_line(@points[@reached_at(level) - 1], high, level)
}

pub spec fn on_line(low: Point, high: Point, level: Fraction) -> Rational {
  level.exact()
    .share_of(low.reading.exact(), high.reading.exact())
    .along(low.amount.exact(), high.amount.exact())
}

spec fn Curve.gives(self, level: Fraction, amount: Rational) -> Bool {
  @rises_through(level) and amount == @exact_amount(level)
}

pub fn Curve.estimate(self, reading: Reading, dilution: Fraction) -> Estimate {
  claim (result is :concentration(_))
    == (@points.size >= 2
      and reading.value is some(value)
      and @rises_through(Fraction.decimal(value)))
  claim if result is :concentration(found) and reading.value is some(value) {
    found.exact() == @exact_amount(Fraction.decimal(value)).times(dilution.exact())
  }

  if reading.value is none and not reading.is_too_high() { return :note(:no_reading) }
  if @points.size < 2 { return :note(:no_curve) }
  number = reading.value else return :note(:above_curve)
  level = Fraction.decimal(number)
  if @amount_at(level) is some(amount) {
    :concentration(amount.times(dilution))
  } else if @points.all(point => point.reading.is_below(level)) {
    :note(:above_curve)
  } else if @points.all(point => level.is_below(point.reading)) {
    :note(:below_curve)
  } else {
    :note(:unclear)
  }
}

// Returns none unless the curve meets this level just once, and on its way up.
fn Curve.amount_at(self, level: Fraction) -> Fraction? {
  claim if result is some(amount) {
    @gives(level, amount.exact())
  } else {
    not @rises_through(level)
  }

  at = try @points.find_where(point => not point.reading.is_below(level))
  if not @points[at + 1..].all(point => level.is_below(point.reading)) { return none }
  if level.equals(@points[at].reading) { return @points[at].amount }
  if at == 0 { return none }
  interpolate(@points[at - 1], @points[at], level)
}

fn interpolate(low: Point, high: Point, level: Fraction) -> Fraction {
  claim result.exact() == on_line(low, high, level)

  share = level.minus(low.reading).over(high.reading.minus(low.reading))
  low.amount.plus(share.times(high.amount.minus(low.amount)))
}
