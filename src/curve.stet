// The standard curve, and what a reading comes to on it.
import ./fraction { Fraction }
import ./plan { Label }
import ./readings { Reading }

// Why a well has no concentration.
pub table Note | text: Str {
  no_reading   | "no reading"
  no_curve     | "no curve"
  above_curve  | "above curve"
  below_curve  | "below curve"
  unclear      | "unclear"
}

pub type Estimate = concentration(Fraction) | note(Note)

pub data Point { amount: Fraction, reading: Fraction }

// The points go from the smallest amount to the largest. Their readings may be in any order.
pub type Curve { pub readonly points: List<Point> }

pub fn Curve.of(labels: [Label], measured: [Reading]) -> Curve {
  require labels.size == measured.size

  Curve.through(standard_wells(labels, measured))
}

type StandardWell { amount: F64, reading: Reading }

// Has none for each well that isn't a standard, so the curve can't depend on what those read.
fn standard_wells(labels: [Label], measured: [Reading]) -> List<StandardWell?> {
  List.filled_by(labels.size, well => standard_well(labels[well], measured[well]))
}

fn standard_well(label: Label, reading: Reading) -> StandardWell? {
  :standard(standard) = label else return none
  StandardWell { amount: standard.amount, reading }
}

fn Curve.through(wells: [StandardWell?]) -> Curve {
  by_amount = wells.filter_map(well => well).group_by(well => well.amount.bits())
  var points = by_amount.values().filter_map(repeats => Point.of(repeats))
  points.sort_with((one, other) => one.amount.is_below(other.amount))
  Curve { points }
}

fn Point.of(repeats: [StandardWell]) -> Point? {
  numbers = repeats.filter_map(well => well.reading.value).map(number => Fraction.decimal(number))
  if numbers.is_empty() or repeats.any(well => well.reading.is_too_high()) { return none }
  Point { amount: Fraction.decimal(repeats[0].amount), reading: fraction.mean(numbers) }
}

// Returns none if the amount was left off.
pub fn Curve.point(self, amount: F64) -> Point? {
  exact = Fraction.decimal(amount)
  @points.first_where(point => point.amount.equals(exact))
}

pub fn Curve.estimate(self, reading: Reading, dilution: F64) -> Estimate {
  if reading.value is none and not reading.is_too_high() { return :note(:no_reading) }
  if @points.size < 2 { return :note(:no_curve) }
  number = reading.value else return :note(:above_curve)
  level = Fraction.decimal(number)
  if @amount_at(level) is some(amount) {
    :concentration(amount.times(Fraction.decimal(dilution)))
  } else if @points.all(point => point.reading.is_below(level)) {
    :note(:above_curve)
  } else if @points.all(point => level.is_below(point.reading)) {
    :note(:below_curve)
  } else {
    :note(:unclear)
  }
}

// Returns none unless the curve meets this level just once, and on its way up.
fn Curve.amount_at(self, level: Fraction) -> Fraction? {
  at = try @points.find_where(point => not point.reading.is_below(level))
  if not @points[at + 1..].all(point => level.is_below(point.reading)) { return none }
  if level.equals(@points[at].reading) { return @points[at].amount }
  if at == 0 { return none }
  interpolate(@points[at - 1], @points[at], level)
}

fn interpolate(low: Point, high: Point, level: Fraction) -> Fraction {
  share = level.minus(low.reading).over(high.reading.minus(low.reading))
  low.amount.plus(share.times(high.amount.minus(low.amount)))
}
