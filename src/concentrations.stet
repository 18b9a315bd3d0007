// Each well's concentration, with the mean and cv of its repeats.
import ./curve { Curve, Estimate }
import ./fraction { Fraction }
import ./plan { Label }
import ./plate { Well }
import ./readings { Reading }

pub type Concentrations {
  pub readonly curve: Curve,
  // A standard, a blank or an empty well has none, unless it's ignored.
  pub readonly estimates: List<Estimate?>,
  summaries: List<Summary>,
}

pub fn Concentrations.of(labels: [Label], measured: [Reading]) -> Concentrations {
  require labels.size == measured.size

  // Every estimate is read off the one curve, so the curve's rules hold for them all.
  claim result.estimates.size == labels.size
  claim every well, found in result.estimates {
    match labels[well] {
      _ if measured[well].is_ignored => found is some(:note(:ignored))
      :empty | :blank | :standard(_) => found is none
      :dilution(_, factor) =>
        found == result.curve.estimate(measured[well], Fraction.decimal(factor))
      else => found == result.curve.estimate(measured[well], Fraction.whole(1))
    }
  }

  curve = Curve.of(labels, measured)
  estimates = List.filled_by(labels.size, well => estimate(curve, labels[well], measured[well]))
  Concentrations { curve, estimates, summaries: summarize(labels, estimates) }
}

fn estimate(curve: Curve, label: Label, reading: Reading) -> Estimate? {
  if reading.is_ignored { return :note(:ignored) }
  match label {
    :empty | :blank | :standard(_) => none
    :low_control | :high_control | :sample(_) => curve.estimate(reading, Fraction.whole(1))
    :dilution(_, factor) => curve.estimate(reading, Fraction.decimal(factor))
  }
}

// The concentration, mean, cv and note columns.
pub fn Concentrations.cells(self, well: Well) -> [Text; 4] {
  summary = @summaries[well]
  match @estimates[well] {
    none => ["", "", "", ""]
    some(:concentration(amount)) => [amount.rounded_text(), summary.mean, summary.cv, ""]
    some(:note(note)) => ["", summary.mean, summary.cv, note.text]
  }
}

// As they're printed. They're worked out from the exact concentrations.
type Summary { mean: Text = "", cv: Text = "" }

// Gives each well the summary of all the wells with its label.
fn summarize(labels: [Label], estimates: [Estimate?]) -> List<Summary> {
  wells: List<Well> = List.filled_by(labels.size, well => well)
  var summaries = List.filled(labels.size, Summary {})
  for _, repeats in wells.group_by(well => labels[well].key()) {
    summary = Summary.of(repeats.filter_map(well => estimates[well]))
    for well in repeats { summaries[well] = summary }
  }

  summaries
}

fn Summary.of(repeats: [Estimate]) -> Summary {
  var amounts = List<Fraction>()
  for repeat in repeats {
    match repeat {
      :concentration(amount) => amounts.push(amount)
      :note(:ignored | :no_reading) => {}
      :note(_) => return Summary {}  // The rest would mislead.
    }
  }

  if amounts.is_empty() { return Summary {} }
  mean = fraction.mean(amounts)
  Summary { mean: mean.rounded_text(), cv: cv_text(amounts, mean) }
}

fn cv_text(amounts: [Fraction], mean: Fraction) -> Text {
  if amounts.size < 2 or not mean.is_positive() { return "" }
  squared_mean = mean.times(mean)
  spread = fraction.mean(amounts.map(amount => amount.times(amount))).minus(squared_mean)
  variance = spread.times(Fraction.whole(amounts.size)).over(Fraction.whole(amounts.size - 1))

  // A tenth of a percent is a thousandth, which is squared under the root.
  tenths = variance.over(squared_mean).times(Fraction.whole(1000 * 1000)).rounded_root()
  digits = tenths.decimal().pad_start(2, '0')
  "{digits[..digits.size - 1]}.{digits[digits.size - 1..]}"
}

// A well's concentration or note is the same on any plate that has that well and those standards.
pub proof fn only_standards_affect(
  well: Well,
  labels: [Label],
  measured: [Reading],
  other_labels: [Label],
  other_measured: [Reading],
) {
  require well < labels.size
  require labels.size == measured.size == other_labels.size == other_measured.size
  require every at in 0..labels.size {
    if at == well or labels[at] is :standard(_) or other_labels[at] is :standard(_) {
      identical(labels[at], other_labels[at]) and identical(measured[at], other_measured[at])
    }
  }

  claim if Concentrations.of(labels, measured) returns one
      and Concentrations.of(other_labels, other_measured) returns other {
    identical(one.estimates[well], other.estimates[well])
  }
}

// The curve and every well's four columns are the same, whichever numbers are ignored.
pub proof fn ignored_numbers_dont_affect(labels: [Label], hoped: [Reading], feared: [Reading]) {
  require labels.size == hoped.size
  require readings.differ_only_where_ignored(hoped, feared)

  claim if Concentrations.of(labels, hoped) returns one
      and Concentrations.of(labels, feared) returns other {
    identical(one, other)
  }
}
