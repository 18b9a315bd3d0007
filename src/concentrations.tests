import random { Rng }
import ./grid
import ./measurements
import ./parsing { parse_plan, parse_readings }
import ./slips

// The mean and cv of some repeats, on a curve where each reading is its own concentration.
fn mean_and_cv(values: Str) -> Text {
  labels = "std 0,std 1000{",a".repeat(values.words().count())}"
  found = Concentrations.of(parse_plan(labels, "std").labels, parse_readings("0 1000 {values}"))

  found.cells(2)[1..3].join(",")
}

expect mean_and_cv("NA 90 100 110") == "100,10.0"
expect mean_and_cv("7 7") == "7,0.0"
expect mean_and_cv("0 0 0 8") == "2,200.0"
expect mean_and_cv(each("NA NA", "5 6 OVER", "5 6 1001", "5 6 -1")) == ","

test "a cv needs two concentrations and a mean above zero" {
  expect mean_and_cv("7 NA") == "7,"
  expect mean_and_cv("0 0") == "0,"
}

test "nothing is rounded before it's printed" {
  expect mean_and_cv("1.0004 1.0004 1.0014") == "1.001,0.1"
  expect mean_and_cv("1.00049 1.00051") == "1.001,0.0"
  expect mean_and_cv("98.75 100 101.25") == "100,1.3"
}

// A plain model of the four columns, in floats. It's written from README.md, and mustn't share any
// code with curve.stet. Its readings are whole numbers, so that equality is exact.
data Model { labels: List<Label>, measured: List<Reading>, ignored: List<Well> }

const model_amounts: List<F64> = [0.0, 0.5, 4.0, 30.0, 1000.0]

// Each is an amount and a mean.
fn Model.points(self) -> List<(F64, F64)> {
  model_amounts.filter_map(amount => {
    var numbers = List<F64>()
    for well, label in @labels {
      if label is :standard(standard) and standard.amount == amount {
        if @ignored.has(well) { continue }
        if @measured[well].text == "OVER" { return none }
        if @measured[well].value is some(number) { numbers.push(number) }
      }
    }

    if numbers.is_empty() { none } else { (amount, numbers.sum() / F64(numbers.size)) }
  })
}

// The concentration and the note.
fn Model.answer(self, well: Well) -> (F64?, Text) {
  (label, reading, points) = (@labels[well], @measured[well], @points())
  if @ignored.has(well) { return (none, "ignored") }
  if label is :standard(_) | :blank | :empty { return (none, "") }
  if reading.text == "NA" { return (none, "no reading") }
  if points.size < 2 { return (none, "no curve") }
  level = reading.value else return (none, "above curve")
  dilution = if label is :dilution(_, factor) { factor } else { 1.0 }
  for at, (amount, mean) in points {
    if points[..at].any(point => point.1 >= level) { continue }
    if points[at + 1..].any(point => point.1 <= level) { continue }
    if level == mean { return (amount * dilution, "") }
    if level > mean and points.get(at + 1) is some((next_amount, next_mean)) {
      weighted = amount * (next_mean - level) + next_amount * (level - mean)
      return (weighted / (next_mean - mean) * dilution, "")
    }
  }

  if points.all(point => point.1 < level) { return (none, "above curve") }
  (none, if points.all(point => point.1 > level) { "below curve" } else { "unclear" })
}

fn Model.mean_and_cv(self, well: Int) -> (F64?, F64?) {
  var values = List<F64>()
  for other, label in @labels {
    if label != @labels[well] or @answer(other).1 is "no reading" | "ignored" { continue }
    values.push(@answer(other).0 else return (none, none))
  }

  if values.is_empty() { return (none, none) }
  mean = values.sum() / F64(values.size)
  if values.size < 2 or mean <= 0.0 { return (mean, none) }
  deviation = (values.sum(value => (value - mean).powi(2)) / F64(values.size - 1)).sqrt()
  (mean, 100.0 * deviation / mean)
}

// Whether the cell is empty just when it should be, and otherwise within half of its last place.
fn shows(cell: Str, expected: F64?, last_place: fn(F64) -> F64) -> Bool {
  value = expected else return cell == ""
  cell.to_float() is some(printed) and (printed - value).abs() <= 0.500001 * last_place(value)
}

fn fourth_digit(value: F64) -> F64 { F64(10).pow(value.log10().floor() - 3.0) }

// A label and a reading. The standards mostly rise, and now and then tie or dip.
fn draw_well(edit rng: Rng) -> (Text, Text) {
  others: List<Text> = [
    "a", "a", "b", "a 1:2.5", "a 1:100", "low control", "high control", "blank", "-",
  ]
  step = rng.below(model_amounts.size)
  (label, level) = if rng.below(2) == 0 {
    ("std {model_amounts[step].to_fixed(1 + rng.below(2))}", 3 * step + rng.below(5))
  } else {
    (others[rng.below(others.size)], rng.below(19) - 1)
  }

  (
    label,
    match rng.below(20) {
      0 => "OVER"
      1 => "NA"
      else => "{level}"
    },
  )
}

test "the four columns agree with the model, after any corrections" (seed: u64) {
  ignored_count = each(0, 5)
  var rng = random.new(seed)
  for _ in 0..10 {
    wells = List.filled_by(22, _ => draw_well(edit rng)) + [("std 0.5", "4"), ("std 30", "11")]
    lines = wells.chunks(6).map(row => row.map(well => well.0).join(","))
    planned = parse_plan(lines.join("\n"), "std")
    as_read = wells.map(well => Reading { text: well.1, value: well.1.to_float() })
    ignored: List<Well> = List.filled_by(ignored_count, _ => rng.below(wells.size))
    written = grid.Grid { shape: planned.shape, cells: wells.map(well => well.1) }
    measured = readings.from_grid(written, Set.of(ignored))
    accepted = slips.catalog(planned).filter(_ => rng.below(60) == 0)
    rows = measurements.pair(planned, measured, accepted)
    found = measurements.quantify(rows, measured) else panic("the plan has standards")
    model = Model { labels: rows.map(row => row.label), measured: as_read, ignored }
    for well in 0..rows.size {
      (cells, answer, (mean, cv)) = (found.cells(well), model.answer(well), model.mean_and_cv(well))
      expect shows(cells[0], answer.0, fourth_digit) and cells[3] == answer.1
      expect shows(cells[1], mean, fourth_digit) and shows(cells[2], cv, _ => 0.1)
    }
  }
}
