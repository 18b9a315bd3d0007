import random
import ./by_hand
import ./corrections
import ./layout { Layout }
import ./parsing { parse_plan, parse_readings }
import ./sample_plates { SamplePlate }
import ./slips

// The failed checks of a plate with one row.
fn failures(labels: Str, values: Str) -> List<Text> {
  planned = parse_plan(labels)
  measured = parse_readings(values)
  found = evidence.gather(evidence.Design.of(planned), Layout.after(measured.size, []), measured)
  make_all(found, Margin { fraction: 0.2, noise: 1.0 })
    .filter(made => made.has_failed())
    .map(made => "{made.rule.name} {planned.shape.well_name(made.subject.well)}")
}

test "the odd one out of some repeats fails" {
  expect failures("a,a,a", "100 90 110") == []
  expect failures("a,a,a", "100 30 110") == ["agrees A2"]
  expect failures("a,a", "100 79") == []
  expect failures("a,a", "100 78") == ["agrees A1"]
  expect failures("blank,blank", "-0.3 0.4") == []
}

test "a blank may not read above the lowest repeats" {
  expect failures("blank,a,a", "5 5 5") == []
  expect failures("blank,a,a", "50 10 10") == ["blank_is_low A1"]
  expect failures("blank,a,-", "50 10 10") == []
}

test "an empty well may read below the blanks, but not above them" {
  expect failures("blank,-,-", "10 2 50") == ["empty_is_low A3"]
  expect failures("a,a,-,-", "2 2 50 50") == ["empty_is_low A3", "empty_is_low A4"]
}

type Company = nothing | lone_sample | blank | dim_repeats | bright_repeats | high_control

test "a filled well can't pass as empty beside one that is, whatever else is on the plate" (
  is_filled: List<Bool>,
) {
  (labels, values) = match each(Company.all) {
    :nothing => ("", "")
    :lone_sample => (",a", " 50")
    :blank => (",blank", " 2")
    :dim_repeats => (",a,a", " 10 10")
    :bright_repeats => (",a,a", " 90 90")
    :high_control => (",blank,high control", " 2 50")
  }

  planned = "-{",-".repeat(is_filled.size)}{labels}"
  measured = "2{is_filled.map(each => if each { " 50" } else { " 2" }).join("")}{values}"
  expect failures(planned, measured).is_empty() == not is_filled.has(true)
}

test "a high control has to clear the low control, or else the blanks" {
  expect failures("blank,high control", "5 50") == []
  expect failures("blank,high control", "5 6") == ["high_is_high A2"]
  expect failures("blank,low control,high control", "5 50 50") == ["high_is_high A3"]
}

const five_steps = "s 1:1,s 1:2,s 1:4,s 1:8,s 1:16"

test "a series may level off at its ends" {
  expect failures(five_steps, each("80 40 20 10 5", "80 82 40 5 5.5")) == []
}

test "a middle that falls at every step passes, however slightly" {
  expect failures(five_steps, "200 100 99 98 12.5") == []
  expect failures(five_steps, "200 100 99 99 12.5") == ["step_falls A4"]
}

test "a series may not rise, stall or stay flat" {
  expect failures(five_steps, "80 2 20 10 5") == ["step_falls A3"]
  expect failures(five_steps, "80 40 39 10 5") == ["step_falls A3"]
  expect failures(five_steps, "50 50 50 50 50") == ["copy_falls A5"]
  expect failures(five_steps, "50 60 70 80 90")
    == ["step_falls A4", "step_falls A5", "copy_falls A5"]
}

fn series_failures(values: [F64]) -> List<Text> {
  labels = List.filled_by(values.size, at => "s 1:{at + 1}")
  failures(labels.join(","), values.map(value => "{value}").join(" "))
}

// Adds steps that fall by more than a third in all, at once or a little at a time.
fn fall_clearly(edit values: List<F64>, edit rng: random.Rng) {
  (count, ratio) = [(1, 0.3), (1, 0.6), (2, 0.5), (3, 0.85), (9, 0.95)][rng.below(5)]
  for _ in 0..count { values.push(ratio * values[values.size - 1]) }
}

// Adds steps that stay within 8% of the last one.
fn level_off(edit values: List<F64>, count: Int, edit rng: random.Rng) {
  level = values[values.size - 1]
  for _ in 0..count { values.push(level * (0.92 + 0.04 * F64(rng.below(5)))) }
}

test "a series fails if it stays level or rises between two clear falls, for however long" (
  seed: u64,
) {
  var rng = random.new(seed), values: List<F64> = [100000.0]
  level_off(edit values, rng.below(4), edit rng)
  fall_clearly(edit values, edit rng)
  level = values[values.size - 1]
  level_off(edit values, rng.below(6), edit rng)
  rise = [1.0, 1.01, 1.1][rng.below(3)]
  for step in 0..1 + rng.below(6) { values.push(level * rise.powi(step + 1)) }
  fall_clearly(edit values, edit rng)
  level_off(edit values, rng.below(4), edit rng)
  expect series_failures(values) != []
}

test "a series passes if it falls steadily, however gently, and levels off only at its ends" (
  seed: u64,
) {
  var rng = random.new(seed), values: List<F64> = [100000.0]
  level_off(edit values, rng.below(6), edit rng)
  fall_clearly(edit values, edit rng)

  // One gentle step between two steep ones is a stall.
  gentle = [0.9, 0.99, 0.9999][rng.below(3)]
  for _ in 0..2 + rng.below(6) { values.push(gentle * values[values.size - 1]) }
  fall_clearly(edit values, edit rng)
  level_off(edit values, rng.below(6), edit rng)
  expect series_failures(values) == []
}

// Each check of a series, with the two planned wells that it compares and whether it fails.
fn series_checks(sample: SamplePlate, moved: Layout) -> List<(Rule, Well?, Well?, Bool)> {
  found = evidence.gather(evidence.Design.of(sample.plan()), moved, sample.readings())
  make_all(found, Margin { fraction: 0.2, noise: 0.01 })
    .filter(made => made.rule is :step_falls | :copy_falls | :step_in_range)
    .map(made => {
      reference = if made.reference is some(seen) { moved.source(seen.well) } else { none }
      (made.rule, moved.source(made.subject.well), reference, made.has_failed())
    })
}

test "after any slips, a series is checked as if the steps that ran off had read NA" (seed: u64) {
  var rng = random.new(seed)
  for _ in 0..20 {
    var slipped = SamplePlate.draw(edit rng)
    for _ in 0..rng.below(8) { slipped = slipped.spoiled(edit rng) }
    (planned, size) = (slipped.plan(), slipped.values.size)
    names = by_hand.names(planned.shape).filter(_ => rng.below(6) == 0)

    // This has each reading back in the well that it was planned for.
    var in_place = SamplePlate { ..slipped, values: List.filled(size, none), overflows: [] }
    for well, source in by_hand.sources(planned.shape, names) {
      origin = source else continue
      in_place.values[origin] = slipped.values[well]
      if slipped.overflows.has(well) { in_place.overflows.push(origin) }
    }

    happened = corrections.named(slips.catalog(planned), names).map(slip => slip.moves)
    expect series_checks(slipped, Layout.after(size, happened))
      == series_checks(in_place, Layout.after(size, []))
  }
}

test "it doesn't matter which of two samples reads higher" (treated: u16, control: u16) {
  values = "0 {treated} {treated} {control} {control}"
  expect failures("blank,treated,treated,control,control", values) == []
}

// The default noise as README.md gives it, from the planned labels and those of one layout.
fn noise_by_hand(planned: [Text], labels: [Text], values: [F64?]) -> F64 {
  var controls = List<F64>(), repeats = List<F64>(), high_wells = 0
  for well, label in labels {
    size = values[well]?.abs() else continue
    name = label.cut(' ').0
    if label is "blank" | "empty" | "low control" {
      controls.push(size)
    } else if label == "high control"
        or planned.any(other => other != label and other.cut(' ').0 == name) {
      controls.push(size)
      high_wells += 1
    } else if planned.count(other => other == label) > 1 {
      repeats.push(size)
    }
  }

  used = if high_wells >= 2 { controls } else { controls + repeats }
  0.02 * (copy used.sorted_by(size => -size).get(1) else 0.0)
}

test "in any layout, repeated samples set the noise only for lack of high controls and steps" (
  seed: u64,
) {
  var rng = random.new(seed)
  for _ in 0..20 {
    var sample = SamplePlate.draw(edit rng)
    for edit value in sample.values {
      value = if rng.below(4) == 0 { none } else { 1000.0 * (rng.float() - 0.3) }
    }

    planned = sample.plan()
    happened = List.filled_by(rng.below(3), _ => sample.any_slip(edit rng).moves)
    moved = Layout.after(sample.values.size, happened)
    labels = List.filled_by(sample.values.size, well => moved.label(planned, well).text())
    found = evidence.gather(evidence.Design.of(planned), moved, sample.readings())
    expect Tolerance { fraction: 0.2 }.margin(found).noise
      == noise_by_hand(sample.labels, labels, sample.values)
  }
}
