import random
import ./sample_plates { SamplePlate }

fn excuse_for_all(sample: SamplePlate, tolerance: Tolerance) -> Excuse? {
  found = sample.evidence()
  excuse(found, tolerance, checks.failing(found, tolerance.margin(found)))
}

fn excuse_for_row(written: Str, values: List<F64?>) -> Excuse? {
  excuse_for_all(SamplePlate.row(written, values), Tolerance { fraction: 0.2 })
}

test "a well is blamed only if some reading of it would agree with both of its repeats" {
  expect excuse_for_row("a,a,a", [1.30, 0.04, 1.72]) == :well(1)
  expect excuse_for_row("a,a,a", [1.30, none, 1.72]) == :well(1)
  expect excuse_for_row("a,a,a", [1.30, 0.04, 2.1249]) == :well(1)
  expect excuse_for_row("a,a,a", [1.30, 0.04, 2.1251]) is none
}

test "a missed control is blamed for the blanks that fail without its share of the noise" {
  written = "high control,high control,blank,blank,blank"
  expect excuse_for_row(written, [2.0, 0.02, 0.01, 0.02, 0.04]) == :well(1)
}

test "there's an excuse when an unread high control leaves strong repeats to set the noise" {
  written = "blank,blank,high control,high control,t,t"
  expect excuse_for_row(written, [50.0, 52.0, 5000.0, none, 900000.0, 910000.0]) is not none
}

test "the well that empty wells were compared with is blamed when they're left to each other" {
  written = "s 1:1,s 1:2,s 1:4,-,-,-,-,-"
  expect excuse_for_row(written, [1.0, 0.5, none, 0.1, 0.1, 0.1, 0.02, 0.02]) == :well(2)
}

test "a well is blamed for making a level end look like the middle of a series" {
  written = "s 1:1,s 1:2,s 1:4,s 1:8,s 1:16,s 1:32"
  expect excuse_for_row(written, [2.0, 9.0, 2.0, 2.0, 2.0, 1.0]) == :well(1)
  expect excuse_for_row(written, [2.0, 1.0, 1.0, 1.0, 0.02, 1.0]) == :well(4)
}

test "a series' first number is blamed if it should have overflowed, as the next steps do" {
  labels: List<Text> = ["s 1:1", "s 1:2", "s 1:4", "s 1:8", "s 1:16"]
  missed = SamplePlate {
    columns: 5,
    labels,
    values: [0.04, none, none, 2.0, 1.0],
    overflows: [1, 2],
  }

  expect excuse_for_all(missed, Tolerance { fraction: 0.2 }) == :well(0)
}

test "no one well is blamed for two faults, or for a backward series" {
  expect excuse_for_row("a,a,b,b", [1.0, 2.0, 1.0, 2.0]) is none
  expect excuse_for_row("a,a,a,a,a", [1.0, 1.0, 1.0, 2.0, 2.0]) is none
  expect excuse_for_row("s 1:1,s 1:2,s 1:4", [0.4, 0.8, 1.6]) is none
}

test "one spoiled well always has an excuse, however narrowly the plate passed" (seed: u64) {
  var rng = random.new(seed)
  for _ in 0..5 {
    noise: F64? = if rng.below(4) == 0 { 0.1 * rng.float() } else { none }
    tolerance = Tolerance { fraction: [0.0, 0.05, 0.2, 0.2, 0.6, 0.99][rng.below(6)], noise }
    var sound = SamplePlate.draw(edit rng)
    sound.scatter(tolerance, edit rng)
    if not sound.passes(tolerance) { continue }
    for _ in 0..20 {
      spoiled = sound.spoiled(edit rng)
      expect spoiled.passes(tolerance) or excuse_for_all(spoiled, tolerance) is not none
    }
  }
}
