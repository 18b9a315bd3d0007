import ./grid
import ./layout { Layout }
import ./plan
import ./readings

// The failed checks of a plate with one row.
fn failures(labels: Str, values: Str) -> List<Text> {
  planned = plan.from_grid(grid.from_csv(labels))
  measured = readings.from_grid(readings.split(values))
  found = evidence.gather(evidence.Design.of(planned), Layout.after(measured.size, []), measured)
  run_all(found, Margin { fraction: 0.2, noise: 1.0 })
    .filter(made => made.has_failed())
    .map(made => "{made.rule.name} {planned.shape.well_name(made.subject.well)}")
}

test "the odd one out of some repeats fails" {
  expect failures("a,a,a", "100 90 110") == []
  expect failures("a,a,a", "100 30 110") == ["agrees A2"]
  expect failures("a,a", "100 79") == []
  expect failures("a,a", "100 78") == ["agrees A1"]
  expect failures("blank,blank", "-0.3 0.4") == []
}

test "a blank may not read above the lowest repeats" {
  expect failures("blank,a,a", "5 5 5") == []
  expect failures("blank,a,a", "50 10 10") == ["blank_is_low A1"]
  expect failures("blank,a,-", "50 10 10") == []
}

test "an empty well may read below the blanks, but not above them" {
  expect failures("blank,-,-", "10 2 50") == ["empty_is_low A3"]
  expect failures("a,a,-,-", "2 2 50 50") == ["empty_is_low A3", "empty_is_low A4"]
}

type Company = nothing | lone_sample | blank | dim_repeats | bright_repeats | high_control

test "a filled well can't pass as empty beside one that is, whatever else is on the plate" (
  is_filled: List<Bool>,
) {
  (labels, values) = match each(Company.all) {
    :nothing => ("", "")
    :lone_sample => (",a", " 50")
    :blank => (",blank", " 2")
    :dim_repeats => (",a,a", " 10 10")
    :bright_repeats => (",a,a", " 90 90")
    :high_control => (",blank,high control", " 2 50")
  }

  planned = "-{",-".repeat(is_filled.size)}{labels}"
  measured = "2{is_filled.map(each => if each { " 50" } else { " 2" }).join("")}{values}"
  expect failures(planned, measured).is_empty() == not is_filled.has(true)
}

test "a high control has to clear the low control, or else the blanks" {
  expect failures("blank,high control", "5 50") == []
  expect failures("blank,high control", "5 6") == ["high_is_high A2"]
  expect failures("blank,low control,high control", "5 50 50") == ["high_is_high A3"]
}

const five_steps = "s 1:1,s 1:2,s 1:4,s 1:8,s 1:16"

test "a series may level off at its ends" {
  expect failures(five_steps, each("80 40 20 10 5", "80 82 40 5 5.5")) == []
}

test "a series may not rise, stall or stay flat" {
  expect failures(five_steps, "80 2 20 10 5") == ["step_falls A3"]
  expect failures(five_steps, "80 40 39 10 5") == ["step_falls A3"]
  expect failures(five_steps, "50 50 50 50 50") == ["run_falls A5"]
  expect failures(five_steps, "50 60 70 80 90")
    == ["step_falls A4", "step_falls A5", "run_falls A5"]
}

test "it doesn't matter which of two samples reads higher" (treated: u16, control: u16) {
  values = "0 {treated} {treated} {control} {control}"
  expect failures("blank,treated,treated,control,control", values) == []
}
