import ./grid

// The mean and cv of some repeats, on a curve where each reading is its own concentration.
fn mean_and_cv(values: Str) -> Text {
  labels = "std 0,std 1000{",a".repeat(values.words().count())}"
  found = Concentrations.of(
    plan.from_grid(grid.from_csv(labels), "std").labels,
    readings.from_grid(readings.split("0 1000 {values}")),
  )

  found.cells(2)[1..3].join(",")
}

expect mean_and_cv("NA 90 100 110") == "100,10.0"
expect mean_and_cv("7 7") == "7,0.0"
expect mean_and_cv("0 0 0 8") == "2,200.0"
expect mean_and_cv(each("NA NA", "5 6 OVER", "5 6 1001", "5 6 -1")) == ","

test "a cv needs two concentrations and a mean above zero" {
  expect mean_and_cv("7 NA") == "7,"
  expect mean_and_cv("0 0") == "0,"
}

test "nothing is rounded before it's printed" {
  expect mean_and_cv("1.0004 1.0004 1.0014") == "1.001,0.1"
  expect mean_and_cv("1.00049 1.00051") == "1.001,0.0"
  expect mean_and_cv("98.75 100 101.25") == "100,1.3"
}
