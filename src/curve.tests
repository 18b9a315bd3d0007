import ./parsing { parse_plan, parse_readings }

fn measure(values: Str) -> List<Reading> { parse_readings(values) }

fn curve_of(amounts: Str, values: Str) -> Curve {
  labels = amounts.words().map(amount => "std {amount}").join(",")
  Curve.of(parse_plan(labels, "std").labels, measure(values))
}

fn Curve.read_off(self, values: Str, dilution: F64 = 1.0) -> List<Text> {
  measure(values).map(reading => match @estimate(reading, Fraction.decimal(dilution)) {
    :concentration(amount) => amount.rounded_text()
    :note(note) => "{note.text}"
  })
}

test "a reading follows the line between its neighbors, and is multiplied by its dilution" {
  rising = curve_of("10 0 100", "0.5 -0.5 2.0")
  expect rising.read_off("-0.5 0 0.5 1.0 2.0") == ["0", "5", "10", "40", "100"]
  expect rising.read_off("0.5 1.0", dilution: 2.5) == ["25", "100"]
}

test "the ends of a curve are the exact means of their wells" {
  expect curve_of("1 1.0 2 2 2", "0.100 0.104 0.1 0.7 NA").read_off("0.101999 0.102 0.4 0.400001")
    == ["below curve", "1", "2", "above curve"]
}

test "an amount is left off if it has no number, or a well that's too high" {
  partial = curve_of("8 8 4 2 2 1", "3.9 OVER 2.0 NA <0.1 0.5")
  expect [8.0, 4.0, 2.0, 1.0].filter(amount => partial.point(amount) is none) == [8.0, 2.0]
  expect partial.read_off("1.0 3.0 >4 <0.1") == ["2", "above curve", "above curve", "no reading"]
}

test "one point is no curve, even for a reading that equals it" {
  expect curve_of("10 5", each("OVER 1.0", "NA NA")).read_off("1.0 >4 NA")
    == ["no curve", "no curve", "no reading"]
}

test "a level stretch, a dip or a fall is unclear, but only where it is" {
  expect curve_of("0 10 20 30", "1 2 2 3").read_off("1.5 2 2.5") == ["5", "unclear", "25"]
  expect curve_of("0 10 20 30", "1 3 2 4").read_off("1.5 2 2.5 3 3.5")
    == ["2.5", "unclear", "unclear", "unclear", "27.5"]
  expect curve_of("0 10", "3 1").read_off("0 1 2 3 4")
    == ["below curve", "unclear", "unclear", "unclear", "above curve"]
}

test "the largest and smallest numbers don't overflow" {
  expect curve_of("0 10", "-1.7e308 1.7e308").read_off("5e-324 1e-999999", dilution: 1e308)
    == List.filled(2, "5{"0".repeat(308)}")
}

type Level = Int where -2 <= it <= 9

test "on any curve, concentrations stay within its ends and rise with the reading" (
  levels: [Level; 4],
) {
  drawn = curve_of("1 2 5 50", levels.map(level => "{level}").join(" "))
  var least = Fraction.whole(1)
  for quarters in -12..=40 {
    value = F64(quarters) / 4.0
    :concentration(amount) =
      drawn.estimate(Reading { text: "{value}", value }, Fraction.whole(1)) else continue
    expect 4 * levels[0] <= quarters <= 4 * levels[3]
    expect not amount.is_below(least) and not Fraction.whole(50).is_below(amount)
    least = amount
  }
}
