fn ratio(numerator: Int, denominator: Int) -> Fraction {
  Fraction.whole(numerator).over(Fraction.whole(denominator))
}

expect mean([Fraction.decimal(0.100), Fraction.decimal(0.104)]).equals(Fraction.decimal(0.102))

test "a mean of decimals is exact" (first: i32, rest: List<i32>) {
  thousandths = (rest + [first]).map(count => Int(count))
  found = mean(thousandths.map(count => Fraction.decimal(F64.from_decimal(count, -3))))
  expect found.equals(ratio(thousandths.sum(), 1000 * thousandths.size))
}

test "arithmetic agrees with that of sixths" (halves: i16, thirds: i16) {
  (one, other) = (ratio(halves, 2), ratio(thirds, 3))
  (one_in_sixths, other_in_sixths) = (3 * Int(halves), 2 * Int(thirds))
  expect one.is_below(other) == (one_in_sixths < other_in_sixths)
  expect one.plus(other).equals(ratio(one_in_sixths + other_in_sixths, 6))
  expect one.minus(other).equals(ratio(one_in_sixths - other_in_sixths, 6))
  expect one.times(other).equals(ratio(one_in_sixths * other_in_sixths, 36))
}

test "a number prints with four significant digits" {
  (number, text) = each(
    (-0.0, "0"),
    (100.0, "100"),
    (1000.0, "1000"),
    (49.7992, "49.8"),
    (31428.57, "31430"),
    (1.0005, "1.001"),
    (9.9994, "9.999"),
    (9.9995, "10"),
    (9999.5, "10000"),
    (-0.012345, "-0.01235"),
    (1.23449e-9, "0.000000001234"),
    (1.2345e22, "12350000000000000000000"),
  )

  expect Fraction.decimal(number).rounded_text() == text
}

expect ratio(2, 3).rounded_text() == "0.6667"
expect ratio(100, 99).rounded_text() == "1.01"

test "a root rounds up from exactly a half" (whole: u16) {
  quarters = (2 * Int(whole) + 1).pow(2)
  expect ratio(quarters, 4).rounded_root().to_int() == Int(whole) + 1
  expect ratio(1000 * quarters - 1, 4000).rounded_root().to_int() == Int(whole)
}
