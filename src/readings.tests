fn values(text: Str) -> List<F64?> { from_grid(split(text)).map(reading => reading.value) }

expect values("0.50 -.02 1e3") == [0.5, -0.02, 1000.0]
expect values("0,25;1,234\n2;3") == [0.25, 1.234, 2.0, 3.0]
expect values("987\t1,234\n-1,000,000.5\t2") == [987.0, 1234.0, -1000000.5, 2.0]
expect values("OVRFLW,,NaN,>4.0,****,1") == [none, none, none, none, none, 1.0]

test "a reading keeps the reader's own digits" {
  expect from_grid(split("0.500 +1E2 Over")).map(reading => reading.text)
    == ["0.500", "+1E2", "Over"]
}

test "a mistyped number is refused by its well" {
  expect values("1,2\n0.1O5,4") fails BadInput { message: `B1 has "0.1O5", which isn't a number` }
  expect values(each("1e999", "inf")) fails BadInput { .. }
}
