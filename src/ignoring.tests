const small = Shape { rows: 2, columns: 3 }

expect wells(small, []).is_empty()
expect wells(small, ["b1", "A3", "B1"]).keys().sorted() == [2, 3]

test "the first name that isn't a well is refused, as it was typed" {
  name = each("b02", "B2,B3", "C1", "A4", "A0", "A+1", " A1", "A1 ", "1A", "A", "1", "")
  expect wells(small, ["A1", name, "Z9"]) fails UnknownWell { name }
}

test "a row past Z has two letters, in either case" {
  found = wells(Shape { rows: 32, columns: 48 }, [each("AF48", "af48", "Af48")])
  expect found.keys() == [1535]
}
