import ./parsing { parse_plan }

fn copies(written: Str) -> List<List<Well>> {
  all(parse_plan(written)).flat_map(found => found.copies)
}

test "a copy is ordered by dilution, wherever its wells are" {
  expect copies("s 1:100,s 1:2\nblank,s 1:10") == [[1, 3, 0]]
}

test "each repeat of a series is a copy" {
  expect copies("s 1:1,s 1:2\ns 1:1,s 1:2") == [[0, 1], [2, 3]]
  expect copies("s 1:1,s 1:1\ns 1:2,s 1:2") == [[0, 2], [1, 3]]
  expect copies("s 1:1,s 1:1,s 1:2,s 1:2") == [[0, 3], [1, 2]]
  expect copies("s 1:1,s 1:1,s 1:2,s 1:2,s 1:4,s 1:4") == [[0, 2, 4], [1, 3, 5]]
}

test "of copies that would share a well, a row goes before a column, and then the first" {
  expect copies("s 1:1,s 1:2,s 1:4\ns 1:2,-,-\ns 1:4,-,-") == [[0, 1, 2], [3, 6]]
  expect copies("s 1:4,s 1:2,s 1:1,s 1:2,s 1:4") == [[2, 1, 0], [3, 4]]
  expect copies("s 1:4,-,s 1:1\ns 1:2,-,s 1:2\ns 1:1,s 1:2,s 1:4") == [[3, 0], [2, 5], [6, 7, 8]]
}

test "a short repeat doesn't borrow from a long one" {
  expect copies("s 1:1,s 1:2,-\ns 1:1,s 1:2,s 1:4") == [[0, 1], [3, 4, 5]]
}

test "one dilution isn't a series" { expect copies("s 1:10,s 1:10,t 1:2").is_empty() }
