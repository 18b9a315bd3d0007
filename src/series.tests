import ./grid

fn runs(written: Str) -> List<List<Well>> {
  all(plan.from_grid(grid.from_csv(written))).flat_map(found => found.runs)
}

test "a run is ordered by dilution, wherever its wells are" {
  expect runs("s 1:100,s 1:2\nblank,s 1:10") == [[1, 3, 0]]
}

test "each repeat of a series is a run" {
  expect runs("s 1:1,s 1:2\ns 1:1,s 1:2") == [[0, 1], [2, 3]]
  expect runs("s 1:1,s 1:1\ns 1:2,s 1:2") == [[0, 2], [1, 3]]
  expect runs("s 1:1,s 1:1,s 1:2,s 1:2") == [[0, 2], [1, 3]]
}

test "a short repeat doesn't borrow from a long one" {
  expect runs("s 1:1,s 1:2,-\ns 1:1,s 1:2,s 1:4") == [[0, 1], [3, 4, 5]]
}

test "one dilution isn't a series" { expect runs("s 1:10,s 1:10,t 1:2").is_empty() }
