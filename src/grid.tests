fn two_by_two(cells: List<Text>) -> Grid { Grid { shape: Shape { rows: 2, columns: 2 }, cells } }

test "separators, line endings and headings don't change the cells" {
  text = each(
    "a,b\nc,d",
    "a;b\r\nc;d\r\n",
    "a\tb\rc\td\r",
    "\u{feff}a , \"b\"\n\nc,d\n\n",
    ",1,2\nA,a,b\nB,c,d\n",
    "<>\t01\t02\na\ta\tb\nb\tc\td\n",
  )
  expect from_csv(text) == two_by_two(["a", "b", "c", "d"])
}

test "cells may be lined up with spaces" {
  text = each("5  6\n 7 8\n\n", "\u{feff}5 6\r7 8", "   1  2\nA  5  6\nB  7  8\n")
  expect from_rows(word_rows(text)) == two_by_two(["5", "6", "7", "8"])
}

test "letters or numbers alone are cells" {
  expect from_csv("A,x\nB,y") == two_by_two(["A", "x", "B", "y"])
  expect from_csv("1,2\n3,4") == two_by_two(["1", "2", "3", "4"])
}

test "a row of empty cells keeps its place" {
  expect from_csv(each(",\nc,d", "\t\nc\td")) == two_by_two(["", "", "c", "d"])
}

test "a file that isn't a rectangle is refused" {
  expect from_csv("a,b\nc") fails BadInput { message: "row B has 1 cell, but row A has 2" }
  expect from_csv(",1,2\nA,a,b\nB,c") fails BadInput {
    message: "row B has 1 cell, but row A has 2",
  }

  expect from_csv("\n") fails BadInput { message: "there are no wells in it" }
  expect from_csv("a,\"b") fails BadInput { .. }
}
