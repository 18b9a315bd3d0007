// The shape of a plate, and the names of its wells.

// A well's position in reading order: A1 is 0, A2 is 1, and so on.
pub type Well = Size

pub data Shape { rows: Size, columns: Size } where rows >= 1 and columns >= 1

pub fn Shape.well_count(self) -> Size { @rows * @columns }

pub fn Shape.well(self, row: Size, column: Size) -> Well { row * @columns + column }

// The wells of each row, from left to right.
pub fn Shape.all_rows(self) -> List<List<Well>> {
  List.filled_by(@rows, row => List.filled_by(@columns, column => @well(row, column)))
}

// The wells of each column, from top to bottom.
pub fn Shape.all_columns(self) -> List<List<Well>> {
  List.filled_by(@columns, column => List.filled_by(@rows, row => @well(row, column)))
}

// Whether two wells share a row or a column.
pub fn Shape.are_in_line(self, one: Well, other: Well) -> Bool {
  one / @columns == other / @columns or one % @columns == other % @columns
}

// The well that's as far past `to` as `to` is past `from`, if it's on the plate.
pub fn Shape.next_in_line(self, from: Well, to: Well) -> Well? {
  row = 2 * (to / @columns) - from / @columns
  column = 2 * (to % @columns) - from % @columns
  if 0 <= row < @rows and 0 <= column < @columns { @well(row, column) } else { none }
}

pub fn Shape.well_name(self, well: Well) -> Text {
  "{row_name(well / @columns)}{well % @columns + 1}"
}

pub fn Shape.describe(self) -> Text {
  "{@rows.with_noun("row", "rows")} by {@columns.with_noun("column", "columns")}"
}

// Rows count from 0. After Z come AA, AB and so on, as on a 1536-well plate.
pub fn row_name(row: Size) -> Text {
  letter = Char(u8(row % 26) + 'A')
  if row < 26 { "{letter}" } else { "{row_name(row / 26 - 1)}{letter}" }
}

expect Shape { rows: 8, columns: 12 }.well_name(0) == "A1"
expect Shape { rows: 8, columns: 12 }.well_name(95) == "H12"
expect Shape { rows: 32, columns: 48 }.well_name(1535) == "AF48"

test "no two wells have the same name" {
  shape = Shape { rows: 750, columns: 12 }
  expect Set.of(List.filled_by(9000, well => shape.well_name(well))).size == 9000
}
