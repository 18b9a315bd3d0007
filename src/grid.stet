// Splits a file into one cell for each well. The plan and the readings are both written this way.
import csv
import unicode
import ./plate { Shape, row_name }

// The cells are in reading order, without any headings or the spaces around them.
pub data Grid { shape: Shape, cells: List<Text> }

// What's wrong with an input, in words for the student.
pub data BadInput { message: Text }

// Reads cells that are separated by commas, semicolons or tabs.
pub fn from_csv(text: Str) -> Grid {
  separator = csv.guess_separator(text)
  leniency = csv.Leniency { trim_around_quotes: true, allow_lone_cr: true }
  rows = csv.rows(csv.repair(text, separator, leniency), separator) catch e {
    fail BadInput { message: "{e}" }
  }

  from_rows(rows.map(row => row.map(cell => "{unicode.trim(cell)}")))
}

// Reads cells that are lined up with spaces.
pub fn from_words(text: Str) -> Grid {
  plain = text.trim_prefix("\u{feff}").replace("\r", "\n")
  lines = plain.lines().filter(line => not line.is_blank())
  from_rows(lines.map(line => line.words().map(word => "{word}")))
}

fn from_rows(written: [List<Text>]) -> Grid {
  rows = without_headings(written) else copy written
  first = rows.first() else fail BadInput { message: "there are no wells in it" }
  for index, row in rows {
    if row.size != first.size {
      cells = row.size.with_noun("cell", "cells")
      fail BadInput { message: "row {row_name(index)} has {cells}, but row A has {first.size}" }
    }
  }

  Grid { shape: Shape { rows: rows.size, columns: first.size }, cells: rows.flat_map(row => row) }
}

// Headings count only if both the column numbers and the row letters are there, since either alone
// could be the names of samples. The corner may hold anything, or be left out.
fn without_headings(rows: [List<Text>]) -> List<List<Text>>? {
  if rows.size < 2 or rows[1].size < 2 { return none }
  columns = rows[1].size - 1
  if not (columns <= rows[0].size <= columns + 1) { return none }
  if not counts_from_one(rows[0].last_items(columns)) { return none }
  for index, row in rows[1..] {
    if not row[0].equals_no_case_ascii(row_name(index)) { return none }
  }

  rows[1..].map(row => copy row[1..])
}

fn counts_from_one(cells: [Text]) -> Bool {
  every index in 0..cells.size { cells[index].to_int() == index + 1 }
}

// Fails unless each cell of one grid is the same well as that cell of the other.
pub fn require_aligned(plan: Grid, readings: Grid) {
  if plan.shape != readings.shape {
    planned = plan.shape.describe()
    fail BadInput {
      message: "the plan has {planned}, but the readings have {readings.shape.describe()}",
    }
  }

  // Read as wells, these would put every other row one letter too low.
  if plan.starts_with_numbering() and readings.starts_with_numbering() {
    fail BadInput { message: "both files have column numbers, so they need row letters too" }
  }
}

fn Grid.starts_with_numbering(self) -> Bool { counts_from_one(@cells[..@shape.columns]) }
