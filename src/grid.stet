// Splits a file into one cell for each well. The plan and the readings are both written this way.
import csv
import unicode
import ./plate { Shape, Well, row_name }

// The cells are in reading order, without any headings or the spaces around them.
pub data Grid { shape: Shape, cells: List<Text> }

// What's wrong with an input, in words for the student.
pub data BadInput { message: Text }

const separators: List<csv.Separator> = [',', ';', '\t']

// Reads cells that are separated by commas, semicolons or tabs. A label may hold a comma or a
// semicolon too, so the plate's `expected` shape decides between those.
pub fn from_csv(text: Str, expected: Shape? = none) -> Grid {
  if not is_padded_with_tabs(text) and split_at(text, '\t') is some(cells) { return cells }
  readable = [split_at(text, ','), split_at(text, ';')].filter_map(cells => cells)
  match readable.filter(cells => cells.shape == expected) {
    [only] => return only
    [] => if readable.first() is some(misfit) { return misfit }
    else => fail BadInput {
      message: "it could be split at its commas or its semicolons, so add column numbers and row letters",
    }
  }

  // It has just one column, or else this says what's wrong with it.
  commonest = separators.max_by(mark => text.bytes.count(byte => byte == mark))
  from_text(text, csv_rows(text, commonest else panic("there are three")))
}

// Whether tabs only line up the cells, after the real separator.
pub fn is_padded_with_tabs(text: Str) -> Bool { text.contains(",\t") or text.contains(";\t") }

// Returns none unless this separator splits the rows, and makes a grid of them.
fn split_at(text: Str, separator: csv.Separator) -> Grid? {
  rows = csv_rows(text, separator) catch _ { return none }
  if rows.all(row => row.size == 1) { return none }
  from_rows(rows) catch _ { return none }
}

pub fn csv_rows(text: Str, separator: csv.Separator) -> List<List<Text>> {
  // These are the CSV's own cells, less the spaces around them.
  claim if succeeds and csv.rows(strict_csv(text, separator), separator) returns raw {
    result.size == raw.size and every at, row in result {
      row.size == raw[at].size
        and every column, cell in row { cell == unicode.trim(raw[at][column]) }
    }
  }

  rows = csv.rows(strict_csv(text, separator), separator) catch e {
    fail BadInput { message: "{e}" }
  }

  rows.map(row => row.map(cell => "{unicode.trim(cell)}"))
}

fn strict_csv(text: Str, separator: csv.Separator) -> Text {
  leniency = csv.Leniency { trim_around_quotes: true, allow_lone_cr: true }
  csv.repair(text, separator, leniency)
}

// Reads cells that are lined up with spaces.
pub fn word_rows(text: Str) -> List<List<Text>> {
  plain = text.trim_prefix("\u{feff}").replace("\r", "\n")
  lines = plain.lines().filter(line => not line.is_blank())
  lines.map(line => line.words().map(word => "{word}"))
}

// The first row counts the columns, and each of the others starts with its letter.
pub spec fn has_headings(rows: [List<Text>]) -> Bool {
  if rows.size < 2 or rows[1].size < 2 { return false }
  columns = rows[1].size - 1
  columns <= rows[0].size <= columns + 1
    and (every at in 0..columns { rows[0][rows[0].size - columns + at].to_int() == at + 1 })
    and every at in 1..rows.size { starts_with_letter(rows[at], at - 1) }
}

// Whether the grid has every written cell but the headings, each in its own row and column.
pub spec fn Grid.is_read_from(self, written: [List<Text>]) -> Bool {
  margin = if has_headings(written) { 1 } else { 0 }
  columns = @shape.columns
  written.size == @shape.rows + margin
    and @cells.size == @shape.rows * columns
    and (every row in margin..written.size { written[row].size == columns + margin })
    and every well, cell in @cells {
      cell == written[well / columns + margin][well % columns + margin]
    }
}

// Takes the rows that were `written` in `text`, which leave out its blank lines. In a plate of one
// column such a line may be a well, and skipping it would move up all that follow.
pub fn from_text(text: Str, written: [List<Text>]) -> Grid {
  claim if succeeds { result.is_read_from(written) }

  if not written.is_empty() and written.all(row => row.size == 1) {
    plain = if text.has('\n') { "{text}" } else { text.replace("\r", "\n") }
    if plain.trim_end().lines().find_where(line => line.is_blank()) is some(at) {
      fail BadInput {
        message: "line {at + 1} is blank, so write - if it's a well, or else remove it",
      }
    }
  }

  from_rows(written)
}

fn from_rows(written: [List<Text>]) -> Grid {
  claim if succeeds { result.is_read_from(written) }

  rows = without_headings(written) else copy written
  first = rows.first() else fail BadInput { message: "there are no wells in it" }
  for index, row in rows {
    if row.size != first.size {
      cells = row.size.with_noun("cell", "cells")
      fail BadInput { message: "row {row_name(index)} has {cells}, but row A has {first.size}" }
    }
  }

  shape = Shape { rows: rows.size, columns: first.size }
  cells =
    List.filled_by(shape.well_count(), well => copy rows[well / first.size][well % first.size])
  Grid { shape, cells }
}

// Headings count only if both the column numbers and the row letters are there, since either alone
// could be the names of samples. The corner may hold anything, or be left out.
fn without_headings(rows: [List<Text>]) -> List<List<Text>>? {
  claim (result is not none) == has_headings(rows)
  claim if result is some(body) {
    body.size == rows.size - 1
      and every at, row in body { rows[at + 1].size >= 1 and row == rows[at + 1][1..] }
  }

  if rows.size < 2 or rows[1].size < 2 { return none }
  columns = rows[1].size - 1
  if not (columns <= rows[0].size <= columns + 1) { return none }
  if not counts_from_one(rows[0].last_items(columns)) { return none }
  for index, row in rows[1..] {
    if not starts_with_letter(row, index) { return none }
  }

  rows[1..].map(row => copy row[1..])
}

fn starts_with_letter(row: [Text], index: Size) -> Bool {
  row.size > 0 and row[0].equals_no_case_ascii(row_name(index))
}

fn counts_from_one(cells: [Text]) -> Bool {
  every index in 0..cells.size { cells[index].to_int() == index + 1 }
}

// Fails unless each cell of one grid is the same well as that cell of the other.
pub fn require_aligned(plan: Grid, readings: Grid, ignored: Set<Well> = Set()) {
  if plan.shape != readings.shape {
    planned = plan.shape.describe()
    fail BadInput {
      message: "the plan has {planned}, but the readings have {readings.shape.describe()}",
    }
  }

  // Read as wells, these would put every other row one letter too low.
  if plan.starts_with_numbering() and readings.starts_with_numbering(ignored) {
    fail BadInput { message: "both files have column numbers, so they need row letters too" }
  }
}

// Goes by the other wells, since an ignored one's number mustn't decide whether a plate is refused.
fn Grid.starts_with_numbering(self, ignored: Set<Well> = Set()) -> Bool {
  heeded = @shape.all_rows()[0].filter(well => not ignored.has(well))
  not heeded.is_empty() and heeded.all(well => @cells[well].to_int() == well + 1)
}
