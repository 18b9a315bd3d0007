// What the plate reader measured.
import ./grid { BadInput, Grid }
import ./plate { Well }

// `text` is what the reader wrote, and the only form that's ever printed. `value` is for the
// checks, and is none for a well that wasn't read, was out of range or is ignored.
pub data Reading { text: Text, value: F64?, is_ignored: Bool = false }
  where value is none or not is_ignored

const unread_markers: List<Text> = ["", "-", "na", "n/a", "nan"]
const overflow_markers: List<Text> = ["over", "overflow", "ovrflw", "#sat"]

pub fn Reading.is_too_high(self) -> Bool { @value is none and is_overflow(@text) }

fn is_overflow(cell: Str) -> Bool {
  overflow_markers.any(marker => cell.equals_no_case_ascii(marker)) or cell.starts_with(">")
}

pub fn split(text: Str) -> Grid { grid.from_text(text, written_rows(text)) }

// Unlike labels, numbers hold no spaces, so spaces may separate them too.
pub fn written_rows(text: Str) -> List<List<Text>> {
  // The first line may start with a corner that holds anything, so the others decide.
  lines = text.replace("\r", "\n").lines().filter(line => not line.is_empty()).map(line => "{line}")
  body = lines.last_items(max(lines.size - 1, 1))
  if body.any(line => line.has(';')) {
    grid.csv_rows(text, ';')
  } else if body.any(line => line.has('\t'))
      and not body.any(line => grid.is_padded_with_tabs(line)) {
    grid.csv_rows(text, '\t')
  } else if text.has(',') and not is_lined_up(lines, body) {
    grid.csv_rows(text, ',')
  } else {
    grid.word_rows(text)
  }
}

// A space after > or < may be inside a reading, so some other space has to separate two cells.
fn is_lined_up(lines: [Text], body: [Text]) -> Bool {
  body.all(line => is_spaced(line)) and lines.any(line => is_spaced(closed_up(line)))
}

// Whether the line has several words or none, and any commas are inside its numbers.
fn is_spaced(line: Str) -> Bool {
  line.words().count() != 1 and every at in 0..line.size {
    line[at] != ','
      or (0 < at < line.size - 1 and line[at - 1].is_digit() and line[at + 1].is_digit())
  }
}

// Leaves out any = and spaces after each > or <, so that "> 4" and ">= 4" are judged as ">4" is.
fn closed_up(text: Str) -> Text {
  var closed = ""
  for char in text.chars {
    if (char == '=' or char.is_space()) and closed.bytes.last() is some('>' | '<') { continue }
    closed.push_char(char)
  }

  closed
}

pub fn from_grid(cells: Grid, ignored: Set<Well> = Set()) -> List<Reading> {
  claim if succeeds { result.size == cells.cells.size }
  claim if succeeds {
    every well in 0..result.size { result[well].text == cells.cells[well] }
  }

  claim if succeeds {
    every well, reading in result { reading.is_ignored == ignored.has(well) }
  }

  claim if succeeds {
    every well, reading in result {
      parse(cells.cells[well], groups_thousands(cells, ignored), ignored.has(well)) is some(parsed)
        and identical(reading, parsed)
    }
  }

  has_thousands = groups_thousands(cells, ignored)
  var readings = List<Reading>()
  for well, text in cells.cells {
    reading = parse(text, has_thousands, ignored.has(well)) else fail BadInput {
      message: "{cells.shape.well_name(well)} has \"{text}\", which isn't a number",
    }

    readings.push(reading)
  }

  readings
}

// One file has one convention, so a single 0,25 makes 1,234 a decimal too. An ignored well has no
// say in it, or its number could change the others'.
fn groups_thousands(cells: Grid, ignored: Set<Well>) -> Bool {
  every well, cell in cells.cells {
    ignored.has(well) or not cell.has(',') or has_thousands_commas(cell)
  }
}

// An ignored well's commas needn't follow the file's convention.
fn parse(text: Str, has_thousands: Bool, is_ignored: Bool) -> Reading? {
  comma = if has_thousands { "" } else { "." }
  value = if is_ignored { none } else { text.replace(",", comma).to_float() }
  has_number = if is_ignored { is_number(text) } else { value is not none }
  if has_number or is_marker(text) { Reading { text, value, is_ignored } } else { none }
}

// Whether this is a number, with any commas marking either thousands or decimals.
pub fn is_number(text: Str) -> Bool {
  text.replace(",", if has_thousands_commas(text) { "" } else { "." }).to_float() is not none
}

fn has_thousands_commas(cell: Str) -> Bool {
  closed = closed_up(cell)
  (whole, _) = closed.trim_chars(signs).cut('.')
  (lead, some(rest)) = whole.cut(',') else return false
  1 <= lead.size <= 3
    and not lead.starts_with("0")
    and rest.split(',').all(group => group.size == 3 and group.bytes.all(byte => byte.is_digit()))
}

const signs = ascii_set("+-<>")

// Whether this is something that readers write in place of a number, such as OVRFLW, >4.0 or ****.
fn is_marker(cell: Str) -> Bool {
  unread_markers.has(cell.lower_ascii())
    or is_overflow(cell)
    or cell.starts_with("<")
    or cell.bytes.all(byte => byte == '*')
}

// They're the same, or both are ignored and either both or neither are too high.
pub spec fn Reading.counts_as(self, other: Reading) -> Bool {
  identical(self, other)
    or (@is_ignored and other.is_ignored and @is_too_high() == other.is_too_high())
}

pub spec fn differ_only_where_ignored(one: [Reading], other: [Reading]) -> Bool {
  one.size == other.size and every well in 0..one.size { one[well].counts_as(other[well]) }
}

// What's written in the ignored wells never changes how another well is read.
pub proof fn ignored_cells_change_no_other(hoped: Grid, feared: Grid, ignored: Set<Well>) {
  require hoped.cells.size == feared.cells.size
  require every well, cell in hoped.cells { ignored.has(well) or cell == feared.cells[well] }

  claim if from_grid(hoped, ignored) returns one and from_grid(feared, ignored) returns other {
    every well in 0..one.size { ignored.has(well) or identical(one[well], other[well]) }
  }
}
