// What the plate reader measured.
import csv
import ./grid { BadInput, Grid }

// `text` is what the reader wrote, and the only form that's ever printed. `value` is for the
// checks, and is none for a well that wasn't read or was out of range.
pub data Reading { text: Text, value: F64? }

const markers: List<Text> = ["", "-", "na", "n/a", "nan", "over", "overflow", "ovrflw", "#sat"]

pub fn split(text: Str) -> Grid { grid.from_rows(written_rows(text)) }

// Unlike labels, numbers hold no spaces, so spaces may separate them too.
pub fn written_rows(text: Str) -> List<List<Text>> {
  if text.has(',') or text.has(';') or text.has('\t') {
    grid.csv_rows(text, csv.guess_separator(text))
  } else {
    grid.word_rows(text)
  }
}

pub fn from_grid(cells: Grid) -> List<Reading> {
  claim if succeeds { result.size == cells.cells.size }
  claim if succeeds {
    every well in 0..result.size { result[well].text == cells.cells[well] }
  }

  // One file has one convention, so a single 0,25 makes 1,234 a decimal too.
  groups_thousands = cells.cells.all(cell => not cell.has(',') or has_thousands_commas(cell))
  comma = if groups_thousands { "" } else { "." }
  var readings = List<Reading>()
  for well, text in cells.cells {
    value = text.replace(",", comma).to_float()
    if value is none and not is_marker(text) {
      fail BadInput {
        message: "{cells.shape.well_name(well)} has \"{text}\", which isn't a number",
      }
    }

    readings.push(Reading { text, value })
  }

  readings
}

fn has_thousands_commas(cell: Str) -> Bool {
  (whole, _) = cell.trim_chars(signs).cut('.')
  (lead, some(rest)) = whole.cut(',') else return false
  1 <= lead.size <= 3
    and not lead.starts_with("0")
    and rest.split(',').all(group => group.size == 3)
}

const signs = ascii_set("+-<>")

// Whether this is something that readers write in place of a number, such as OVRFLW, >4.0 or ****.
fn is_marker(cell: Str) -> Bool {
  markers.has(cell.lower_ascii())
    or cell.starts_with(">")
    or cell.starts_with("<")
    or cell.bytes.all(byte => byte == '*')
}
