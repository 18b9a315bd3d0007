// What the student meant to put in each well.
import unicode
import ./grid { BadInput }
import ./plate { Shape }
import ./readings

pub type Label =
  | empty
  | blank
  | low_control
  | high_control
  | sample(name: Text)
  | dilution(series: Text, factor: F64)  // One part in `factor`, so a larger factor is weaker.

pub data Plan { shape: Shape, labels: List<Label> }

// Wells with the same text are repeats.
pub fn Label.text(self) -> Text {
  match self {
    :empty => "empty"
    :blank => "blank"
    :low_control => "low control"
    :high_control => "high control"
    :sample(name) => name
    :dilution(series, factor) => "{series} 1:{factor}"
  }
}

pub fn from_grid(cells: grid.Grid) -> Plan {
  var labels = List<Label>()
  for well, cell in cells.cells {
    label = parse_label(cell) else {
      problem = "{cells.shape.well_name(well)} has \"{cell}\""
      fail BadInput {
        message: "{problem}, but a dilution is a name and a ratio, as in \"std 1:8\"",
      }
    }

    labels.push(label)
  }

  Plan { shape: cells.shape, labels }
}

// Returns none for a mistyped dilution, which would otherwise drop out of its series unnoticed.
fn parse_label(cell: Str) -> Label? {
  name = unicode.words(cell).join(" ")
  match name.lower_ascii() {
    "" | "-" | "empty" => :empty
    "blank" => :blank
    "low control" => :low_control
    "high control" => :high_control
    else => parse_sample(name)
  }
}

fn parse_sample(name: Str) -> Label? {
  (series, last_word) = name.cut_last(' ')
  digits = (last_word else name).strip_prefix("1:") else {
    return if ends_in_ratio(name) { none } else { :sample(name) }
  }

  factor = try digits.to_float()
  if last_word is none or factor < 1.0 { return none }
  :dilution(series, factor)
}

// Whether it ends as a dilution does, however it's spaced. The 1 in a time such as 11:30 doesn't
// count.
fn ends_in_ratio(name: Str) -> Bool {
  (before, some(after)) = name.cut_last(':') else return false
  lead = before.trim_end().strip_suffix("1") else return false
  follows_digit = lead.bytes.last() is some(byte) and byte.is_digit()
  not follows_digit and readings.is_number(after.trim_start())
}
