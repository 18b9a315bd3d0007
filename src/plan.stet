// What the student meant to put in each well.
import unicode
import ./grid { BadInput }
import ./plate { Shape, Well }
import ./readings

pub type Label =
  | empty
  | blank
  | low_control
  | high_control
  | sample(name: Text)
  | dilution(series: Text, factor: F64)  // One part in `factor`, so a larger factor is weaker.
  | standard(Standard)

// A known amount, such as "std 500 pg/mL". `text` is the whole label, as the plan spells it.
pub data Standard { series: Text, amount: F64, unit: Text?, text: Text }

pub data Plan { shape: Shape, labels: List<Label> }

pub fn Plan.standards(self) -> List<Standard> {
  @labels.filter_map(label => if label is :standard(standard) { standard } else { none })
}

// Each of the standards' amounts once, from the smallest to the largest.
pub fn Plan.amounts(self) -> List<F64> {
  var amounts = @standards().map(standard => standard.amount).sorted_by(amount => amount)
  amounts.dedup()
  amounts
}

pub fn Label.text(self) -> Text {
  match self {
    :empty => "empty"
    :blank => "blank"
    :low_control => "low control"
    :high_control => "high control"
    :sample(name) => name
    :dilution(series, factor) => "{series} 1:{factor}"
    :standard(standard) => standard.text
  }
}

// Wells with the same key are repeats. It's their text, but with one spelling for each amount.
pub fn Label.key(self) -> Text {
  if self is :standard(standard) { "{standard.series} {standard.amount}" } else { @text() }
}

pub fn from_grid(cells: grid.Grid, standard_name: Text? = none) -> Plan {
  series = standard_name.map(name => single_spaced(name))
  labels = List.filled_by(cells.cells.size, well => match series {
    some(name) => read_label_or_standard(cells, well, name)
    none => read_label(cells, well)
  })

  planned = Plan { shape: cells.shape, labels }
  if series is some(name) {
    require_one_unit(planned, cells)
    require_two_amounts(planned, name)
  }

  planned
}

fn read_label(cells: grid.Grid, well: Well) -> Label {
  parse_label(cells.cells[well])
    else fail bad_label(cells, well, `a dilution is a name and a ratio, as in "std 1:8"`)
}

// Reads a well of a plan whose standards are called `series`.
fn read_label_or_standard(cells: grid.Grid, well: Well, series: Str) -> Label {
  if starts_as_standard(cells.cells[well], series) {
    return :standard(read_standard(cells, well, series))
  }

  label = read_label(cells, well)
  if label is :sample(name) and hides_dilution_from_curve(name) {
    fail bad_label(cells, well, `a dilution is a name and a ratio, as in "serum 1:100"`)
  }

  label
}

fn read_standard(cells: grid.Grid, well: Well, series: Str) -> Standard {
  parse_standard(cells.cells[well], series) else {
    form = "a name, an amount and perhaps a unit, as in \"{series} 500 pg/mL\""
    fail bad_label(cells, well, "a standard is {form}")
  }
}

fn bad_label(cells: grid.Grid, well: Well, rule: Str) -> BadInput {
  BadInput { message: "{cells.shape.well_name(well)} has \"{cells.cells[well]}\", but {rule}" }
}

fn require_one_unit(planned: Plan, cells: grid.Grid) {
  standards = planned.standards()
  first = standards.first() else return
  for well, label in planned.labels {
    if label is :standard(standard) and standard.unit != first.unit {
      expected: Text = if first.unit is some(unit) { "is in {unit}" } else { "has no unit" }
      fail bad_label(cells, well, "the first standard {expected}")
    }
  }
}

fn require_two_amounts(planned: Plan, series: Str) {
  if planned.amounts().size < 2 {
    fail BadInput {
      message: "--standard needs two or more amounts, as in \"{series} 10\" and \"{series} 5\"",
    }
  }
}

fn single_spaced(text: Str) -> Text { unicode.words(text).join(" ") }

// Such a label has to be a standard, or a mistyped one would drop off the curve unnoticed.
fn starts_as_standard(cell: Str, series: Str) -> Bool {
  text = single_spaced(cell)
  rest = text.strip_prefix("{series} ") else return false
  rest.char_list() is ['0'..='9' | '.' | '+' | '-' | '−', ..]
}

fn parse_standard(cell: Str, series: Str) -> Standard? {
  // A label that ends in a ratio isn't a sample, so the ratio is never taken for a unit.
  some(:sample(text)) = parse_label(cell) else return none
  (digits, unit) = (try text.strip_prefix("{series} ")).cut(' ')
  if not digits.bytes.all(byte => byte.is_digit() or byte == '.') { return none }
  if unit is some(words) and words.has(' ') { return none }
  Standard { series, amount: try digits.to_float(), unit, text }
}

// Returns none for a mistyped dilution, which would otherwise drop out of its series unnoticed.
fn parse_label(cell: Str) -> Label? {
  name = single_spaced(cell)
  match name.lower_ascii() {
    "" | "-" | "empty" => :empty
    "blank" => :blank
    "low control" => :low_control
    "high control" => :high_control
    else => parse_sample(name)
  }
}

fn parse_sample(name: Str) -> Label? {
  (series, last_word) = name.cut_last(' ')
  digits = (last_word else name).strip_prefix("1:") else {
    return if is_misspaced_dilution(name) { none } else { :sample(name) }
  }

  factor = try digits.to_float()
  if last_word is none or factor < 1.0 { return none }
  :dilution(series, factor)
}

// Whether it ends as a dilution does, however it's spaced. Any plan refuses a sample like that.
// The 1 in a time such as 11:30 doesn't count.
fn is_misspaced_dilution(name: Str) -> Bool {
  (before, some(after)) = name.cut_last(':') else return false
  lead = before.trim_end().strip_suffix("1") else return false
  follows_digit = lead.bytes.last() is some(byte) and byte.is_digit()
  not follows_digit and readings.is_number(after.trim_start())
}

// Whether a single-spaced name has something like 1:100 or 1 / 100 anywhere. Only a plan with
// standards refuses a sample like that, whose concentration wouldn't be multiplied by anything. The
// 1 in ERK1/2 or 11:30 doesn't count.
fn hides_dilution_from_curve(name: Str) -> Bool {
  chars = name.char_list()
  for at, char in chars {
    if char != '1' or (at > 0 and is_letter_digit_or_point(chars[at - 1])) { continue }
    rest = past_space(chars[at + 1..])
    if rest is [':' | '/', ..] and past_space(rest[1..]) is ['0'..='9', ..] { return true }
  }

  false
}

fn past_space(chars: [Char]) -> [Char] {
  if chars is [' ', ..] { chars[1..] } else { chars }
}

fn is_letter_digit_or_point(char: Char) -> Bool {
  unicode.is_letter(char) or unicode.is_digit(char) or char == '.'
}
