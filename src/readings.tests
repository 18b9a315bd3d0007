import random
import ./plate { Shape }

fn values(text: Str) -> List<F64?> { from_grid(split(text)).map(reading => reading.value) }

expect values("0.50 -.02 1e3") == [0.5, -0.02, 1000.0]
expect values("0,25;1,234\n2;3") == [0.25, 1.234, 2.0, 3.0]
expect values("987\t1,234\n-1,000,000.5\t2") == [987.0, 1234.0, -1000000.5, 2.0]
expect values("1,0E3;990") == [1000.0, 990.0]
expect values("OVRFLW,,NaN,>4.0,****,1") == [none, none, none, none, none, 1.0]

test "a comma separates readings only where it isn't part of one" {
  expect values("0,50 0,52\n0,04 1") == [0.5, 0.52, 0.04, 1.0]
  expect values("1,500 1,520 40") == [1500.0, 1520.0, 40.0]
  expect split("100,\t100,\t3").cells == ["100", "100", "3"]
}

test "a decimal comma reads as a point does, unless it could mark thousands" (whole: u8) {
  (decimals, exponent) = (each("5", "25", "125", "0625"), each("", "E3", "e12", "E+3", "E-03"))
  if decimals.size == 3 and exponent == "" { return }
  expect values("{whole},{decimals}{exponent};7") == values("{whole}.{decimals}{exponent};7")
}

test "a reading keeps the reader's own digits" {
  expect from_grid(split("0.500 +1E2 Over")).map(reading => reading.text)
    == ["0.500", "+1E2", "Over"]
}

test "a mistyped number is refused by its well" {
  expect values("1,2\n0.1O5,4") fails BadInput { message: `B1 has "0.1O5", which isn't a number` }
  expect values("0,5;1\n8,000.5;2") fails BadInput { .. }
  expect values(each("1e999", "inf")) fails BadInput { .. }
}

fn ignoring_first(text: Str) -> List<Reading> { from_grid(split(text), Set.of([0])) }

test "an ignored well keeps its text, and has no value" {
  text = each("0.213", "-5", "OVER", "NA", "")
  expect ignoring_first("{text};2")
    == [Reading { text, value: none, is_ignored: true }, Reading { text: "2", value: 2.0 }]
  expect ignoring_first("bubble;2") fails BadInput { .. }
}

test "an ignored well's commas neither decide the others' nor have to match them" {
  spoiled = each("7", "0,25", "1,000", "1,000,000.5")
  expect ignoring_first("{spoiled};1,234")[1].value == 1234.0
  expect ignoring_first("{spoiled};1,234;0,5")[1].value == 1.234
}

type Side = Int where 2 <= it <= 26

table Separator | text: Str {
  comma         | ","
  padded_comma  | " , "
  tabbed_comma  | ",\t"
  semicolon     | ";"
  tab           | "\t"
  spaces        | "  "
}

test "however a plate is written, each well gets its own cell" (
  seed: u64,
  rows: Side,
  columns: Side,
  separator: Separator,
  has_headings: Bool,
) {
  var rng = random.new(seed)
  var forms: List<Str> = ["0.#0", "-.#", "+#E-2", "#0", ">#", "OVRFLW", "****", "-"]
  if separator is :semicolon | :tab | :spaces { forms.push(["0,#", "1,000.#"][rng.below(2)]) }
  if separator is not :spaces { forms.push("") }
  cells =
    List.filled_by(rows * columns, well => forms[rng.below(forms.size)].replace("#", "{well}"))
  var lines = cells.chunks(columns).map(row => copy row)
  if has_headings {
    corner = if separator is :semicolon | :tab { ["", "OD, 600"][rng.below(2)] } else { "" }
    for row in 0..rows { lines[row].insert(0, "{Char(u8(row) + 'A')}") }
    lines.insert(0, List.filled_by(columns + 1, at => if at == 0 { "{corner}" } else { "{at}" }))
  }

  line_end = ["\n", "\r\n", "\r"][rng.below(3)]
  found = split(
    lines.map(line => line.join(separator.text)).join(line_end) + line_end.repeat(rng.below(3))
  )
  expect found.shape == Shape { rows, columns }
  expect from_grid(found).map(reading => reading.text) == cells
}

// The plate's shape and what each well means, or none if the file is refused.
fn meaning(text: Str) -> (Shape, List<(F64?, Bool)>)? {
  cells = split(text) catch _ { return none }
  measured = from_grid(cells) catch _ { return none }
  (cells.shape, measured.map(reading => (reading.value, reading.is_too_high())))
}

// A file's cells and its text. Each > or < is followed by a _, for the test to replace.
fn draw_file(seed: u64, separator: Separator) -> (List<Text>, Text) {
  var rng = random.new(seed)
  numbers: List<Str> = ["60", "4.5", "100,000", "9,000", "0,250", "-1,000.5", "1,5"]
  palette = List.filled_by(3, _ => numbers[rng.below(numbers.size)])
  (rows, columns) = (1 + rng.below(3), 2 + rng.below(3))
  cells = List.filled_by(rows * columns, _ => {
    cell = "{["", "", ">_", "<_"][rng.below(4)]}{palette[rng.below(3)]}"
    if cell.has(',') and separator.text.has(',') { "\"{cell}\"" } else { cell }
  })

  (cells, cells.chunks(columns).map(row => row.join(separator.text)).join("\n"))
}

test "spaces after > or < change nothing but that reading's text" (seed: u64) {
  separator = each(Separator.all)
  if separator is :spaces { return }
  (cells, text) = draw_file(seed, separator)
  for gap in [" ", "   ", "\u{a0}", " \u{202f}"] {
    spaced = text.replace("_", gap)
    expect meaning(spaced) == meaning(text.replace("_", ""))
    expect split(spaced).cells == cells.map(cell => cell.replace("_", gap).replace("\"", ""))
  }
}

test "an = after > or < changes no reading's meaning, whether or not spaces follow" (seed: u64) {
  (_, text) = draw_file(seed, each(Separator.all))
  for gap in ["", " ", "   ", "\u{a0}"] {
    expect meaning(text.replace("_", "={gap}")) == meaning(text.replace("_", gap))
  }
}

test "where spaces separate the cells, > alone is still a reading" {
  expect values("0,5 > 0,25") == [0.5, none, 0.25]
  expect values("0,5 0,75\n> 0,25") == [0.5, 0.75, none, 0.25]
}
