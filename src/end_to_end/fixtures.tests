// The plates and helpers that the tests in this folder share.

pub const small_plan = """
  blank,std 1:1,std 1:2,std 1:4,std 1:8,-
  blank,std 1:1,std 1:2,std 1:4,std 1:8,-
  high control,leaf,leaf,root,stem,-
  """

pub const as_planned = """
  0.040 1.60 0.82 0.43 0.24 0.038
  0.042 1.64 0.85 0.44 0.23 0.039
  2.000 0.60 0.62 1.10 0.33 0.037
  """

pub const rotated = """
  0.037 0.33 1.10 0.62 0.60 2.000
  0.039 0.23 0.44 0.85 1.64 0.042
  0.038 0.24 0.43 0.82 1.60 0.040
  """

pub const too_high: List<Text> = [
  "OVER", "Overflow", "OVRFLW", "ovrflw", "#SAT", "#sat", ">4.0", ">",
]

pub const not_read: List<Text> = ["", "-", "NA", "n/a", "NaN", "****", "<0.01"]

// What a well of a generated plate holds, and what it reads if nothing goes wrong.
pub table Content | label: Str     | alias: Str     | reading: Str {
  nothing         | "empty"        | "empty"        | "0.040"
  blank           | "blank"        | "blank"        | "0.05"
  low             | "low control"  | "low control"  | "0.10"
  high            | "high control" | "high control" | "+2.0"
  treated         | "treated"      | "control"      | "1.2"
  control         | "control"      | "treated"      | "7e-1"
  neat            | "s 1:1"        | "s 1:1"        | "1.6"
  half            | "s 1:2"        | "s 1:2"        | "0.8"
  quarter         | "s 1:4"        | "s 1:4"        | "0.4"
  eighth          | "s 1:8"        | "s 1:8"        | "0.2"
  bright          | "bright"       | "dim"          | "OVRFLW"
}

pub type Width = Int where 2 <= it <= 4

pub fn grid_file(cells: [Str], width: Width) -> Text {
  cells.chunks(width).map(row => row.join(",")).join("\n")
}

// The label that a row of the table gives its well.
pub fn label_in(row: [Text]) -> Text {
  if row[3] == "" { row[2] } else if row[4] == "" { row[3] } else { "{row[3]} 1:{row[4]}" }
}

pub fn repeated(option: Str, values: [Text]) -> Text {
  values.map(value => " {option} {value}").join("")
}
