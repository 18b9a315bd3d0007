// A plain model of the corrections that don't depend on the plan. It's written from README.md, and
// moves whole rows around. It mustn't share any code with slips.stet.
import ./plate { Shape, Well }

type Rows = List<List<Well?>>

const letters = "A B C D E F G H I J K L M N O P Q R S T U V W X Y Z AA AB AC AD AE AF"

fn line_names(noun: Str, count: Size) -> List<Text> {
  if noun == "column" { return List.filled_by(count, at => "{at + 1}") }
  letters.words().list()[..count].map(letter => "{letter}")
}

// In the order that README.md says they apply in.
pub fn names(shape: Shape) -> List<Text> {
  var all = List<Text>()
  for kind in ["reversed", "swapped", "skipped"] {
    for (noun, count) in [("row", shape.rows), ("column", shape.columns)] {
      lines = line_names(noun, count)
      for at, line in lines {
        if kind != "swapped" {
          all.push("{kind}-{noun}:{line}")
        } else if at > 0 {
          all.push("swapped-{noun}s:{lines[at - 1]}-{line}")
        }
      }
    }
  }

  all += ["mirrored-top-bottom", "mirrored-left-right"]
  if shape.rows == shape.columns { all += ["rotated-left", "rotated-right"] }
  all + ["rotated"]
}

// For each well, the planned well that it holds after these slips, which happen in the order given.
pub fn sources(shape: Shape, slips: [Text]) -> List<Well?> {
  wells: List<Well?> = List.filled_by(shape.rows * shape.columns, well => some(well))
  var rows: Rows = wells.chunks(shape.columns).map(row => copy row)
  for name in slips { rows = slipped(rows, name) }
  rows.flat_map(row => row)
}

fn slipped(rows: Rows, name: Str) -> Rows {
  match name {
    "rotated" => turned_right(turned_right(rows))
    "rotated-right" => turned_right(rows)
    "rotated-left" => turned_right(turned_right(turned_right(rows)))
    "mirrored-top-bottom" => rows.reversed()
    "mirrored-left-right" => rows.map(row => row.reversed())
    _ if name.contains("-row") => with_line_slipped(rows, "row", name)
    else => transposed(with_line_slipped(transposed(rows), "column", name))
  }
}

fn with_line_slipped(take lines: Rows, noun: Str, name: Str) -> Rows {
  (kind, some(which)) = name.cut(':') else panic("{name} names no line")
  at = line_names(noun, lines.size).find(which.cut('-').0) else panic("{name} is off the plate")
  match kind.cut('-').0 {
    "reversed" => lines[at].reverse()
    "swapped" => lines.swap(at, at + 1)
    else => {
      lines.insert(at, List.filled(lines[0].size, none))
      lines.truncate(lines.size - 1)
    }
  }

  lines
}

pub fn turned_right<T: Copy>(rows: [List<T>]) -> List<List<T>> { transposed(rows.reversed()) }

fn transposed<T: Copy>(rows: [List<T>]) -> List<List<T>> {
  List.filled_by(rows[0].size, column => rows.map(row => copy row[column]))
}
