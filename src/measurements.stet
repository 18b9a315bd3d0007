// The labeled table, which has one row for each well.
import csv
import system
import ./concentrations { Concentrations }
import ./layout { Layout }
import ./plan { Label, Plan }
import ./plate { Shape, Well }
import ./readings { Reading }
import ./slips { Slip }

pub data Measurement { well: Well, reading: Text, label: Label, planned: Label }

// This isn't given the suspected slips, so no amount of evidence can relabel a well.
pub fn pair(planned: Plan, measured: [Reading], accepted: [Slip]) -> List<Measurement> {
  require measured.size == planned.labels.size

  // Every well appears once, with its own reading.
  claim result.size == measured.size
  claim every well in 0..measured.size {
    result[well].well == well
      and result[well].reading == measured[well].text
      and identical(result[well].planned, planned.labels[well])
  }

  // A well keeps its planned label unless an accepted correction reaches it.
  claim every well in 0..measured.size {
    if every slip in accepted { slip.moves.leaves_alone(well) } {
      identical(result[well].label, planned.labels[well])
    }
  }

  // The labels all come from one layout, so none is handed out twice.
  claim if Layout.after(measured.size, accepted.map(slip => slip.moves)) returns corrected {
    every well in 0..measured.size {
      identical(result[well].label, corrected.label(planned, well))
    }
  }

  layout = Layout.after(measured.size, accepted.map(slip => slip.moves))
  List.filled_by(measured.size, well => Measurement {
    well,
    reading: measured[well].text,
    label: layout.label(planned, well),
    planned: planned.labels[well],
  })
}

// Goes by the table's labels. Returns none if the plan has no standards.
pub fn quantify(rows: [Measurement], measured: [Reading]) -> Concentrations? {
  claim (result is none) == every row in rows { row.planned is not :standard(_) }
  claim if result is some(found) {
    identical(found, Concentrations.of(rows.map(row => row.label), measured))
  }

  if rows.all(row => row.planned is not :standard(_)) { return none }
  Concentrations.of(rows.map(row => row.label), measured)
}

pub fn to_csv(shape: Shape, rows: [Measurement], quantified: Concentrations?) -> Text {
  // A CSV reader finds the headings and then one line for each row, whatever is in the cells.
  claim csv.is_table(result, ',', system.no_limit)
  claim csv.table_of(result, ',').size == rows.size + 1
  claim every at, row in rows {
    is_line_for(csv.table_of(result, ',')[at + 1], shape, row, quantified)
  }

  write_table(table_cells(shape, rows, quantified))
}

pub spec fn is_line_for(
  line: [List<u8>],
  shape: Shape,
  row: Measurement,
  quantified: Concentrations?,
) -> Bool {
  line.size == (if quantified is none { 6 } else { 10 })
    and line[0] == shape.well_name(row.well)
    and line[1] == row.reading
    and (every at in 0..3 { line[at + 2] == label_cells(row.label)[at] })
    and line[5] == row.planned.text()
    and if quantified is some(found) {
      every at in 0..4 { line[at + 6] == found.cells(row.well)[at] }
    }
}

const headings: List<Text> = ["well", "reading", "kind", "sample", "dilution", "planned"]
const concentration_headings: List<Text> = ["concentration", "mean", "cv", "note"]

fn table_cells(shape: Shape, rows: [Measurement], quantified: Concentrations?) -> List<List<Text>> {
  List.filled_by(rows.size + 1, at => if at == 0 {
    if quantified is none { headings } else { headings + concentration_headings }
  } else {
    row_cells(shape, rows[at - 1], quantified)
  })
}

fn row_cells(shape: Shape, row: Measurement, quantified: Concentrations?) -> List<Text> {
  [kind, sample, dilution] = label_cells(row.label)
  cells: List<Text> = [
    shape.well_name(row.well),
    row.reading,
    kind,
    sample,
    dilution,
    row.planned.text(),
  ]
  if quantified is some(found) { cells + found.cells(row.well) } else { cells }
}

fn write_table(lines: [List<Text>]) -> Text {
  proved require every line in lines { line.size >= 6 }

  claim csv.is_table(result, ',', system.no_limit)
  claim csv.table_of(result, ',').size == lines.size
  claim every at, line in lines {
    csv.table_of(result, ',')[at].size == line.size
      and every column in 0..line.size { csv.table_of(result, ',')[at][column] == line[column] }
  }

  // A writer for people would put a ' before some readings, and so change them.
  var out = csv.Writer.for_programs(',', line_ending: :lf)
  for at, line in lines {
    // What's written so far reads back as the lines before this one.
    invariant csv.is_written_table(out.pending_text(), lines[..at], ',', false)

    spec before = out.pending_text()
    out.write_row(line)
    proof csv.written_table_grows(out.pending_text(), before, lines, at, out)
  }

  proof csv.written_table_reads_back(out.pending_text(), lines, ',', false)
  out.take_text()
}

// The kind, sample and dilution columns.
fn label_cells(label: Label) -> [Text; 3] {
  match label {
    :empty | :blank => [label.text(), "", ""]
    :low_control | :high_control => ["control", label.text(), ""]
    :sample(name) => ["sample", name, ""]
    :dilution(series, factor) => ["series", series, "{factor}"]
    :standard(standard) => ["standard", standard.text, ""]
  }
}
