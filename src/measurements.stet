// The labeled table, which has one row for each well.
import csv
import ./layout { Layout }
import ./plan { Label, Plan }
import ./plate { Shape, Well }
import ./readings { Reading }
import ./slips { Slip }

pub data Measurement { well: Well, reading: Text, label: Label, planned: Label }

// This isn't given the suspected slips, so no amount of evidence can relabel a well.
pub fn pair(planned: Plan, measured: [Reading], accepted: [Slip]) -> List<Measurement> {
  require measured.size == planned.labels.size

  // Every well appears once, with its own reading.
  claim result.size == measured.size
  claim every well in 0..measured.size {
    result[well].well == well
      and result[well].reading == measured[well].text
      and identical(result[well].planned, planned.labels[well])
  }

  // A well keeps its planned label unless an accepted correction reaches it.
  claim every well in 0..measured.size {
    if every slip in accepted { slip.moves.leaves_alone(well) } {
      identical(result[well].label, planned.labels[well])
    }
  }

  // The labels all come from one layout, so none is handed out twice.
  claim if Layout.after(measured.size, accepted.map(slip => slip.moves)) returns corrected {
    every well in 0..measured.size {
      identical(result[well].label, corrected.label(planned, well))
    }
  }

  layout = Layout.after(measured.size, accepted.map(slip => slip.moves))
  List.filled_by(measured.size, well => Measurement {
    well,
    reading: measured[well].text,
    label: layout.label(planned, well),
    planned: planned.labels[well],
  })
}

pub fn to_csv(shape: Shape, rows: [Measurement]) -> Text {
  // A writer for people would put a ' before some readings, and so change them.
  var out = csv.Writer.for_programs(',', line_ending: :lf)
  out.write_row(["well", "reading", "kind", "sample", "dilution", "planned"])
  for row in rows {
    out.write_cell(shape.well_name(row.well))
    out.write_cell(row.reading)
    for cell in label_cells(row.label) { out.write_cell(cell) }
    out.write_cell(row.planned.text())
    out.end_row()
  }

  out.take_text()
}

// The kind, sample and dilution columns.
fn label_cells(label: Label) -> List<Text> {
  match label {
    :empty | :blank => [label.text(), "", ""]
    :low_control | :high_control => ["control", label.text(), ""]
    :sample(name) => ["sample", name, ""]
    :dilution(series, factor) => ["series", series, "{factor}"]
  }
}
