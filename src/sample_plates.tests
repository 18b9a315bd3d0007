// Small generated plates, for the tests of the rules that have to hold on any plan.
import random { Rng }
import ./checks { Tolerance }
import ./evidence { Design, Evidence }
import ./layout { Layout }
import ./parsing { parse_plan }
import ./plan { Plan }
import ./plate { Well }
import ./readings { Reading }
import ./slips { Slip }

pub data SamplePlate {
  columns: Size,
  labels: List<Text>,
  values: List<F64?>,
  overflows: List<Well> = [],  // These read OVRFLW, whatever their values.
}

// A plate of one row, whose labels are written with commas between them.
pub fn SamplePlate.row(written: Str, take values: List<F64?>) -> SamplePlate {
  SamplePlate { columns: values.size, labels: written.split(',').map(label => "{label}"), values }
}

// Each label with what it should read. Every well that draws `lone` gets a sample of its own.
const contents: List<(Text, F64)> = [
  ("empty", 0.02),
  ("blank", 0.02),
  ("low control", 0.1),
  ("high control", 2.0),
  ("leaf", 1.5),
  ("root", 0.6),
  ("lone", 1.0),
]

// Draws from only a few labels, so that some plates have large groups.
pub fn SamplePlate.draw(edit rng: Rng) -> SamplePlate {
  (rows, columns) = (1 + rng.below(4), 2 + rng.below(5))
  palette = List.filled_by(2 + rng.below(5), _ => contents[rng.below(contents.size)])
  var drawn = SamplePlate { columns, labels: [], values: [] }
  for well in 0..rows * columns {
    (label, level) = palette[rng.below(palette.size)]
    drawn.labels.push(if label == "lone" { "lone{well}" } else { label })
    drawn.values.push(if label == "lone" { 2.0 * rng.float() } else { level })
  }

  for name in ["std", "std", "dye"] {
    if rng.below(3) == 0 { drawn.add_copy(name, edit rng) }
  }

  drawn
}

fn SamplePlate.add_copy(edit self, name: Str, edit rng: Rng) {
  start = rng.below(@labels.size)
  stride = if rng.below(2) == 0 { 1 } else { @columns }
  for step in 0..2 + rng.below(5) {
    well = start + step * stride
    if well >= @labels.size { return }
    @labels[well] = "{name} 1:{1 << step}"
    @values[well] = 1.8 / F64(1 << step)
  }
}

// Makes one sample read anything from about as much as the controls to thousands of times that.
pub fn SamplePlate.respond_strongly(edit self, edit rng: Rng) {
  response = F64(2 << rng.below(16))
  for well, label in @labels {
    if label == "leaf" { @values[well] = response }
  }
}

// Makes the strongest steps of each series overflow, as they do at the reader's ceiling.
pub fn SamplePlate.saturate(edit self, edit rng: Rng) {
  for origins in Design.of(@plan()).copies {
    for well in origins.first_items(rng.below(origins.size + 1)) {
      @values[well] = none
      @overflows.push(well)
    }
  }
}

// Lets the readings wander as far as they can with every check still passing.
pub fn SamplePlate.scatter(edit self, tolerance: Tolerance, edit rng: Rng) {
  for _ in 0..8 * @values.size {
    well = rng.below(@values.size)
    before = @values[well] else continue
    @values[well] = before * (0.7 + 0.6 * rng.float()) + 0.06 * (rng.float() - 0.5)
    if not @passes(tolerance) { @values[well] = before }
  }
}

// The plate with one well overflowing, unread, missed, a little off, wild, or reading like another.
pub fn SamplePlate.spoiled(self, edit rng: Rng) -> SamplePlate {
  well = rng.below(@values.size)
  var values = copy @values
  values[well] = match rng.below(6) {
    0 => none
    1 => 0.02
    2 => @values[well].map(value => value * (0.5 + rng.float()))
    3 => 200.0 * (rng.float() - 0.5)
    4 => return SamplePlate { ..self, overflows: @overflows + [well] }
    else => @values[rng.below(@values.size)]
  }

  SamplePlate { ..self, values, overflows: @overflows.filter(other => other != well) }
}

pub fn SamplePlate.any_slip(self, edit rng: Rng) -> Slip {
  catalog = slips.catalog(@plan())
  catalog[rng.below(catalog.size)]
}

// Moves the readings as the slip would have.
pub fn SamplePlate.suffer(edit self, slip: Slip) {
  moved = Layout.after(@values.size, [slip.moves])
  @values = List.filled_by(@values.size, well => {
    if moved.source(well) is some(source) { @values[source] } else { 0.02 }
  })
}

// The steps that overflow after a stronger one in their copy has a number, when each well holds
// what was planned for its source.
pub fn SamplePlate.late_overflows(self, sources: [Well?]) -> List<Int> {
  measured = @readings()
  Design.of(@plan()).copies.flat_map(origins => {
    wells = origins.filter_map(origin => sources.find(origin))
    first_number = wells.find_where(well => measured[well].value is not none) else wells.size
    wells[first_number..].filter(well => measured[well].text == "OVRFLW")
  })
}

pub fn SamplePlate.passes(self, tolerance: Tolerance) -> Bool {
  found = @evidence()
  checks.failing(found, tolerance.margin(found)).is_empty()
}

pub fn SamplePlate.evidence(self) -> Evidence {
  evidence.gather(Design.of(@plan()), Layout.after(@values.size, []), @readings())
}

pub fn SamplePlate.plan(self) -> Plan { parse_plan(@plan_file()) }

pub fn SamplePlate.readings(self) -> List<Reading> {
  var measured =
    @values.map(value => Reading { text: value.map(number => "{number}") else "NA", value })
  for well in @overflows { measured[well] = Reading { text: "OVRFLW", value: none } }
  measured
}

pub fn SamplePlate.plan_file(self) -> Text { @file(@labels) }

pub fn SamplePlate.readings_file(self) -> Text { @file(@readings().map(reading => reading.text)) }

fn SamplePlate.file(self, cells: [Text]) -> Text {
  cells.chunks(@columns).map(row => row.join(",")).join("\n")
}
