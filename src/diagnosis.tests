// These tests load a simulated plate by hand, with none of the catalog's swaps, and read it.
import random
import ./by_hand
import ./checks { Tolerance }
import ./corrections
import ./grid
import ./parsing { parse_plan }
import ./plan { Plan }
import ./sample_plates { SamplePlate }
import ./plate

const usual = Tolerance { fraction: 0.2 }

fn SamplePlate.examine(self, accepted: [Text] = [], tolerance: Tolerance = usual) -> Diagnosis {
  planned = @plan()
  bench = Bench.of(planned, @readings(), tolerance)
  diagnose(bench, corrections.ids(slips.catalog(planned), accepted))
}

const assay = """
  std 1:1,std 1:1,a,a,a,b,b,b,u1,u2,high control,-
  std 1:2,std 1:2,c,c,c,d,d,d,u3,u4,high control,-
  std 1:4,std 1:4,e,e,e,f,f,f,u5,u6,low control,-
  std 1:8,std 1:8,g,g,g,h,h,h,u7,u8,low control,-
  std 1:16,std 1:16,i,i,i,j,j,j,u9,u10,blank,-
  std 1:32,std 1:32,k,k,k,l,l,l,u11,u12,blank,-
  std 1:64,std 1:64,m,m,m,n,n,n,u13,u14,-,-
  blank,blank,o,o,o,p,p,p,u15,u16,-,-
  """

fn assay_plan() -> Plan { parse_plan(assay) }

// What each well would read if nothing slipped, with up to 5% of scatter.
fn signals(seed: u64) -> List<List<F64>> {
  var rng = random.new(seed), levels = Map<Text, F64>(), values = List<F64>()
  for label in assay_plan().labels {
    level = match label {
      :empty | :blank => 0.0
      :low_control => 0.1
      :high_control => 1.8
      :dilution(_, factor) => 2.0 / factor
      :standard(_) => panic("the assay has no standards")
      :sample(name) => levels.get_or_insert(name, 0.2 + 1.5 * rng.float())
    }

    values.push((0.04 + level) * (0.95 + 0.1 * rng.float()))
  }

  values.chunks(12).map(row => copy row)
}

fn assay_plate(rows: [List<F64>]) -> SamplePlate {
  values = rows.flat_map(row => row.map(value => some(value)))
  SamplePlate { columns: 12, labels: grid.from_csv(assay).cells, values }
}

fn assay_names(ids: [SlipId]) -> List<Text> {
  catalog = slips.catalog(assay_plan())
  ids.map(id => catalog[id].name)
}

fn Diagnosis.suspects(self) -> List<Text> {
  assay_names(@suspicions.filter(each => each.is_strong).map(each => each.best.slip))
}

table Mishap      | correction: Str {
  turned          | "rotated"
  row_reversed    | "reversed-row:B"
  column_skipped  | "skipped-column:5"
  series_backward | "backward-series:std"
}

fn Mishap.happen(self, edit rows: List<List<F64>>) {
  match self {
    :turned => rows = rows.reversed().map(row => row.reversed())
    :row_reversed => rows[1].reverse()
    :column_skipped => for edit row in rows {
      row.insert(4, 0.04)
      row.truncate(12)
    }
    :series_backward => {
      loaded = copy rows
      for row in 0..7 {
        for column in 0..2 { rows[row][column] = loaded[6 - row][column] }
      }
    }
  }
}

test "a plate that was loaded as planned fits, whatever the samples read" (seed: u64) {
  found = assay_plate(signals(seed)).examine()
  expect found.verdict() == :fits and found.suspicions.is_empty()
}

test "each slip is named, and accepting it mends every check" (seed: u64, mishap: Mishap) {
  var rows = signals(seed)
  mishap.happen(edit rows)
  expect assay_plate(rows).examine().suspects() == [mishap.correction]
  expect assay_plate(rows).examine([mishap.correction]).verdict() == :fits
}

test "after a turn is accepted, a slip in loading is named as the plate is printed" (seed: u64) {
  var rows = signals(seed)
  mishap = each(Mishap.row_reversed, :column_skipped, :series_backward)
  mishap.happen(edit rows)
  Mishap.turned.happen(edit rows)
  expect assay_plate(rows).examine(["rotated"]).suspects() == [mishap.correction]
}

test "two reversed rows are two suspicions" {
  var rows = signals(1)
  rows[0].reverse()
  rows[2].reverse()
  expect assay_plate(rows).examine().suspects().sorted() == ["reversed-row:A", "reversed-row:C"]
}

test "one bad well is never a suspected slip" (seed: u64, well: u8, hundredths: i16) {
  var rows = signals(seed)
  rows[well / 12 % 8][well % 12] = F64(hundredths) / 100.0
  expect assay_plate(rows).examine().suspects() == []
}

test "a bad well that moves its group's median isn't a suspected slip" {
  expect SamplePlate.row("a,a,a,b", [1.30, 1.50, 1.72, 1.55]).examine().verdict() == :fits
  found = SamplePlate.row("a,a,a,b", [1.30, 0.04, 1.72, 1.55]).examine()
  expect found.verdict() == :unexplained
  expect found.suspicions.map(each => each.best.comparison.sole_culprit()) == [1]
}

test "a bad well that moves a median isn't a suspected slip beside an unrelated failure" {
  expect SamplePlate.row("c,c,a,a,a,b", [0.5, 0.9, 1.30, 0.04, 1.72, 1.55]).examine().verdict()
    == :unexplained
}

fn Diagnosis.suspects_nothing(self) -> Bool { @suspicions.all(each => not each.is_strong) }

// Expects that no slip is suspected when any one well of this plate is spoiled.
fn SamplePlate.expect_no_slip_from_one_well(self, edit rng: random.Rng, accepted: [Text] = []) {
  for _ in 0..30 {
    expect @spoiled(edit rng).examine(accepted).suspects_nothing()
  }
}

// A plate with a series that reaches 1:4.
fn draw_with_series(edit rng: random.Rng) -> SamplePlate {
  loop {
    drawn = SamplePlate.draw(edit rng)
    if drawn.labels.any(label => label.ends_with(":4")) { return drawn }
  }
}

type SoundPlate = ordinary | overflowing_at_strong_end | responding_strongly

fn SoundPlate.draw(self, edit rng: random.Rng) -> SamplePlate {
  match self {
    :ordinary => SamplePlate.draw(edit rng)
    :overflowing_at_strong_end => {
      var drawn = draw_with_series(edit rng)
      drawn.saturate(edit rng)
      drawn
    }
    :responding_strongly => {
      var drawn = SamplePlate.draw(edit rng)
      drawn.respond_strongly(edit rng)
      drawn
    }
  }
}

test "spoiling one well of a plate that barely passes never makes a suspected slip" (seed: u64) {
  for kind in SoundPlate.all {
    var rng = random.new(seed), sound = kind.draw(edit rng)
    sound.scatter(usual, edit rng)
    if sound.passes(usual) { sound.expect_no_slip_from_one_well(edit rng) }
  }
}

test "beside an accepted skip, one spoiled well still isn't a suspected slip" (seed: u64) {
  var rng = random.new(seed), sound = draw_with_series(edit rng)
  sound.scatter(usual, edit rng)
  skip = any_skip(sound.plan().shape, edit rng)
  sound.suffer(corrections.named(slips.catalog(sound.plan()), [skip])[0])
  if sound.examine([skip]).verdict() is not :fits { return }
  sound.expect_no_slip_from_one_well(edit rng, [skip])
}

test "one overflow never makes a suspected slip, whichever well it's in" (seed: u64) {
  var rng = random.new(seed), sound = SamplePlate.draw(edit rng)
  tolerance = Tolerance { fraction: [0.0, 0.05, 0.2, 0.6][rng.below(4)] }
  sound.scatter(tolerance, edit rng)
  if not sound.passes(tolerance) { return }
  for well in 0..sound.values.size {
    spoiled = SamplePlate { ..sound, overflows: [well] }
    expect spoiled.examine(tolerance: tolerance).suspects_nothing()
  }
}

test "in every layout, an overflow in a low well or after a stronger number fails one check" (
  seed: u64,
) {
  var rng = random.new(seed), unread = SamplePlate.draw(edit rng)
  wells: List<plate.Well> = List.filled_by(unread.values.size, well => well)
  overflows = wells.filter(_ => rng.below(4) == 0)
  for well in overflows { unread.values[well] = none }
  (planned, tolerance) = (unread.plan(), Tolerance { fraction: rng.float() })
  without = Bench.of(planned, unread.readings(), tolerance)
  bench = Bench.of(planned, SamplePlate { ..unread, overflows }.readings(), tolerance)
  for layout in [bench.layout([])] + bench.slip_ids().map(slip => bench.layout([slip])) {
    low = overflows.count(well => layout.label(planned, well) is :blank | :low_control | :empty)
    sources = wells.map(well => layout.source(well))
    late = SamplePlate { ..unread, overflows }.late_overflows(sources)
    expect bench.failing(layout) == without.failing(layout) + low + late.size
  }
}

test "however strongly a repeated sample responds, a sound plate shows no slip" (seed: u64) {
  var rng = random.new(seed)
  for _ in 0..30 {
    var sample = SamplePlate.draw(edit rng)
    if not sample.passes(usual) { continue }
    sample.respond_strongly(edit rng)
    expect sample.examine().suspects_nothing()
  }
}

test "a strong response doesn't hide a real slip, where a series sets the noise" (response: u32) {
  labels = "s 1:1,s 1:2,s 1:4,s 1:8,t,t,t,blank,blank"
  level = F64(response) + 100.0
  others: List<F64?> = [level, level, level, 5.0, 6.0]
  steps: List<F64?> = [800.0, 400.0, 200.0, 100.0]
  expect SamplePlate.row(labels, steps + others).examine().verdict() == :fits
  expect SamplePlate.row(labels, steps.reversed() + others).examine().verdict() == :slip_suspected
}

test "one wild well doesn't make the other controls fail" {
  var rows = signals(0)
  rows[1][10] = -67.07
  found = assay_plate(rows).examine()
  expect found.suspects() == []
  expect found.checks.all(made => not made.has_failed() or made.could_be_caused_by(22))
}

fn shuffled_verdict(seed: u64) -> Verdict {
  var values = signals(seed).flat_map(row => row), rng = random.new(seed)
  rng.shuffle(edit values)
  assay_plate(values.chunks(12).map(row => copy row)).examine().verdict()
}

// About 1 in 8,000 is blamed by luck. So where this one is, the plates after it have to show that
// it's rare.
fn is_unexplained_or_rare(seed: u64) -> Bool {
  verdict = shuffled_verdict(seed)
  if verdict is not :slip_suspected { return verdict is :unexplained }
  others = List.filled_by(200, at => shuffled_verdict(seed +% u64(at + 1)))
  others.count(other => other is not :unexplained) <= 1
}

test "a shuffled plate isn't blamed on a slip" (seed: u64) { expect is_unexplained_or_rare(seed) }

test "a shuffled plate that slips fit by luck is rare" {
  expect is_unexplained_or_rare(12251409448433950839)
}

test "a well that's lone in every layout that fits has no say in the diagnosis" (reading: i16) {
  labels = "high control,blank,blank,u,v,w,x,y,z"
  found =
    SamplePlate.row(labels, [0.04, 0.5, 1.0, 1.0, F64(reading), 1.0, 0.04, 0.04, 2.0]).examine()
  expect found.verdict() == :slip_suspected
  expect found
    == SamplePlate.row(labels, [0.04, 0.5, 1.0, 1.0, 1.0, 1.0, 0.04, 0.04, 2.0]).examine()
}

test "no lone sample's reading changes the checks, or the case for a slip that leaves it lone" (
  seed: u64,
  hundredths: i16,
) {
  var rows = signals(seed)
  Mishap.series_backward.happen(edit rows)
  hoped = assay_plate(rows).examine()
  for edit row in rows { row[8] = F64(hundredths) / 100.0 }
  feared = assay_plate(rows).examine()
  expect hoped.checks == feared.checks
  expect feared.suspects() == ["backward-series:std"]
  expect hoped.suspicions[0].best == feared.suspicions[0].best
}

test "a slip among lone samples can't be ruled out" {
  expect assay_names(assay_plate(signals(1)).examine().not_ruled_out).has("swapped-columns:9-10")
  expect not assay_names(assay_plate(signals(1)).examine().not_ruled_out).has("rotated")
}

test "standards are weighed just as the same steps of a dilution series are" (seed: u64) {
  var rng = random.new(seed), diluted = SamplePlate.draw(edit rng)
  while not diluted.labels.has("std 1:1") or not diluted.labels.has("std 1:2") {
    diluted = SamplePlate.draw(edit rng)
  }

  // The weakest step, 1:32, becomes an amount of zero.
  labels = diluted.plan().labels.map(label => match label {
    :dilution("std", factor) => "std {32.0 / factor - 1.0}{["", ".0"][rng.below(2)]} nM"
    else => label.text()
  })

  by_amount = parse_plan(SamplePlate { ..diluted, labels }.plan_file(), "std")
  measured = diluted.readings()
  expect slips.catalog(by_amount) == slips.catalog(diluted.plan())
  expect Bench.of(by_amount, measured, usual) == Bench.of(diluted.plan(), measured, usual)
}

// Plates of 96 wells with no room to spare, so that any skip pushes something off.
type FullPlate = curve_at_the_edge | down_columns | along_rows | rising_along_rows

// A well's label, and what it should read above the background.
fn FullPlate.contents(self, row: Size, column: Size) -> (Text, F64) {
  (name, step, steps) = match self {
    :curve_at_the_edge if column < 10 => return ("a{row}_{column / 2}", 0.2 * F64(column / 2 + 1))
    :curve_at_the_edge => (0, row, 7)
    :down_columns => (column, row, 7)
    :along_rows => (row, column, 12)
    :rising_along_rows => (0, 11 - column, 11)
  }

  if step == steps { ("blank", 0.0) } else { ("s{name} 1:{1 << step}", 2.0 * 0.7.powi(step)) }
}

// The plate as it reads after the slip, with up to 5% of scatter.
fn FullPlate.loaded_with(self, slip: Text, edit rng: random.Rng) -> SamplePlate {
  wells = List.filled_by(96, well => @contents(well / 12, well % 12))
  values = by_hand.sources(full_shape, [slip]).map(source => {
    level = if source is some(origin) { wells[origin].1 } else { 0.0 }
    some((0.04 + level) * (0.95 + 0.1 * rng.float()))
  })

  SamplePlate { columns: 12, labels: wells.map(each => each.0), values }
}

const full_shape = plate.Shape { rows: 8, columns: 12 }

fn any_skip(shape: plate.Shape, edit rng: random.Rng) -> Text {
  skips = by_hand.names(shape).filter(name => name.starts_with("skipped"))
  skips[rng.below(skips.size)]
}

test "on a full plate, the right skip passes and nothing speaks against it" (
  seed: u64,
  kind: FullPlate,
) {
  var rng = random.new(seed)
  skip = any_skip(full_shape, edit rng)
  found = kind.loaded_with(skip, edit rng).examine([skip])
  expect found.verdict() == :fits and found.reviews[0].comparison.broken.is_empty()
}

test "a skip that loses every strongest step is suspected ahead of a swap" (seed: u64) {
  var rng = random.new(seed)
  skip = "skipped-column:{7 + rng.below(6)}"
  sample = FullPlate.rising_along_rows.loaded_with(skip, edit rng)
  suspects = sample.examine().suspicions.filter(each => each.is_strong)
  expect suspects.map(each => slips.catalog(sample.plan())[each.best.slip].name) == [skip]
}
