import random { Rng }
import ./grid
import ./layout { Layout }
import ./by_hand
import ./parsing { parse_plan }

// Plates are written with a / between rows.
fn after(name: Str, written: Str) -> Text {
  planned = parse_plan(written.replace("/", "\n"))
  slip = catalog(planned).filter(candidate => candidate.name == name)
  expect slip.size == 1
  moved = Layout.after(planned.labels.size, [slip[0].moves])
  rows = planned.shape.all_rows()
  rows.map(row => row.map(well => moved.label(planned, well).text()).join(",")).join("/")
}

expect after("rotated", "a,b,c/d,e,f") == "f,e,d/c,b,a"
expect after("rotated-right", "a,b,c/d,e,f/g,h,i") == "g,d,a/h,e,b/i,f,c"
expect after("rotated-left", "a,b,c/d,e,f/g,h,i") == "c,f,i/b,e,h/a,d,g"
expect after("mirrored-left-right", "a,b,c/d,e,f") == "c,b,a/f,e,d"
expect after("mirrored-top-bottom", "a,b,c/d,e,f") == "d,e,f/a,b,c"
expect after("reversed-row:B", "a,b,c/d,e,f") == "a,b,c/f,e,d"
expect after("reversed-column:3", "a,b,c/d,e,f") == "a,b,f/d,e,c"
expect after("swapped-rows:B-C", "a,b/c,d/e,f") == "a,b/e,f/c,d"
expect after("swapped-columns:1-2", "a,b,c/d,e,f") == "b,a,c/e,d,f"
expect after("skipped-column:2", "a,b,c,-/d,e,f,-") == "a,empty,b,c/d,empty,e,f"
expect after("skipped-row:A", "a,b/c,d/e,f") == "empty,empty/a,b/c,d"
expect after("rotated", "a") == "a"

test "a series can be backward as a whole, in one copy, or with its blank" {
  written = "s 1:1,s 1:2,blank/s 1:1,s 1:2,blank"
  expect after("backward-series:s", written) == "s 1:2,s 1:1,blank/s 1:2,s 1:1,blank"
  expect after("backward-run:B1", written) == "s 1:1,s 1:2,blank/s 1:2,s 1:1,blank"
  expect after("backward-with-blank:s", written) == "blank,s 1:2,s 1:1/blank,s 1:2,s 1:1"
}

test "what a skip pushes off the plate is lost, unless it was empty" {
  planned = parse_plan("a,b,c\nd,e,-")
  skip = catalog(planned).filter(slip => slip.name == "skipped-column:1")
  expect Layout.after(6, [skip[0].moves]).lost(planned) == [2]
}

fn sources(planned: Plan, accepted: [Slip]) -> List<Well?> {
  moved = Layout.after(planned.labels.size, accepted.map(slip => slip.moves))
  List.filled_by(planned.labels.size, well => moved.source(well))
}

fn expect_moves_as_named(shape: Shape) {
  planned = Plan { shape, labels: List.filled(shape.well_count(), plan.Label.blank) }
  expect catalog(planned).map(slip => slip.name) == by_hand.names(shape)
  for slip in catalog(planned) {
    expect sources(planned, [slip]) == by_hand.sources(shape, [slip.name])
  }
}

test "each correction moves the wells that its name says, on every plate up to 12 by 12" {
  for rows in 1..=12 {
    for columns in 1..=12 { expect_moves_as_named(Shape { rows, columns }) }
  }
}

test "each correction moves the wells that its name says, on plates of 384 and 1,536 wells" {
  expect_moves_as_named(each(Shape { rows: 16, columns: 24 }, Shape { rows: 32, columns: 48 }))
}

// Each copy is a row: the steps of s, their blank, and a step of t.
fn curves(steps: Size, copies: Size) -> List<List<Text>> {
  List.filled_by(copies, row => {
    List.filled_by(steps, step => "s 1:{1 << step}") + ["blank", "t 1:{row + 1}"]
  })
}

test "a backward series moves just its own wells, whichever way it lies" {
  (steps, copies, turns) = (each(2..=6), each(1..=3), each(0..4))
  plain = curves(steps, copies)
  written = turned_text(plain, turns)
  var whole = copy plain, with_blank = copy plain
  for edit row in whole { row[..steps].reverse() }
  for edit row in with_blank { row[..steps + 1].reverse() }
  expect after("backward-series:s", written) == turned_text(whole, turns)
  expect after("backward-with-blank:s", written) == turned_text(with_blank, turns)
  if copies == 1 { return }
  for row in 0..copies {
    var one_copy = copy plain, marked = copy plain
    one_copy[row][..steps].reverse()
    marked[row][0] = "start"
    cells = grid.from_csv(turned_text(marked, turns).replace("/", "\n"))
    start = cells.shape.well_name(cells.cells.find("start") else panic("just marked"))
    expect after("backward-run:{start}", written) == turned_text(one_copy, turns)
  }
}

fn turned_text(rows: [List<Text>], turns: Int) -> Text {
  if turns > 0 { return turned_text(by_hand.turned_right(rows), turns - 1) }
  rows.map(row => row.join(",")).join("/")
}

// A plate of 8 by 8 with the series s on it, and the wells of each copy that was put there.
data Scattered { labels: List<Text>, copies: List<List<Well>> }

const side = 8

// Lays a copy along a row or a column, in either direction, unless it would touch another.
fn Scattered.add_copy(edit self, steps: Size, edit rng: Rng) {
  (line, start, is_row) = (rng.below(side), rng.below(side - steps + 1), rng.below(2) == 0)
  var wells: List<Well> = List.filled_by(steps, at => {
    if is_row { line * side + start + at } else { (start + at) * side + line }
  })

  if rng.below(2) == 0 { wells.reverse() }
  if wells.any(well => @copies_near(well) > 0) { return }
  for step, well in wells { @labels[well] = "s 1:{step + 1}" }
  @copies.push(wells)
}

fn Scattered.copies_near(self, well: Well) -> Int {
  @copies.count(wells => wells.any(other => (other - well).abs() is 0 | 1 | 8))
}

fn Scattered.written(self, backward: [List<Well>]) -> Text {
  var labels = copy @labels
  for wells in backward {
    for at, well in wells { labels[well] = @labels[wells[wells.size - 1 - at]] }
  }

  labels.chunks(side).map(row => row.join(",")).join("/")
}

test "each copy is reversed within its own wells, wherever the others and the spares sit" (
  seed: u64,
) {
  var rng = random.new(seed)
  var plate = Scattered { labels: List.filled(side * side, "empty"), copies: [] }
  steps = 2 + rng.below(5)
  for _ in 0..1 + rng.below(8) { plate.add_copy(steps, edit rng) }

  // A spare that touches a copy for each other step could join them up, and leave them in doubt.
  spare = "s 1:{1 + rng.below(steps)}"
  for _ in 0..rng.below(12) {
    well = rng.below(side * side)
    is_free = plate.labels[well] == "empty" and plate.copies_near(well) < steps - 1
    if is_free { plate.labels[well] = spare }
  }

  written = plate.written([])
  expect after("backward-series:s", written) == plate.written(plate.copies)
  if plate.copies.size == 1 { return }
  for wells in plate.copies {
    start = Shape { rows: side, columns: side }.well_name(wells[0])
    expect after("backward-run:{start}", written) == plate.written([wells])
  }
}

test "spare wells keep their labels beside copies whose steps aren't neighbors" {
  spares = "{each("s 1:4,s 1:4,empty", "empty,s 1:1,s 1:1", "s 1:2,empty,s 1:2")},empty,empty,empty"
  (planned, loaded) = each(
    ("s 1:1,s 1:1,s 1:2,s 1:2,s 1:4,s 1:4", "s 1:4,s 1:4,s 1:2,s 1:2,s 1:1,s 1:1"),
    ("s 1:1,empty,s 1:2,empty,s 1:4,empty", "s 1:4,empty,s 1:2,empty,s 1:1,empty"),
  )

  expect after("backward-series:s", "{spares}/{planned}") == "{spares}/{loaded}"
  expect after("backward-series:s", "{planned}/{spares}") == "{loaded}/{spares}"
}
