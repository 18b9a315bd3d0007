// Finds the series in a plan, of dilutions or of standards.
import ./plan { Plan }
import ./plate { Shape, Well }

// Each copy is two or more wells, from the strongest to the weakest. A series in duplicate has two.
pub data Series { name: Text, copies: List<List<Well>> }

// `weakness` only orders the steps of one series, and is equal for repeats.
type Step { well: Well, weakness: F64 }

pub fn all(planned: Plan) -> List<Series> {
  var steps_by_name = Map<Text, List<Step>>()
  for well, label in planned.labels {
    (name, weakness) = match label {
      :dilution(series, factor) => (series, factor)
      :standard(standard) => (standard.series, -standard.amount)
      :empty | :blank | :low_control | :high_control | :sample(_) => continue
    }

    steps_by_name.get_or_insert(name, []).push(Step { well, weakness })
  }

  var found = List<Series>()
  for name, steps in steps_by_name {
    copies = split_copies(planned.shape, steps).filter(each => each.size >= 2)
    if not copies.is_empty() {
      found.push(Series { name, copies: copies.map(each => strongest_first(each)) })
    }
  }

  found
}

fn strongest_first(steps: [Step]) -> List<Well> {
  steps.sorted_by(step => step.weakness).map(step => step.well)
}

// Takes the steps in reading order, and gives the copies in the order of their first wells.
fn split_copies(shape: Shape, steps: [Step]) -> List<List<Step>> {
  var order = steps.map(step => step.weakness).sorted_by(weakness => weakness)
  order.dedup()
  across = by_row(shape, steps).flat_map(row => whole_copies(row, order, stride: 1))
  others = without(steps, across)
  down = by_column(shape, others).flat_map(column => whole_copies(column, order, shape.columns))
  copies = across + down + loose_copies(shape, without(others, down))
  copies.sorted_by(each => each[0].well)
}

fn by_row(shape: Shape, steps: [Step]) -> List<List<Step>> {
  steps.group_by(step => step.well / shape.columns).values()
}

fn by_column(shape: Shape, steps: [Step]) -> List<List<Step>> {
  steps.group_by(step => step.well % shape.columns).values()
}

fn without(steps: [Step], copies: [List<Step>]) -> List<Step> {
  taken = Set.of(copies.flat_map(each => each).map(step => step.well))
  steps.filter(step => not taken.has(step.well))
}

// The stretches of neighbors, `stride` wells apart, that have every step in order, either way
// round. Of two that overlap, the first is taken.
fn whole_copies(line: [Step], order: [F64], stride: Size) -> List<List<Step>> {
  var copies = List<List<Step>>(), start = 0
  while start + order.size <= line.size {
    stretch = line[start..start + order.size]
    held = stretch.map(step => step.weakness)
    are_neighbors = stretch[order.size - 1].well - stretch[0].well == (order.size - 1) * stride
    if are_neighbors and (held == order or held.reversed() == order) {
      copies.push(stretch)
      start += order.size
    } else {
      start += 1
    }
  }

  copies
}

// Uses as few copies as possible, and makes each a row or a column where that can be done.
fn loose_copies(shape: Shape, steps: [Step]) -> List<List<Step>> {
  fewest = deal(steps).size
  for lines in [by_row(shape, steps), by_column(shape, steps)] {
    if lines.size == fewest and lines.all(line => deal(line).size == 1) { return lines }
  }

  deal(without(steps, [spares(shape, steps)]))
}

// The wells that one step has beyond any other's count. They're those in line with the fewest
// steps.
fn spares(shape: Shape, steps: [Step]) -> List<Step> {
  repeats = steps.group_by(step => step.weakness.bits()).values().sorted_by(wells => -wells.size)
  [commonest, next, ..] = repeats else return steps
  ranked = commonest.sorted_by(step => {
    in_line = steps.filter(other => shape.are_in_line(step.well, other.well))
    -Set.of(in_line.map(other => other.weakness.bits())).size
  })

  ranked[next.size..]
}

// Puts the first well of each step in the first copy, the second in the second, and so on.
fn deal(steps: [Step]) -> List<List<Step>> {
  var copies = List<List<Step>>(), seen = Map<u64, Int>()
  for step in steps {
    edit earlier = seen.get_or_insert(step.weakness.bits(), 0)
    if earlier == copies.size { copies.push([]) }
    copies[earlier].push(step)
    earlier += 1
  }

  copies
}

// The copy and the blank that ends it, if the next well along the copy's line is a blank.
pub fn with_blank(planned: Plan, wells: [Well]) -> List<Well>? {
  require wells.size >= 2

  next = try planned.shape.next_in_line(wells[wells.size - 2], wells[wells.size - 1])
  if planned.labels[next] is :blank { wells + [next] } else { none }
}
