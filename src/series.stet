// Finds the series in a plan, of dilutions or of standards.
import ./plan { Plan }
import ./plate { Shape, Well }

// A run is one copy of a series: two or more wells, from the strongest to the weakest. A series
// in duplicate has two runs.
pub data Series { name: Text, runs: List<List<Well>> }

// `weakness` only orders the steps of one series, and is equal for repeats.
type Step { well: Well, weakness: F64 }

pub fn all(planned: Plan) -> List<Series> {
  var steps_by_name = Map<Text, List<Step>>()
  for well, label in planned.labels {
    (name, weakness) = match label {
      :dilution(series, factor) => (series, factor)
      :standard(standard) => (standard.series, -standard.amount)
      :empty | :blank | :low_control | :high_control | :sample(_) => continue
    }

    steps_by_name.get_or_insert(name, []).push(Step { well, weakness })
  }

  var found = List<Series>()
  for name, steps in steps_by_name {
    runs = split_runs(planned.shape, steps).filter(run => run.size >= 2)
    if not runs.is_empty() {
      found.push(Series { name, runs: runs.map(run => strongest_first(run)) })
    }
  }

  found
}

fn strongest_first(run: [Step]) -> List<Well> {
  run.sorted_by(step => step.weakness).map(step => step.well)
}

// Uses as few runs as possible, and makes each a row or a column where that can be done.
fn split_runs(shape: Shape, steps: [Step]) -> List<List<Step>> {
  dealt = deal(steps)
  rows = steps.group_by(step => step.well / shape.columns).values()
  columns = steps.group_by(step => step.well % shape.columns).values()
  for lines in [rows, columns] {
    if lines.size == dealt.size and lines.all(line => deal(line).size == 1) { return lines }
  }

  dealt
}

// Puts the first well of each step in the first run, the second in the second, and so on.
fn deal(steps: [Step]) -> List<List<Step>> {
  var runs = List<List<Step>>(), seen = Map<u64, Int>()
  for step in steps {
    edit earlier = seen.get_or_insert(step.weakness.bits(), 0)
    if earlier == runs.size { runs.push([]) }
    runs[earlier].push(step)
    earlier += 1
  }

  runs
}

// The run and the blank that ends it, if the next well along the run's line is a blank.
pub fn with_blank(planned: Plan, run: [Well]) -> List<Well>? {
  require run.size >= 2

  next = try planned.shape.next_in_line(run[run.size - 2], run[run.size - 1])
  if planned.labels[next] is :blank { run + [next] } else { none }
}
