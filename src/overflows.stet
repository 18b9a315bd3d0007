// The checks of wells that read too high to measure. A layout lists only those that fail, or a
// plate would be said to pass just because its blank has a number.
part of checks

// A failure for each well that should be low and overflows, among those that are or aren't ignored.
fn low_overflows(found: Evidence, is_ignored: Bool) -> List<Check> {
  found.sightings.filter(seen => seen.is_low_overflow(is_ignored)).map(seen => {
    Check { rule: :in_range, subject: seen.place, outcome: :failed([seen.place.well]) }
  })
}

// No plate passes while a well that should be low overflows, even an ignored one. These are asked
// only of the table's layout. They aren't in `make_all`, or an ignored well would weigh on slips.
pub fn ignored_overflows(found: Evidence) -> List<Check> { low_overflows(found, is_ignored: true) }

// A failure for each step that overflows after a stronger one in its copy has a number.
fn step_overflows(found: Evidence) -> List<Check> {
  claim every made in result { made.compares_only_steps() }
  claim every steps in found.copies {
    every at, step in steps {
      if evidence.is_late_overflow(steps, at) {
        any made in result {
          made.subject.origin == step.place.origin and made.has_failed()
        }
      }
    }
  }

  found.copies.flat_map(steps => overflow_order(steps))
}

fn overflow_order(steps: [Sighting]) -> List<Check> {
  proved require evidence.are_steps(steps)

  claim every each in result { each.compares_only_steps() }
  claim every at, step in steps {
    if evidence.is_late_overflow(steps, at) {
      any each in result {
        each.subject.origin == step.place.origin and each.has_failed()
      }
    }
  }

  first = evidence.find_first_number(steps) else return []
  var made = List<Check>(), latest = first
  for at in first + 1..steps.size {
    (subject, reference) = (steps[at].place, steps[latest].place)
    match steps[at].signal {
      :number(_) => latest = at
      :overflow(is_ignored: false) => {
        // If there's just one stronger number, that may be what's wrong.
        var culprits: List<Well> = [subject.well]
        if latest == first { culprits.push(reference.well) }
        made.push(Check { rule: :step_in_range, subject, reference, outcome: :failed(culprits) })
      }
      :overflow(is_ignored: true) | :unread => {}
    }
  }

  made
}

// A passing check for each overflow that `failed` in another layout, and that this one mends.
pub fn mended_overflows(failed: [Check], found: Evidence) -> List<Check> {
  overflows = failed.filter(made => made.rule is :in_range | :step_in_range)
  if overflows.is_empty() { return [] }  // This only saves time, on the usual plate.
  numbered = Map.of(found.witnesses, seen => (seen.origin, seen.place()))
  leading = Map.of(found.copies.flat_map(leading_overflows), place => (place.origin, place))
  overflows.filter_map(made => {
    origin = made.subject.origin

    // Where a skip pushes the well off the plate, the skipped well answers for it.
    subject = try (numbered.get(origin) else leading.get(origin))
    if made.rule is :in_range and not subject.role.should_read_low() { return none }
    Check { rule: made.rule, subject, outcome: :passed }
  })
}

// The steps that overflow before the copy's first number. A copy with no number has none.
fn leading_overflows(steps: [Sighting]) -> List<Place> {
  first = evidence.find_first_number(steps) else return []
  steps[..first].filter(step => step.signal is :overflow(is_ignored: false)).map(step => step.place)
}
